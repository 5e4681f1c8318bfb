import random
import ./fixtures { random_deeds }
import ./founding { VillageNumber, untouched_village }
import ./replay { past_after }
import ./spot { at }

const oak = Tree { species: :oak }
const poplar = Tree { species: :poplar }
const willow = Tree { species: :willow }
const apple = Tree { species: :apple }

// The village with these trees and no others.
fn wooded(trees: [(Str, Tree)]) -> Village {
  var village = untouched_village(1)
  for edit plot in village.plots {
    if plot.cover is :tree(_) { plot.cover = :bare }
  }

  for (name, tree) in trees { village.plot(at(name)).cover = :tree(tree) }
  village
}

fn pass(edit village: Village, years: Int) -> List<(Int, Spot, Happening)> {
  var events = List<Event>()
  for _ in 0..years { events += grow_one_year(edit village) }
  events.map(event => (event.year, event.spot, event.what))
}

fn story_of(trees: [(Str, Tree)]) -> List<(Int, Spot, Happening)> {
  var village = wooded(trees)
  pass(edit village, century)
}

test "an oak's daughter shades out an apple tree that the oak itself can't reach" {
  expect story_of([("C3", oak), ("B6", apple)]) == [
    (35, at("C5"), :sprouted(at("C3"))),
    (70, at("C7"), :sprouted(at("C5"))),
    (94, at("B6"), :died(:shade(at("C5"), :oak))),
  ]
}

test "a jay's acorn doesn't sprout where something already grows" {
  expect story_of([("C3", oak), ("C5", apple)]).is_empty()
}

test "an oak needs dry ground, and a willow damp" {
  expect story_of([("E7", oak)]) == [(20, at("E7"), :died(:wet_roots))]
  expect story_of([("B7", willow)]) == [(20, at("B7"), :died(:thirst))]
  expect story_of([("E7", willow)]).is_empty()
}

test "a willow shades a young oak, which outgrows it and kills it" {
  expect story_of([("D2", willow), ("C2", oak)]).has((66, at("D2"), :died(:shade(at("C2"), :oak))))
}

test "trees of the same height live side by side" {
  expect story_of([("E7", willow), ("E8", willow)]).is_empty()
}

test "a poplar falls downwind, on whatever grows there" {
  expect story_of([("E7", poplar), ("G7", willow)])
    == [(80, at("E7"), :fell(:log)), (80, at("G7"), :crushed(at("E7")))]
}

test "a pruned tree neither seeds nor falls" {
  pruned = [("C3", Tree { ..oak, is_pruned: true }), ("E7", Tree { ..poplar, is_pruned: true })]
  expect story_of(pruned).is_empty()
}

test "a poplar that hits a building or the edge leaves no log" {
  root = each("A3", "H8")
  var village = wooded([(root, poplar)])
  _ = pass(edit village, 80)
  expect village.plot(at(root)).cover == :bare
}

test "dead trees and logs rot away" {
  var village = wooded([("B7", willow), ("E7", poplar)])
  _ = pass(edit village, 54)
  expect village.plot(at("B7")).cover == :dead_tree(80, 20)
  _ = pass(edit village, 1)
  expect village.plot(at("B7")).cover == :bare
  _ = pass(edit village, 64)
  expect village.plot(at("E7")).cover == :log(80)
  _ = pass(edit village, 1)
  expect village.plot(at("E7")).cover == :bare
}

test "a falling poplar crushes a pruned tree too" {
  expect story_of([("E7", poplar), ("G7", Tree { ..willow, is_pruned: true })])
    .has((80, at("G7"), :crushed(at("E7"))))
}

test "a tree recovers once its shade is gone" {
  // The old poplar shades the apple tree for nine years, and the oak starts afresh in year 40.
  trees = [("C8", apple), ("D8", Tree { ..poplar, age: 70 }), ("B9", oak)]
  expect story_of(trees)
    == [(10, at("D8"), :fell(:log)), (59, at("C8"), :died(:shade(at("B9"), :oak)))]
}

test "a dying oak still drops its acorn" {
  expect story_of([("D3", Tree { ..oak, age: 20 })])[..2]
    == [(15, at("D5"), :sprouted(at("D3"))), (20, at("D3"), :died(:wet_roots))]
}

test "no tree comes or goes without an event, and the years move no stone or water" (
  seed: u32,
  other: VillageNumber,
) {
  number: VillageNumber = each(1, other)
  var dice = random.new(seed)
  var village = past_after(number, random_deeds(edit dice, number, dice.below(61)))
  for year in 1..=century {
    last_year = copy village
    events = grow_one_year(edit village)
    expect village.year == year and events.all(event => event.year == year)
    for spot in all_spots {
      (was, now) = (last_year.plot(spot), village.plot(spot))
      expect (now.ground, now.water, now.cover == :stone)
        == (was.ground, was.water, was.cover == :stone)
      told = events.filter(event => event.spot == spot)
      expect match (was.cover, now.cover, told) {
        (:tree(young), :tree(older), []) => older
          == Tree { ..young, age: young.age + 1, years_ailing: older.years_ailing }
        (:tree(tree), :dead_tree(_, since), [event]) =>
          event.what is :died(_) and event.species == tree.species and since == year
        (:tree(tree), :log(_) | :bare, [event]) => event.species == tree.species
          and event.what is :fell(_) | :crushed(_)
          and (event.what == :fell(:log)) == (now.cover != :bare)
        (:tree(_), _, _) => false
        (_, :tree(tree), [event]) =>
          event.what is :sprouted(_) and tree.species == :oak and tree.age == 0
        (_, _, []) => now.cover == was.cover or now.cover == :bare
        else => false
      }
    }
  }
}
