import random
import ./fixtures { any_deed, deeds_on, random_deeds }
import ./growth { century, grow_one_year }
import ./replay { past_after }
import ./spot { all_spots, at }
import ./tree { Tree }
import ./village { Cover, Village }

// A slow, plain model: someone who looks at the village every year, and never reads an event.
fn each_year(number: VillageNumber, actions: [Action]) -> List<Village> {
  var village = past_after(number, actions), years: List<Village> = [village]
  for _ in 0..century {
    _ = grow_one_year(edit village)
    years.push(village)
  }

  years
}

type Sighting { year: Int, tree: Tree }

fn Sighting.birth(self) -> Int { @year - @tree.age }

fn sightings(years: [Village], spot: Spot) -> List<Sighting> {
  years.filter_map(village => Sighting { year: village.year, tree: try village.tree(spot) })
}

// Whether anyone could have wanted the first and not be content with the second.
fn is_worse(before: Cover, after: Cover) -> Bool {
  match (before, after) {
    (:tree(was), :tree(now)) => was.species != now.species
      or was.is_pruned != now.is_pruned
      or now.age < 25 <= was.age
      or (was.casts_shade() and not now.casts_shade())
    (:dead_tree(_, _), :dead_tree(_, _)) | (:log(_), :log(_)) | (:bare | :stone, _) => false
    else => true
  }
}

fn was_witnessed(fate: Fate, spot: Spot, before: [Village], after: [Village]) -> Bool {
  lost = sightings(before, spot).last() else return false
  was_planted = lost.birth() <= 0
  remains = before[century].plot(spot).cover

  // Nobody would agree that an oak never sprouted, with an oak standing there.
  last_seen = sightings(after, spot).last_where(seen => {
    (seen.birth() <= 0) == was_planted
      or (not was_planted and seen.year == century and seen.tree.species == :oak)
  }) else {
    return fate == if was_planted { Fate.felled } else { :never_sprouted }
  }

  last_seen.tree.species == lost.tree.species and match fate {
    :felled | :never_sprouted | :replaced(_, _) => false
    :pruned(end) => last_seen.tree.is_pruned
      and not lost.tree.is_pruned
      and remains is not :dead_tree(_, _)
      and last_seen.year + 1 == (end?.year else century + 1)
    :sprouted_late(year) =>
      last_seen.year == century and year == last_seen.birth() and year > lost.birth()
    :killed(end) => end.year == last_seen.year + 1
      and (remains is not :dead_tree(_, _) or after[end.year].plot(spot).cover == :bare)
    :rotted_away(end) => end.year == last_seen.year + 1
      and remains is :dead_tree(_, _)
      and after[end.year].plot(spot).cover is :dead_tree(_, _)
    :spared(end) =>
      last_seen.year == century and remains is :dead_tree(_, since) and since == end.year
  }
}

// Tries each deed after the earlier ones, and returns the fates of the trees that were lost.
fn check_fates(number: VillageNumber, earlier: [Action], deeds: [Action]) -> List<Fate> {
  before = each_year(number, earlier)
  var fates = List<Fate>()
  for deed in deeds {
    actions = earlier + [deed]
    (change, after) = (Change(number, actions, earlier.size), each_year(number, actions))
    for spot in all_spots {
      if is_worse(before[century].plot(spot).cover, after[century].plot(spot).cover) {
        fate = change.fate(spot)
        expect was_witnessed(fate, spot, before, after)
        fates.push(fate)
      }
    }
  }

  fates
}

test "in a random garden, a lost tree's fate is what a witness saw" (
  seed: u32,
  other: VillageNumber,
) {
  number: VillageNumber = each(1, other)
  var dice = random.new(seed)
  earlier = random_deeds(edit dice, number, dice.below(60))
  village = past_after(number, earlier)
  _ = check_fates(number, earlier, List.filled_by(20, _ => any_deed(edit dice, village)))
}

test "in every village, gardening round an old tree gives the fates that a witness saw" {
  number: VillageNumber = each(1..=100)
  village = past_after(number, [])
  trees = all_spots.filter(spot => village.tree(spot) is not none)
  around = trees.flat_map(spot => [spot] + spot.neighbors())
  deeds = around.flat_map(spot => deeds_on(spot, village))
  _ = check_fates(number, [], deeds.filter(deed => deed is not :move_stone(_, _)))
}

// Chance seldom makes these.
const contested_gardens: List<List<Action>> = [
  // A jay would fill the place of the oak at C4.
  [:plant(:oak, at("C2")), :plant(:oak, at("C4"))],
  // The willow has rotted away by the time that an oak sprouts in its place.
  [:plant(:willow, at("I9"))],
  // Two oaks rot at D9, one after the other.
  [:move_stone(at("D7"), at("D1")), :dig(at("E9")), :plant(:oak, at("D5")), :plant(:oak, at("D9"))],
  // The same, but for the ditch that would rot them.
  [:move_stone(at("D7"), at("D1")), :plant(:oak, at("D5")), :plant(:oak, at("D9"))],
  // A willow dies of thirst at I9, and then an oak dies there of shade.
  [:move_stone(at("H9"), at("D1")), :plant(:oak, at("H9")), :plant(:willow, at("I9"))],
  // The oak kills the willow just late enough to leave it standing.
  [:plant(:willow, at("D2")), :plant(:oak, at("C2"))],
  // An oak sprouts where the old poplar fell.
  [:plant(:oak, at("A2"))],
]

test "where trees compete for a plot, every possible deed's fates are what a witness saw" {
  set_time_limit(120s)
  var fates = List<Fate>()
  for garden in contested_gardens {
    village = past_after(1, garden)
    fates += check_fates(1, garden, all_spots.flat_map(spot => deeds_on(spot, village)))
  }

  expect [Fate.felled, :pruned(none), :never_sprouted].all(fate => fates.has(fate))
  expect fates.any(fate => fate is :sprouted_late(_)) and fates.any(fate => fate is :killed(_))
  expect fates.any(fate => fate is :rotted_away(_)) and fates.any(fate => fate is :spared(_))
}
