import ./action { Refusal }
import ./spot { at }
import ./tree { Tree }

fn refusal(action: Action) -> Refusal? { action.refusal(untouched_village(1)) }

expect refusal(:plant(:oak, at("C3"))) is none
expect refusal(:plant(:oak, at("B3"))) == :built_on
expect refusal(:plant(:oak, at("E5"))) == :occupied
expect refusal(:plant(:oak, at("H4"))) == :in_channel
expect refusal(:dig(at("F4"))) == :in_channel
expect refusal(:prune(at("C3"))) == :no_tree
expect refusal(:prune(at("H1"))) == :already_pruned
expect refusal(:fell(at("E5"))) == :no_tree
expect refusal(:fill(at("F4"))) == :brook_bed
expect refusal(:fill(at("C3"))) == :no_ditch
expect refusal(:fill(at("H4"))) is none
expect refusal(:move_stone(at("C3"), at("C4"))) == :no_stone
expect refusal(:move_stone(at("E5"), at("E5"))) == :occupied
expect refusal(:move_stone(at("E5"), at("F5"))) is none

test "the order of the actions matters" {
  spot = at("C3")
  planted_first = present_after(1, [:plant(:oak, spot), :prune(spot)])
  pruned_first = present_after(1, [:prune(spot), :plant(:oak, spot)])
  expect planted_first.tree(spot) == Tree { species: :oak, age: 100, is_pruned: true }
  expect pruned_first.tree(spot) == Tree { species: :oak, age: 100 }
}

test "flooding the mill race drowns an oak, so that its line is never born" {
  expect ["I5", "I7", "I9"].all(name => present_after(1, []).tree(at(name)) is not none)
  flooded = present_after(1, [:dig(at("G4"))])
  expect ["I5", "I7", "I9"].all(name => flooded.plot(at(name)).cover == :bare)
}

test "whatever is done, the present is a village that could exist" (
  actions: List<Action>,
  other: VillageNumber,
) {
  number: VillageNumber = each(1, other)
  land = untouched_village(number)
  stones = land.plots.count(plot => plot.cover == :stone)
  buildings = land.plots.count(plot => plot.ground is :built(_))
  expect number != 1 or (stones, buildings) == (5, 7)
  present = present_after(number, actions)
  expect present == present_after(number, actions)
  expect present.plots.count(plot => plot.cover == :stone) == stones
  expect present.plots.count(plot => plot.ground is :built(_) and plot.cover == :bare) == buildings
  expect present.plots.all(plot => plot.water == :dry or plot.is_channel())
  expect present.plots.all(plot => plot.cover is not :tree(_) or plot.ground == :meadow)
}
