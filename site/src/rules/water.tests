import random
import ./founding { VillageNumber, untouched_village }
import ./spot { area }
import ./village { Water }

fn reshaped(dug: [Str], dammed: [Str]) -> Village {
  var village = untouched_village(1)
  for name in dug { village.plot(at(name)).ground = :ditch }
  for name in dammed { village.plot(at(name)).cover = :stone }
  settle_water(edit village)
  village
}

fn where_is(village: Village, water: Water) -> Text {
  all_spots.filter(spot => village.plot(spot).water == water).map(spot => spot.name()).join(" ")
}

const old_course = "E1 E2 E3 F3 F4 F5 F6 F7 F8 F9"

test "the brook begins in its bed, and the mill race is dry" {
  expect where_is(untouched_village(1), :running) == old_course
  expect where_is(untouched_village(1), :still) == ""
}

test "water lies still in a dead end, and never climbs" {
  expect where_is(reshaped(["G4"], []), :still) == "G4 H4 H5 H6"
}

test "the brook takes a longer way only when the short one is dammed" {
  expect where_is(reshaped(["G4", "G6"], []), :running) == old_course
  diverted = reshaped(["G4", "G6"], ["F5"])
  expect where_is(diverted, :running) == "E1 E2 E3 F3 F4 G4 H4 H5 F6 G6 H6 F7 F8 F9"
}

test "two ways of the same length both run" {
  expect where_is(reshaped(["F2"], []), :running) == "E1 E2 F2 E3 F3 F4 F5 F6 F7 F8 F9"
}

test "a dam with no way round leaves a pond above it, and a dry bed below" {
  dammed = reshaped([], ["F4"])
  expect where_is(dammed, :running) == ""
  expect where_is(dammed, :still) == "E1 E2 E3 F3"
}

test "a stone on the spring dries everything" {
  expect reshaped([], ["E1"]).plots.all(plot => plot.water == :dry)
}

// A slow, plain model: every way that a drop could go from the end of this one, never doubling
// back.
fn ways_on(village: Village, way: List<Spot>) -> List<List<Spot>> {
  here = way[way.size - 1]
  plot = village.plot(here)
  if plot.ground is not :bed | :ditch or plot.cover == :stone { return [] }
  steps = [(-1, 0), (1, 0), (0, 1)].filter_map(((columns, rows)) => here.shifted(columns, rows))
  [way] + steps.filter(next => not way.has(next)).flat_map(next => ways_on(village, way + [next]))
}

test "water runs on the shortest ways out, and lies wherever else a drop can get to" (
  seed: u32,
  other: VillageNumber,
) {
  number: VillageNumber = each(1, other)
  var dice = random.new(seed), village = untouched_village(number)
  for spot in area("D1", "H9").spots() {
    edit plot = village.plot(spot)
    if plot.is_open_meadow() and dice.below(2) == 0 { plot.ground = :ditch }
    if plot.is_channel() and dice.below(12) == 0 { plot.cover = :stone }
  }

  settle_water(edit village)
  ways = ways_on(village, [at("E1")])
  ways_out = ways.filter(way => way.last() == at("F9"))
  fewest_steps = ways_out.map(way => way.size).min()
  for spot in all_spots {
    is_wet = ways.any(way => way.last() == spot)
    is_running = ways_out.any(way => fewest_steps == way.size and way.has(spot))
    expect village.plot(spot).water
      == if is_running { Water.running } else if is_wet { :still } else { :dry }
  }
}
