import ./founding { untouched_village }
import ./village { Water }

fn reshaped(dug: [Str], dammed: [Str]) -> Village {
  var village = untouched_village()
  for name in dug { village.plot(at(name)).ground = :ditch }
  for name in dammed { village.plot(at(name)).cover = :stone }
  settle_water(edit village)
  village
}

fn where_is(village: Village, water: Water) -> Text {
  all_spots.filter(spot => village.plot(spot).water == water).map(spot => spot.name()).join(" ")
}

const old_course = "E1 E2 E3 F3 F4 F5 F6 F7 F8 F9"

test "the brook begins in its bed, and the mill race is dry" {
  expect where_is(untouched_village(), :running) == old_course
  expect where_is(untouched_village(), :still) == ""
}

test "water lies still in a dead end, and never climbs" {
  expect where_is(reshaped(["G4"], []), :still) == "G4 H4 H5 H6"
}

test "the brook takes a longer way only when the short one is dammed" {
  expect where_is(reshaped(["G4", "G6"], []), :running) == old_course
  diverted = reshaped(["G4", "G6"], ["F5"])
  expect where_is(diverted, :running) == "E1 E2 E3 F3 F4 G4 H4 H5 F6 G6 H6 F7 F8 F9"
}

test "two ways of the same length both run" {
  expect where_is(reshaped(["F2"], []), :running) == "E1 E2 F2 E3 F3 F4 F5 F6 F7 F8 F9"
}

test "a dam with no way round leaves a pond above it, and a dry bed below" {
  dammed = reshaped([], ["F4"])
  expect where_is(dammed, :running) == ""
  expect where_is(dammed, :still) == "E1 E2 E3 F3"
}

test "a stone on the spring dries everything" {
  expect reshaped([], ["E1"]).plots.all(plot => plot.water == :dry)
}
