import ./founding { untouched_village }
import ./spot { at }

const lands: List<Village> = List.filled_by(100, i => untouched_village(i + 1))

fn where_is(village: Village, is_wanted: fn(Plot) -> Bool) -> List<Spot> {
  all_spots.filter(spot => is_wanted(village.plot(spot)))
}

// In how many ways the hundred villages place something.
fn layouts(is_wanted: fn(Plot) -> Bool) -> Int {
  Set.of(lands.map(land => where_is(land, is_wanted))).size
}

test "no two villages have the same land, and each part of it varies" {
  expect layouts(plot => plot.ground is :built(_)) == 100
  expect layouts(plot => plot.cover is :tree(_)) == 100
  expect layouts(plot => plot.cover == :stone) == 100
  expect layouts(plot => plot.ground == :bed) >= 50
  expect layouts(plot => plot.ground == :ditch) >= 50
}

test "each brook runs in its bed from E1 to F9, and nothing else is wet" {
  land = lands[each(0..100)]
  var settled = copy land
  settle_water(edit settled)
  expect settled == land
  bed = where_is(land, plot => plot.ground == :bed)
  expect bed.first() == at("E1") and bed.last() == at("F9")
  expect where_is(land, plot => plot.water == :running) == bed
  expect where_is(land, plot => plot.water == :still) == []
}

test "each village has its buildings, and its trees and stones are on the grass" {
  land = lands[each(0..100)]
  for landmark in Landmark.all {
    count = land.plots.count(plot => plot.ground == :built(landmark))
    expect if landmark == :cottage { count >= 2 } else { count == 1 }
  }

  expect land.plots.all(plot => plot.cover == :bare or plot.ground == :meadow)
  mill = where_is(land, plot => plot.ground == :built(:mill))[0]
  expect mill.shifted(1, 0) is some(race) and land.plot(race).ground == :ditch
}
