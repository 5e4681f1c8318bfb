// Where the water goes. It fills every channel that it can reach from the spring without going
// uphill or through a stone. It runs along the shortest ways out of the village, and lies still
// everywhere else.
import ./spot { Spot, all_spots, at }
import ./village { Village }

pub const spring = at("E1")
pub const outfall = at("F9")

const downhill = 1
const uphill = -1

pub fn settle_water(edit village: Village) {
  claim village.year == old village.year
  claim every i, plot in village.plots { plot.has_land_of((old village).plots[i]) }

  from_spring = distances(village, spring, downhill)
  to_outfall = distances(village, outfall, uphill)
  shortest = from_spring.get(outfall)
  for spot in all_spots {
    village.plot(spot).water = match (from_spring.get(spot), to_outfall.get(spot)) {
      (none, _) => :dry
      (some(behind), some(ahead)) if shortest == behind + ahead => :running
      else => :still
    }
  }
}

// Counts the steps to each open channel that can be reached by going sideways or along `slope`.
fn distances(village: Village, start: Spot, slope: Int) -> Map<Spot, Int> {
  var found = Map<Spot, Int>(), queue = Deque<(Spot, Int)>()
  queue.push_back((start, 0))
  while queue.pop_front() is some((spot, distance)) {
    plot = village.plot(spot)
    if found.has(spot) or not plot.is_channel() or plot.cover == :stone { continue }
    found[spot] = distance
    for (columns, rows) in [(-1, 0), (1, 0), (0, slope)] {
      if spot.shifted(columns, rows) is some(next) { queue.push_back((next, distance + 1)) }
    }
  }

  found
}
