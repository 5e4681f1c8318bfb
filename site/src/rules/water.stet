// Where the water goes. It fills every channel that it can reach from the spring without going
// uphill or through a stone. It runs along the shortest ways out of the village, and lies still
// everywhere else.
import ./spot { Spot, all_spots, at, plot_count }
import ./village { Village }

pub const spring = at("E1")
pub const outfall = at("F9")

const downhill = 1
const uphill = -1

pub fn settle_water(edit village: Village) {
  claim never panics
  claim terminates
  claim village.year == old village.year
  claim every i, plot in village.plots { plot.has_land_of((old village).plots[i]) }

  from_spring = distances(village, spring, downhill)
  to_outfall = distances(village, outfall, uphill)
  shortest = from_spring.get(outfall)
  for spot in all_spots {
    village.plot(spot).water = match (from_spring.get(spot), to_outfall.get(spot)) {
      (none, _) => :dry
      (some(behind), some(ahead)) if shortest == behind + ahead => :running
      else => :still
    }
  }
}

// Counts the steps to each open channel that can be reached by going sideways or along `slope`.
fn distances(village: Village, start: Spot, slope: Int) -> Map<Spot, Int> {
  require slope == downhill or slope == uphill
  claim never panics
  claim terminates
  claim every _, distance in result { 0 <= distance <= plot_count }

  var found = Map<Spot, Int>(), queue: List<(Spot, Int)> = [(start, 0)], head = 0
  while head < queue.size {
    invariant found.size <= plot_count and 0 <= head <= queue.size <= 1 + 3 * found.size
    invariant every waiting in queue { 0 <= waiting.1 <= found.size }
    decreases 1 + 3 * plot_count - head

    (spot, distance) = queue[head]
    head += 1
    plot = village.plot(spot)
    if found.has(spot) or not plot.is_channel() or plot.cover == :stone { continue }
    found[spot] = distance
    proof pigeonhole_in_range(found.keys(), reached => reached.index(), 0, plot_count)
    for way in [spot.shifted(-1, 0), spot.shifted(1, 0), spot.shifted(0, slope)] {
      if way is some(next) { queue.push((next, distance + 1)) }
    }
  }

  found
}
