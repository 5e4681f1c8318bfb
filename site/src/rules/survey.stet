// Lays out the land of a new village: its brook, mill, houses, old trees, stones and ditches.
// Saves rely on every throw of these dice, so any change here gives players other villages.
import random { Rng }
import ./spot { Spot, all_spots, area, plot_count, side }
import ./tree { Species, Tree }
import ./village { Landmark, Plot, Village }
import ./water { outfall, settle_water, spring }

const seed = 1927

pub fn survey(number: Int) -> Village {
  var dice = random.stream(seed, number)
  loop {
    if lay_out(edit dice) is some(village) { return village }
  }
}

// Returns none if there's no room for something.
fn lay_out(edit dice: Rng) -> Village? {
  var village = Village { plots: List.filled(plot_count, Plot {}) }
  bed = try brook(edit dice)
  for spot in bed { village.plot(spot).ground = :bed }
  settle_water(edit village)

  mill = try dice.choice(bed.flat_map(spot => mill_sites(village, spot)))
  village.plot(mill.spot).ground = :built(:mill)
  for spot in mill.race { village.plot(spot).ground = :ditch }

  cottages = List.filled(2 + dice.below(2), Landmark.cottage)
  for landmark in [Landmark.chapel, :school, :bakery, :bench] + cottages {
    spot = try free_plot(edit dice, village, spot => suits_landmark(village, spot, landmark))
    village.plot(spot).ground = :built(landmark)
  }

  if dice.below(2) == 0 {
    head = try free_plot(edit dice, village, spot => field_drain(village, spot) is not none)
    for spot in try field_drain(village, head) { village.plot(spot).ground = :ditch }
  }

  for species in dice.sample(Species.all[..] + Species.all, 3 + dice.below(3)) {
    spot = try free_plot(edit dice, village, spot => suits_tree(village, spot, species))
    village.plot(spot).cover = :tree(old_tree(edit dice, species))
  }

  for _ in 0..4 + dice.below(3) {
    spot = try free_plot(edit dice, village, _ => true)
    village.plot(spot).cover = :stone
  }

  village
}

// It bends two or three times, never in neighboring rows, and keeps to columns C to G.
fn brook(edit dice: Rng) -> List<Spot>? {
  bends = dice.sample([1, 2, 3, 4, 5, 6, 7], 2 + dice.below(2))
  if bends.any(row => bends.has(row + 1)) { return none }
  var column = spring.column, bed = List<Spot>()
  for row in 0..side {
    bed.push(Spot { column, row })
    if not bends.has(row) { continue }
    next = if row == bends.max() { outfall.column } else { 2 + dice.below(5) }
    if next == column { return none }
    while column != next {
      column += if next > column { 1 } else { -1 }
      bed.push(Spot { column, row })
    }
  }

  bed
}

data MillSite { spot: Spot, race: List<Spot> }

// A race lies two plots from a straight reach of the brook, on either side, so that it takes two
// ditches and a dam to fill. The wheel is on the mill's downwind wall.
fn mill_sites(village: Village, reach: Spot) -> List<MillSite> {
  is_straight = [-1, 0, 1].all(rows => {
    reach.shifted(0, rows) is some(spot) and village.plot(spot).ground == :bed
  })

  if not is_straight { return [] }
  var sites = List<MillSite>()
  for columns in [-2, 2] {
    spot = reach.shifted(columns - 1, 0) else continue
    race = dry_ditch(village, reach, [(columns, -1), (columns, 0), (columns, 1)]) else continue
    sites.push(MillSite { spot, race })
  }

  sites
}

// It keeps away from buildings, so that it isn't taken for the mill race.
fn field_drain(village: Village, head: Spot) -> List<Spot>? {
  drain = try dry_ditch(village, head, [(0, 0), (1, 0)])
  around = drain.flat_map(spot => spot.neighbors())
  if around.any(near => village.plot(near).ground is :built(_)) { none } else { drain }
}

// The plots at these steps from `origin`, if a ditch there would join no other channel.
fn dry_ditch(village: Village, origin: Spot, steps: [(Int, Int)]) -> List<Spot>? {
  var ditch = List<Spot>()
  for (columns, rows) in steps {
    spot = try origin.shifted(columns, rows)
    sides = spot.neighbors().filter(near => near.row == spot.row or near.column == spot.column)
    if not village.plot(spot).is_open_meadow() { return none }
    if sides.any(near => village.plot(near).is_channel()) { return none }
    ditch.push(spot)
  }

  ditch
}

// Returns none if chance turns up no plot of grass that suits.
fn free_plot(edit dice: Rng, village: Village, suits: fn(Spot) -> Bool) -> Spot? {
  for _ in 0..plot_count {
    spot = all_spots[dice.below(plot_count)]
    if village.plot(spot).is_open_meadow() and suits(spot) { return spot }
  }

  none
}

const village_green: List<Spot> = area("B2", "H8").spots()

// Houses stand apart on dry ground, and toward the back of the picture, where they hide little.
fn suits_landmark(village: Village, spot: Spot, landmark: Landmark) -> Bool {
  depth = min(spot.column, spot.row)
  is_well_placed = match landmark {
    :bench => village_green.has(spot)
    :cottage => depth <= 1
    else => depth == 0
  }

  is_well_placed and spot.neighbors().all(near => village.plot(near).ground == :meadow)
}

fn suits_tree(village: Village, spot: Spot, species: Species) -> Bool {
  spot.neighbors().all(near => village.tree(near) is none)
    and (species.soil == :either or (species.soil == :damp) == village.is_damp(spot))
}

fn old_tree(edit dice: Rng, species: Species) -> Tree {
  Tree {
    species,
    age: dice.below(15) + if species == :poplar { 55 } else { 8 },
    is_pruned: species is :apple | :willow and dice.below(2) == 0,
  }
}
