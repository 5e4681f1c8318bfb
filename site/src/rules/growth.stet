// What the years do to a village when nobody tends it. Nothing here is left to chance.
import ./spot { Spot, all_spots }
import ./tree { Species, Tree }
import ./village { Landmark, Village }

pub const century = 100
pub const years_to_die = 20
pub const years_standing_dead = 35
pub const years_for_log_to_rot = 40
pub const seeding_age = 35
pub const falling_age = 80

pub type Ailment = shade(from: Spot, species: Species) | wet_roots | thirst

// The villagers saw up a trunk that hits a building, or that falls out of the village.
pub type Landing = log | hit(Landmark) | outside

pub type Happening = sprouted(parent: Spot) | died(Ailment) | fell(Landing) | crushed(poplar: Spot)

// Something that happened to the tree on one spot.
pub data Event { year: Int, spot: Spot, species: Species, what: Happening }

// Moves the village on by a year, and returns what happened in it.
pub fn grow_one_year(edit village: Village) -> List<Event> {
  village.year += 1
  for edit plot in village.plots {
    if edit plot.cover is :tree(tree) { tree.age += 1 }
  }

  var events = List<Event>()
  for spot in all_spots {
    match village.plot(spot).cover {
      :tree(_) => events += live_through_year(edit village, spot)
      :dead_tree(_, since) => rot(edit village, spot, since + years_standing_dead)
      :log(since) => rot(edit village, spot, since + years_for_log_to_rot)
      :bare | :stone => {}
    }
  }

  events
}

// Returns what is slowly killing this tree, if anything is.
pub fn ailment(village: Village, spot: Spot, tree: Tree) -> Ailment? {
  spec is_too_wet = tree.species == :oak and village.is_damp(spot)
  spec is_too_dry = tree.species == :willow and not village.is_damp(spot)
  claim match result {
    some(:wet_roots) => is_too_wet
    some(:thirst) => is_too_dry
    some(:shade(rival, species)) =>
      village.shades(rival, spot, tree.height()) and village.tree(rival)?.species == species
    none => not is_too_wet
      and not is_too_dry
      and every near: Spot { not village.shades(near, spot, tree.height()) }
  }

  if tree.species.soil == :dry and village.is_damp(spot) { return :wet_roots }
  if tree.species.soil == :damp and not village.is_damp(spot) { return :thirst }
  rival = try village.shaded_from(spot, height: tree.height())
  :shade(rival, (try village.tree(rival)).species)
}

// The plots that a poplar falls on, which are fewer at the edge of the village.
pub fn under_log(root: Spot) -> List<Spot> { [1, 2].filter_map(step => root.shifted(step, 0)) }

// Where a jay buries this oak's acorn.
pub fn jay_cache(oak: Spot) -> Spot? { oak.shifted(0, 2) }

fn live_through_year(edit village: Village, spot: Spot) -> List<Event> {
  var tree = village.tree(spot) else return []
  trouble = ailment(village, spot, tree)
  tree.years_ailing = if trouble is none { 0 } else { tree.years_ailing + 1 }
  if trouble is some(cause) and tree.years_ailing >= years_to_die {
    village.plot(spot).cover = :dead_tree(tree.height(), village.year)
    return [Event { year: village.year, spot, species: tree.species, what: :died(cause) }]
  }

  village.plot(spot).cover = :tree(tree)
  if tree.is_pruned { return [] }
  match tree.species {
    :oak if tree.age == seeding_age => sow(edit village, spot)
    :poplar if tree.age == falling_age => topple(edit village, spot)
    else => []
  }
}

fn sow(edit village: Village, parent: Spot) -> List<Event> {
  spot = jay_cache(parent) else return []
  if not village.plot(spot).is_open_meadow() { return [] }
  village.plot(spot).cover = :tree(Tree { species: :oak })
  [Event { year: village.year, spot, species: :oak, what: :sprouted(parent) }]
}

fn topple(edit village: Village, root: Spot) -> List<Event> {
  year = village.year
  landing = find_landing(village, root)
  var events: List<Event> = [Event { year, spot: root, species: :poplar, what: :fell(landing) }]
  for spot in under_log(root) {
    victim = village.tree(spot) else continue
    village.plot(spot).cover = :bare
    events.push(Event { year, spot, species: victim.species, what: :crushed(root) })
  }

  village.plot(root).cover = if landing == :log { :log(year) } else { :bare }
  events
}

fn find_landing(village: Village, root: Spot) -> Landing {
  beneath = under_log(root)
  for spot in beneath {
    if village.plot(spot).ground is :built(landmark) { return :hit(landmark) }
  }

  if beneath.size == 2 { :log } else { :outside }
}

fn rot(edit village: Village, spot: Spot, last_year: Int) {
  if village.year >= last_year { village.plot(spot).cover = :bare }
}
