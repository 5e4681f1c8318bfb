// The things that people ask for, and what it takes for each of them to really be there.
import ./spot { Spot }
import ./tree { Species }
import ./village { Village }

pub table Need   | title: Str {
  shade          | "shade"
  climbing_tree  | "a tree to climb"
  tall_oak       | "a tall oak"
  apples         | "apples"
  blossom        | "apple blossom"
  weeping_willow | "a weeping willow"
  withies        | "willow rods"
  dead_tree      | "a dead tree"
  log_bridge     | "a log across the brook"
  pond           | "a pond"
  current        | "running water"
  warm_stone     | "a stone in the sun"
  mossy_stone    | "a mossy stone"
}

const grown_age = 25

// What the claims mean by "the thing really exists". It's kept apart from `is_at` and its helpers
// on purpose, so that a slip in one can't change both.
pub spec fn Need.exists(self, village: Village, spot: Spot) -> Bool {
  plot = village.plot(spot)
  is_shaded = any near: Spot { village.shades(near, spot, 0) }
  match (self, plot.cover) {
    (:shade, _) => is_shaded
    (:pond, _) => plot.water == :still
    (:current, _) => plot.water == :running
    (:log_bridge, _) => plot.water == :running
      and spot.shifted(-1, 0) is some(root)
      and village.plot(root).cover is :log(_)
      and spot.shifted(1, 0) is some(tip)
      and village.plot(tip).water == :dry
    (:warm_stone, :stone) => plot.ground == :meadow and not is_shaded
    (:mossy_stone, :stone) => plot.ground == :meadow and is_shaded
    (:dead_tree, :dead_tree(_, _)) => true
    (_, :tree(tree)) => tree.age >= 25 and gift(tree.species, tree.is_pruned) == self
    else => false
  }
}

// What a grown tree is good for, besides its shade.
spec fn gift(species: Species, is_pruned: Bool) -> Need? {
  match species {
    :oak => if is_pruned { :climbing_tree } else { :tall_oak }
    :apple => if is_pruned { :apples } else { :blossom }
    :willow => if is_pruned { :withies } else { :weeping_willow }
    :poplar => none
  }
}

pub fn Need.is_at(self, village: Village, spot: Spot) -> Bool {
  claim result == @exists(village, spot)

  plot = village.plot(spot)
  is_shaded = village.shaded_from(spot) is not none
  has_field_stone = plot.cover == :stone and plot.ground == :meadow
  match self {
    :shade => is_shaded
    :climbing_tree => has_grown(village, spot, :oak, is_pruned: true)
    :tall_oak => has_grown(village, spot, :oak)
    :apples => has_grown(village, spot, :apple, is_pruned: true)
    :blossom => has_grown(village, spot, :apple)
    :withies => has_grown(village, spot, :willow, is_pruned: true)
    :weeping_willow => has_grown(village, spot, :willow)
    :dead_tree => plot.cover is :dead_tree(_, _)
    :log_bridge => plot.water == :running and is_spanned(village, spot)
    :pond => plot.water == :still
    :current => plot.water == :running
    :warm_stone => has_field_stone and not is_shaded
    :mossy_stone => has_field_stone and is_shaded
  }
}

fn has_grown(village: Village, spot: Spot, species: Species, is_pruned: Bool = false) -> Bool {
  tree = village.tree(spot) else return false
  tree.species == species and tree.is_pruned == is_pruned and tree.age >= grown_age
}

// A log is no bridge if its far end lies in the water.
fn is_spanned(village: Village, spot: Spot) -> Bool {
  near_bank = spot.shifted(-1, 0) else return false
  far_bank = spot.shifted(1, 0) else return false
  village.plot(near_bank).cover is :log(_) and village.plot(far_bank).water == :dry
}
