// What the gardener can do in the past.
import json { Json }
import ./spot { Spot }
import ./tree { Species, Tree }
import ./village { Plot, Village }
import ./water { settle_water }

pub type Action =
  | plant(Species, Spot)
  | prune(Spot)
  | fell(Spot)
  | dig(Spot)
  | fill(Spot)
  | move_stone(from: Spot, to: Spot)

pub Action is Json

pub type Refusal =
  | built_on
  | occupied
  | in_channel
  | no_tree
  | already_pruned
  | no_ditch
  | brook_bed
  | no_stone
  | too_dark
  | other_village

// Where the gardener stands when it's done.
pub fn Action.spot(self) -> Spot {
  match self {
    :plant(_, spot) | :move_stone(_, spot) => spot
    :prune(spot) | :fell(spot) | :dig(spot) | :fill(spot) => spot
  }
}

pub spec fn Action.is_allowed(self, village: Village) -> Bool {
  match self {
    :plant(_, spot) | :dig(spot) => village.plot(spot) is Plot { ground: :meadow, cover: :bare, .. }
    :prune(spot) => village.plot(spot).cover is :tree(tree) and not tree.is_pruned
    :fell(spot) => village.plot(spot).cover is :tree(_)
    :fill(spot) => village.plot(spot) is Plot { ground: :ditch, cover: :bare, .. }
    :move_stone(from, to) => village.plot(from).cover == :stone
      and village.plot(to).cover == :bare
      and village.plot(to).ground is not :built(_)
  }
}

// Returns why this can't be done in the village, or none if it can.
pub fn Action.refusal(self, village: Village) -> Refusal? {
  claim (result is none) == @is_allowed(village)

  plot = village.plot(@spot())
  match self {
    :plant(_, _) | :dig(_) => if plot.is_channel() { :in_channel } else { obstacle(plot) }
    :prune(_) | :fell(_) if plot.cover is not :tree(_) => :no_tree
    :prune(_) if plot.cover is :tree(tree) and tree.is_pruned => :already_pruned
    :prune(_) | :fell(_) => none
    :fill(_) if plot.ground == :bed => :brook_bed
    :fill(_) => if plot.ground == :ditch { obstacle(plot) } else { :no_ditch }
    :move_stone(from, _) => if village.plot(from).cover == :stone {
      obstacle(plot)
    } else {
      :no_stone
    }
  }
}

fn obstacle(plot: Plot) -> Refusal? {
  if plot.ground is :built(_) { :built_on } else if plot.cover != :bare { :occupied } else { none }
}

// What this makes of the plot on a spot, before the water settles.
spec fn Action.leaves(self, spot: Spot, plot: Plot) -> Plot {
  match self {
    :plant(species, here) if here == spot => Plot { ..plot, cover: :tree(Tree { species }) }
    :prune(here) if here == spot and plot.cover is :tree(tree) => Plot {
      ..plot,
      cover: :tree(Tree { ..tree, is_pruned: true }),
    }
    :fell(here) | :move_stone(here, _) if here == spot => Plot { ..plot, cover: :bare }
    :move_stone(_, here) if here == spot => Plot { ..plot, cover: :stone }
    :dig(here) if here == spot => Plot { ..plot, ground: :ditch }
    :fill(here) if here == spot => Plot { ..plot, ground: :meadow }
    else => plot
  }
}

pub fn Action.perform(self, edit village: Village) {
  claim never panics
  claim terminates
  claim if @refusal(old village) is not none { identical(village, old village) }

  // It does what the journal says that it did, and changes nothing else but the water.
  claim village.year == old village.year
  claim if @is_allowed(old village) {
    every spot: Spot {
      village.plot(spot).has_land_of(@leaves(spot, (old village).plot(spot)))
    }
  }

  if @refusal(village) is not none { return }
  match self {
    :plant(species, spot) => village.plot(spot).cover = :tree(Tree { species })
    :prune(spot) => if edit village.plot(spot).cover is :tree(tree) { tree.is_pruned = true }
    :fell(spot) => village.plot(spot).cover = :bare
    :dig(spot) => village.plot(spot).ground = :ditch
    :fill(spot) => village.plot(spot).ground = :meadow
    :move_stone(from, to) => {
      village.plot(from).cover = :bare
      village.plot(to).cover = :stone
    }
  }

  settle_water(edit village)
}
