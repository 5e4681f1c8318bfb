// What the gardener can do in the past.
import json { Json }
import ./spot { Spot }
import ./tree { Species, Tree }
import ./village { Plot, Village }
import ./water { settle_water }

pub type Action =
  | plant(Species, Spot)
  | prune(Spot)
  | fell(Spot)
  | dig(Spot)
  | fill(Spot)
  | move_stone(from: Spot, to: Spot)

pub Action is Json

pub type Refusal =
  | built_on
  | occupied
  | in_channel
  | no_tree
  | already_pruned
  | no_ditch
  | brook_bed
  | no_stone
  | too_dark

// Where the gardener stands when it's done.
pub fn Action.spot(self) -> Spot {
  match self {
    :plant(_, spot) | :move_stone(_, spot) => spot
    :prune(spot) | :fell(spot) | :dig(spot) | :fill(spot) => spot
  }
}

// Returns why this can't be done in the village, or none if it can.
pub fn Action.refusal(self, village: Village) -> Refusal? {
  plot = village.plot(@spot())
  match self {
    :plant(_, _) | :dig(_) => if plot.is_channel() { :in_channel } else { obstacle(plot) }
    :prune(_) | :fell(_) if plot.cover is not :tree(_) => :no_tree
    :prune(_) if plot.cover is :tree(tree) and tree.is_pruned => :already_pruned
    :prune(_) | :fell(_) => none
    :fill(_) if plot.ground == :bed => :brook_bed
    :fill(_) => if plot.ground == :ditch { obstacle(plot) } else { :no_ditch }
    :move_stone(from, _) => if village.plot(from).cover == :stone {
      obstacle(plot)
    } else {
      :no_stone
    }
  }
}

fn obstacle(plot: Plot) -> Refusal? {
  if plot.ground is :built(_) { :built_on } else if plot.cover != :bare { :occupied } else { none }
}

pub fn Action.perform(self, edit village: Village) {
  claim if @refusal(old village) is not none { identical(village, old village) }

  if @refusal(village) is not none { return }
  match self {
    :plant(species, spot) => village.plot(spot).cover = :tree(Tree { species })
    :prune(spot) => if edit village.plot(spot).cover is :tree(tree) { tree.is_pruned = true }
    :fell(spot) => village.plot(spot).cover = :bare
    :dig(spot) => village.plot(spot).ground = :ditch
    :fill(spot) => village.plot(spot).ground = :meadow
    :move_stone(from, to) => {
      village.plot(from).cover = :bare
      village.plot(to).cover = :stone
    }
  }

  settle_water(edit village)
}
