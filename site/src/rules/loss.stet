// Why a thing that was there before a deed isn't there now.
import ./fate { Change }
import ./need { Need }
import ./spot { Spot }
import ./village { Village, Water }
import ./wishes { Wish }

// Something that the thing can't do without, and has lost.
pub type Loss = stone | grass | sun(to: Spot) | water(Water) | dry_bank | tree(Spot)

// Whether the tree that grew on `root` gives the thing on `spot` its shade, its log or its very
// self.
spec fn leans_on(need: Need, spot: Spot, root: Spot, village: Village) -> Bool {
  match need {
    :shade | :mossy_stone => village.shades(root, spot, 0)
    :log_bridge => spot.shifted(-1, 0) == root and village.plot(root).cover is :log(_)
    :pond | :current | :warm_stone => false
    else => root == spot and need.exists(village, spot)
  }
}

pub spec fn Loss.is_real(self, need: Need, spot: Spot, before: Village, now: Village) -> Bool {
  plot = now.plot(spot)
  match self {
    :stone => need is :warm_stone | :mossy_stone and plot.cover != :stone
    :grass => need is :warm_stone | :mossy_stone and plot.ground != :meadow
    :sun(near) => need == :warm_stone and now.shades(near, spot, 0)
    :water(water) => need is :pond | :current | :log_bridge
      and water == plot.water
      and water != before.plot(spot).water
    :dry_bank =>
      need == :log_bridge and spot.shifted(1, 0) is some(bank) and now.plot(bank).water != :dry
    :tree(root) => leans_on(need, spot, root, before)
      and every other: Spot { not leans_on(need, spot, other, now) }
  }
}

fn losses(need: Need, spot: Spot, before: Village, now: Village) -> List<Loss> {
  proved require need.exists(before, spot)
  claim every loss in result { loss.is_real(need, spot, before, now) }
  claim every loss: Loss {
    if loss.is_real(need, spot, before, now) { result.has(loss) }
  }

  // Nothing vanishes without a reason, and nothing that's still there is mourned.
  claim result.is_empty() == need.exists(now, spot)

  plot = now.plot(spot)
  var found = List<Loss>()
  if need is :warm_stone | :mossy_stone {
    if plot.cover != :stone { found.push(:stone) }
    if plot.ground != :meadow { found.push(:grass) }
  }

  if need is :pond | :current | :log_bridge and plot.water != before.plot(spot).water {
    found.push(:water(plot.water))
  }

  match need {
    :shade | :mossy_stone => if now.shaded_from(spot) is none {
      found += shade_trees(before, spot).map(root => Loss.tree(root))
    }
    :warm_stone => found += shade_trees(now, spot).map(near => Loss.sun(near))
    :log_bridge => {
      if spot.shifted(-1, 0) is some(root) and now.plot(root).cover is not :log(_) {
        found.push(:tree(root))
      }

      if spot.shifted(1, 0) is some(bank) and now.plot(bank).water != :dry { found.push(:dry_bank) }
    }
    :pond | :current => {}
    :climbing_tree | :tall_oak | :apples | :blossom | :weeping_willow | :withies
      | :dead_tree => if not need.is_at(now, spot) { found.push(:tree(spot)) }
  }

  found
}

fn shade_trees(village: Village, spot: Spot) -> List<Spot> {
  claim every near in result { village.shades(near, spot, 0) }
  claim every near: Spot {
    if village.shades(near, spot, 0) { result.has(near) }
  }

  spot.neighbors().filter(near => village.tree(near) is some(tree) and tree.casts_shade())
}

// A loss, with the plot where the thing that suffered it stood.
pub data Reason { spot: Spot, loss: Loss }

pub spec fn Reason.is_real(self, wish: Wish, change: Change) -> Bool {
  wish.area.has(@spot)
    and wish.need.exists(change.before.village, @spot)
    and @loss.is_real(wish.need, @spot, change.before.village, change.now.village)
}

// All that the thing had just before a deed and lacks now, on every plot where it stood.
pub fn reasons(wish: Wish, change: Change) -> List<Reason> {
  claim every reason in result { reason.is_real(wish, change) }
  claim every reason: Reason {
    if reason.is_real(wish, change) { result.has(reason) }
  }

  claim if wish.is_met_in(change.before.village) and not wish.is_met_in(change.now.village) {
    not result.is_empty()
  }

  (before, now) = (change.before.village, change.now.village)
  places = wish.area.spots().filter(spot => wish.need.is_at(before, spot))
  var found = List<Reason>()
  for done, spot in places {
    invariant every reason in found { reason.is_real(wish, change) }
    invariant every reason: Reason {
      if reason.is_real(wish, change) and places[..done].has(reason.spot) { found.has(reason) }
    }

    invariant done == 0 or wish.need.exists(now, places[0]) or not found.is_empty()

    found += losses(wish.need, spot, before, now).map(loss => Reason { spot, loss })
  }

  found
}

// Whether the loss is the deed's own handiwork on the thing's stone or tree, which nothing has
// since undone. Pruning doesn't count for a dead tree, since it isn't plain why that should matter.
pub spec fn Reason.speaks_for_itself(self, need: Need, change: Change) -> Bool {
  match (@loss, change.action) {
    (:stone, :move_stone(from, _)) => from == @spot
    (:tree(root), :fell(felled)) => felled == root and change.now.past.tree(root) is none
    (:tree(root), :prune(pruned)) =>
      pruned == root and change.now.past.tree(root)?.is_pruned == true and need != :dead_tree
    else => false
  }
}

// Whether naming the deed tells of this loss already.
pub fn Reason.goes_without_saying(self, change: Change) -> Bool {
  claim every need: Need {
    if result and @loss.is_real(need, @spot, change.before.village, change.now.village) {
      @speaks_for_itself(need, change)
    }
  }

  match @loss {
    :stone => change.action is :move_stone(from, _) and from == @spot
    :tree(root) => match change.fate(root) {
      :felled => change.action == :fell(root)
      :pruned(none) => change.action == :prune(root)
      :pruned(some(end)) => change.action == :prune(root) and change.just_after.events.has(end)
      else => false
    }
    :grass | :sun(_) | :water(_) | :dry_bank => false
  }
}
