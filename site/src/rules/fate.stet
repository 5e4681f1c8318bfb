// What has become of one tree since a deed, found by comparing the century as it was just before
// the deed with the century as it is now.
import ./action { Action }
import ./founding { VillageNumber }
import ./growth { Event }
import ./replay { Outcome, past_after, present_after, replay }
import ./spot { Spot }
import ./tree { Tree }

// The century just before a deed, just after it, and now that any later deeds are done too.
pub data Change { action: Action, before: Outcome, just_after: Outcome, now: Outcome }

pub fn Change.new(number: VillageNumber, actions: [Action], deed: Int) -> Change {
  require 0 <= deed < actions.size
  claim result.action == actions[deed]
  claim result.before.village == present_after(number, actions[..deed])
  claim result.just_after.village == present_after(number, actions[..deed + 1])
  claim result.now.village == present_after(number, actions)
  claim result.now.past == past_after(number, actions)

  just_after = replay(number, actions[..deed + 1])
  Change {
    action: actions[deed],
    before: replay(number, actions[..deed]),
    just_after,
    now: if deed + 1 == actions.size { just_after } else { replay(number, actions) },
  }
}

pub type Fate =
  | felled
  // In these two, the tree that's there in the past may come to an end as well.
  | pruned(end: Event?)
  | replaced(sapling: Tree, end: Event?)
  | never_sprouted
  | sprouted_late(year: Int)
  | killed(Event)
  // These two are for a tree that used to stand dead. It now dies too soon, or not at all.
  | rotted_away(Event)
  | spared(Event)

// Says why the tree that was last on a spot, living or dead, no longer gives what it did. Several
// trees can take turns on one spot, so this follows the one that was planted or the one that a jay
// sowed, whichever it was. If the gardener has put its like in its place, this follows that.
pub fn Change.fate(self, spot: Spot) -> Fate {
  claim if result == :felled { @now.past.tree(spot) is none }
  claim if result is :pruned(_) {
    @now.past.tree(spot)?.is_pruned == true
      and @before.village.plot(spot).cover is not :dead_tree(_, _)
  }

  claim if result is :replaced(sapling, _) { @now.past.tree(spot) == sapling }
  claim if result is :killed(end)
      | :rotted_away(end)
      | :pruned(some(end))
      | :replaced(_, some(end)) {
    end.spot == spot and @now.events.has(end)
  }

  claim if result is :spared(end) { end.spot == spot and @before.events.has(end) }

  stood_dead = @before.village.plot(spot).cover is :dead_tree(_, _)
  was_sown = sowing_year(@before, spot) is not none
  var born = 0
  if was_sown and sowing_year(@now, spot) is some(year) {
    born = year
  } else if was_sown and @now.village.tree(spot)?.species != :oak {
    return :never_sprouted
  } else {
    sapling = @now.past.tree(spot) else return :felled
    lost = if was_sown {
      Tree { species: :oak }
    } else {
      @before.past.tree(spot) else panic("nothing grew there")
    }

    end = @now.events.first_where(event => event.spot == spot)
    if sapling.species != lost.species or (lost.is_pruned and not sapling.is_pruned) {
      return :replaced(sapling, end)
    }

    if sapling.is_pruned and not lost.is_pruned and not stood_dead { return :pruned(end) }
  }

  old_death = @before.events.last_where(event => stood_dead and ends_tree(event, spot))
  new_end = @now.events.first_where(event => event.year >= born and ends_tree(event, spot))
  match (new_end, old_death) {
    (some(end), some(_)) if end.what is :died(_) => :rotted_away(end)
    (some(end), _) => :killed(end)
    (none, some(death)) => :spared(death)
    (none, none) => :sprouted_late(born)
  }
}

fn ends_tree(event: Event, spot: Spot) -> Bool {
  event.spot == spot and event.what is :died(_) | :crushed(_)
}

fn sowing_year(outcome: Outcome, spot: Spot) -> Int? {
  outcome.events.last_where(event => event.spot == spot and event.what is :sprouted(_))?.year
}
