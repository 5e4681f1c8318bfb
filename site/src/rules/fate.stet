// What a deed did to one tree, found by comparing the century with it to the century without it.
import ./action { Action }
import ./founding { VillageNumber }
import ./growth { Event }
import ./replay { Outcome, present_after, replay }
import ./spot { Spot }

pub data Change { action: Action, before: Outcome, after: Outcome }

pub fn Change.new(number: VillageNumber, actions: [Action], deed: Int) -> Change {
  require 0 <= deed < actions.size
  claim result.action == actions[deed]
  claim result.before.village == present_after(number, actions[..deed])
  claim result.after.village == present_after(number, actions)

  Change {
    action: actions[deed],
    before: replay(number, actions[..deed]),
    after: replay(number, actions[..deed + 1]),
  }
}

pub type Fate =
  | felled
  | pruned
  | never_sprouted
  | sprouted_late(year: Int)
  | killed(Event)
  // These two are for a tree that used to stand dead. It now dies too soon, or not at all.
  | rotted_away(Event)
  | spared(Event)

// Says why the tree that was last on a spot, living or dead, no longer gives what it did. Several
// trees can take turns on one spot, so this follows the one that was planted or the one that a jay
// sowed, whichever it was.
pub fn Change.fate(self, spot: Spot) -> Fate {
  claim if result == :felled { @action == :fell(spot) }
  claim if result == :pruned {
    @action == :prune(spot) and @before.village.plot(spot).cover is not :dead_tree(_, _)
  }

  claim if result is :killed(end) | :rotted_away(end) {
    end.spot == spot and @after.events.has(end)
  }

  claim if result is :spared(end) { end.spot == spot and @before.events.has(end) }

  stood_dead = @before.village.plot(spot).cover is :dead_tree(_, _)
  var born = 0
  if sowing_year(@before, spot) is not none {
    born = sowing_year(@after, spot) else return :never_sprouted
  } else if @action == :fell(spot) {
    return :felled
  } else if @action == :prune(spot) and not stood_dead {
    return :pruned
  }

  old_death = @before.events.last_where(event => stood_dead and ends_tree(event, spot))
  new_end = @after.events.first_where(event => event.year >= born and ends_tree(event, spot))
  match (new_end, old_death) {
    (some(end), some(_)) if end.what is :died(_) => :rotted_away(end)
    (some(end), _) => :killed(end)
    (none, some(death)) => :spared(death)
    (none, none) => :sprouted_late(born)
  }
}

fn ends_tree(event: Event, spot: Spot) -> Bool {
  event.spot == spot and event.what is :died(_) | :crushed(_)
}

fn sowing_year(outcome: Outcome, spot: Spot) -> Int? {
  outcome.events.last_where(event => event.spot == spot and event.what is :sprouted(_))?.year
}
