// Tells what a deed set in motion, by comparing the century with it to the century without it.
import ../rules/action { Action }
import ../rules/clock { calendar_year }
import ../rules/fate { Change, Fate }
import ../rules/growth { Event }
import ../rules/loss { Loss, losses, speaks_for_itself }
import ../rules/replay { present_after, replay }
import ../rules/spot { Spot }
import ../rules/wishes { Wish }

pub fn describe_event(event: Event) -> Text {
  subject = if event.what is :sprouted(_) {
    "a jay"
  } else {
    "the {event.species.name} at {event.spot.name()}"
  }

  "In {calendar_year(event.year)} {subject} {predicate(event)}."
}

fn predicate(event: Event) -> Text {
  match event.what {
    :sprouted(parent) => "carried an acorn from {parent.name()} to {event.spot.name()}"
    :died(:shade(rival, species)) => "died in the shade of the {species.name} at {rival.name()}"
    :died(:wet_roots) => "rotted in the wet ground"
    :died(:thirst) => "died of thirst"
    :fell => "blew down"
    :crushed(poplar) => "was crushed by the poplar from {poplar.name()}"
  }
}

// Says how a deed came to erase a favor. Returns none if the deed speaks for itself, as when the
// very tree was felled. If the thing was in several places, this tells of the one where its asker
// stood.
pub fn explain_loss(actions: [Action], deed: Int, wish: Wish) -> Text? {
  require 0 <= deed < actions.size
  spec before = present_after(actions[..deed])
  spec after = present_after(actions[..deed + 1])
  claim if result is none and wish.is_met_in(before) and not wish.is_met_in(after) {
    wish.found_in(before) is some(place)
      and speaks_for_itself(actions[deed], wish.need, place, before)
  }

  change = Change(actions, deed)
  spot = try wish.found_in(change.before.village)
  lost = losses(wish.need, spot, change.before.village, change.after.village)
  prove if not wish.is_met_in(after) {
    lost.size > 0 and lost[0].is_real(wish.need, spot, before, after)
  }

  if lost.all(loss => loss.goes_without_saying(spot, change)) { return none }
  lost.map(loss => describe_loss(loss, spot, change)).join(" ")
}

fn describe_loss(loss: Loss, spot: Spot, change: Change) -> Text {
  place = spot.name()
  match loss {
    :stone => "The stone is gone from {place}."
    :sun(near) => "The tree at {near.name()} now shades {place}."
    :water(:dry) => "The water no longer reaches {place}."
    :water(:still) => "The water at {place} no longer runs."
    :water(:running) => "The brook now rushes through {place}."
    :dry_bank => "The log’s far end now lies in water."
    :tree(root) => describe_fate(change.fate(root), root)
  }
}

fn describe_fate(fate: Fate, root: Spot) -> Text {
  place = root.name()
  match fate {
    :felled => "The tree at {place} is gone."
    :pruned => "The tree at {place} now stays low."
    :never_sprouted => "The oak at {place} never sprouted."
    :sprouted_late(year) =>
      "The oak at {place} only sprouted in {calendar_year(year)}, and is too young."
    :killed(end) => describe_event(end)
    :rotted_away(death) => "{describe_event(death)} Nothing is left of it."
    :spared(death) =>
      "The {death.species.name} at {place} never {predicate(death)}, and is still in leaf."
  }
}

// The events that a deed brought about, and those that now never happen.
pub data Consequences { caused: List<Event>, prevented: List<Event> }

pub fn consequences(actions: [Action], deed: Int) -> Consequences {
  before = replay(actions[..deed]).events
  after = replay(actions[..deed + 1]).events
  Consequences {
    caused: after.filter(event => not before.has(event)),
    prevented: before.filter(event => not after.has(event)),
  }
}
