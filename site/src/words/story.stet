// Tells what a deed set in motion, by comparing the century with it to the century without it.
import ../rules/action { Action }
import ../rules/clock { calendar_year }
import ../rules/fate { Change, Fate }
import ../rules/founding { VillageNumber }
import ../rules/growth { Event, Happening }
import ../rules/loss { Reason, reasons }
import ../rules/replay { replay }
import ../rules/spot { Spot }
import ../rules/wishes { Wish }

pub fn describe_event(event: Event) -> Text {
  subject = if event.what is :sprouted(_) {
    "a jay"
  } else {
    "the {event.species.name} at {event.spot.name()}"
  }

  "In {calendar_year(event.year)} {subject} {predicate(event)}."
}

fn predicate(event: Event) -> Text {
  match event.what {
    :sprouted(parent) => "carried an acorn from {parent.name()} to {event.spot.name()}"
    :died(:shade(rival, species)) => "died in the shade of the {species.name} at {rival.name()}"
    :died(:wet_roots) => "rotted in the wet ground"
    :died(:thirst) => "died of thirst"
    :fell(:log) => "blew down"
    :fell(:hit(landmark)) => "blew down and left no log, since it hit the {landmark.name}"
    :fell(:outside) => "blew down and left no log, since it fell out of the village"
    :crushed(poplar) => "was crushed by the poplar from {poplar.name()}"
  }
}

// The few words that label an event in the later view.
pub fn headline(what: Happening) -> Text {
  match what {
    :sprouted(_) => "a jay’s acorn"
    :died(:shade(_, _)) => "shaded out"
    :died(:wet_roots) => "too wet"
    :died(:thirst) => "too dry"
    :fell(:log) => "blown down"
    :fell(:hit(landmark)) => "no log: hit the {landmark.name}"
    :fell(:outside) => "no log: fell outside"
    :crushed(_) => "crushed"
  }
}

// Says what a favor has lost since just before the deed that erased it, in a sentence for each
// thing. There are none while the deed speaks for itself, as when the very tree was felled.
pub fn explain_loss(change: Change, wish: Wish) -> List<Text> {
  claim every sentence in result {
    any reason: Reason {
      reason.is_real(wish, change) and sentence == describe_loss(reason, change)
    }
  }

  claim every reason: Reason {
    if reason.is_real(wish, change) {
      if result.is_empty() {
        reason.speaks_for_itself(wish.need, change)
      } else {
        result.has(describe_loss(reason, change))
      }
    }
  }

  lost = reasons(wish, change)
  if lost.all(reason => reason.goes_without_saying(change)) { return [] }

  // Two plots can have lost the same tree.
  var sentences = List<Text>()
  for reason in lost { sentences.push_unique(describe_loss(reason, change)) }
  sentences
}

fn describe_loss(reason: Reason, change: Change) -> Text {
  place = reason.spot.name()
  match reason.loss {
    :stone => "The stone is gone from {place}."
    :grass => "The grass at {place} is now a ditch."
    :sun(near) => "The tree at {near.name()} now shades {place}."
    :water(:dry) => "The water no longer reaches {place}."
    :water(:still) => "The water at {place} no longer runs."
    :water(:running) => "The brook now rushes through {place}."
    :dry_bank
      if reason.spot.shifted(-1, 0) is some(root)
        and change.now.village.plot(root).cover is :log(_) => "The log’s far end now lies in water."
    :dry_bank => "The far bank of {place} is now under water."
    :tree(root) => describe_fate(change.fate(root), root)
  }
}

fn describe_fate(fate: Fate, root: Spot) -> Text {
  place = root.name()
  match fate {
    :felled => "The tree at {place} is gone."
    :pruned(none) => "The tree at {place} now stays low."
    :pruned(some(end)) => "The tree at {place} was pruned. {describe_event(end)}"
    :replaced(sapling, end) => {
      kind = "{if sapling.is_pruned { "a pruned" } else { "an unpruned" }} {sapling.species.name}"
      sequel = if end is some(event) { " {describe_event(event)}" } else { "" }
      "The tree at {place} was replaced by {kind}.{sequel}"
    }
    :never_sprouted => "The oak at {place} never sprouted."
    :sprouted_late(year) =>
      "The oak at {place} only sprouted in {calendar_year(year)}, and is too young."
    :killed(end) => describe_event(end)
    :rotted_away(death) => "{describe_event(death)} Nothing is left of it."
    :spared(death) =>
      "The {death.species.name} at {place} never {predicate(death)}, and is still in leaf."
  }
}

// The events that a deed brought about, and those that now never happen.
pub data Consequences { caused: List<Event>, prevented: List<Event> }

pub fn consequences(number: VillageNumber, actions: [Action], deed: Int) -> Consequences {
  before = replay(number, actions[..deed]).events
  after = replay(number, actions[..deed + 1]).events
  Consequences {
    caused: after.filter(event => not before.has(event)),
    prevented: before.filter(event => not after.has(event)),
  }
}
