// Tells what a deed set in motion, by comparing the century with it to the century without it.
import ../rules/action { Action }
import ../rules/clock { calendar_year }
import ../rules/growth { Event }
import ../rules/need { Need }
import ../rules/replay { Outcome, replay }
import ../rules/spot { Spot }
import ../rules/village { Village }
import ../rules/wishes { Wish }

pub fn describe_event(event: Event) -> Text {
  tree = "the {event.species.name} at {event.spot.name()}"
  what = match event.what {
    :sprouted(parent) => "a jay carried an acorn from {parent.name()} to {event.spot.name()}"
    :died(:shade(rival, species)) =>
      "{tree} died in the shade of the {species.name} at {rival.name()}"
    :died(:wet_roots) => "{tree} rotted in the wet ground"
    :died(:thirst) => "{tree} died of thirst"
    :fell => "{tree} blew down"
    :crushed(poplar) => "{tree} was crushed by the poplar from {poplar.name()}"
  }

  "In {calendar_year(event.year)} {what}."
}

// Says how a deed came to erase a favor. Returns none if the deed speaks for itself, as when the
// very tree was felled.
pub fn explain_loss(actions: [Action], deed: Int, wish: Wish) -> Text? {
  before = replay(actions[..deed])
  after = replay(actions[..deed + 1])
  spot = try wish.found_in(before.village)
  if provider(wish.need, spot, before.village) is some(tree)
      and fate(tree, before, after) is some(reason) {
    return reason
  }

  spoiled(wish.need, spot, after.village)
}

// Where the tree stood that this thing depended on.
fn provider(need: Need, spot: Spot, village: Village) -> Spot? {
  match need {
    :shade | :mossy_stone => village.shaded_from(spot)
    :log_bridge => spot.shifted(-1, 0)
    :pond | :current | :warm_stone => none
    :climbing_tree | :tall_oak | :apples | :blossom | :weeping_willow | :withies | :dead_tree =>
      spot
  }
}

fn fate(spot: Spot, before: Outcome, after: Outcome) -> Text? {
  death =
    after.events.last_where(event => event.spot == spot and event.what is :died(_) | :crushed(_))
  if death is some(event) and not before.events.has(event) { return describe_event(event) }
  if was_sown(spot, before) and not was_sown(spot, after) {
    return "The oak at {spot.name()} never sprouted."
  }

  none
}

fn was_sown(spot: Spot, outcome: Outcome) -> Bool {
  outcome.events.any(event => event.spot == spot and event.what is :sprouted(_))
}

// What has gone wrong with the place itself.
fn spoiled(need: Need, spot: Spot, village: Village) -> Text? {
  place = spot.name()
  match (need, village.plot(spot).water) {
    (:pond | :current | :log_bridge, :dry) => "The water no longer reaches {place}."
    (:current | :log_bridge, :still) => "The water at {place} no longer runs."
    (:pond, :running) => "The brook now rushes through {place}."
    (:log_bridge, :running) if village.plot(try spot.shifted(1, 0)).water != :dry =>
      "The log’s far end now lies in water."
    (:warm_stone, _) => "The tree at {(try village.shaded_from(spot)).name()} now shades {place}."
    else => none
  }
}

// The events that a deed brought about, and those that now never happen.
pub data Consequences { caused: List<Event>, prevented: List<Event> }

pub fn consequences(actions: [Action], deed: Int) -> Consequences {
  before = replay(actions[..deed]).events
  after = replay(actions[..deed + 1]).events
  Consequences {
    caused: after.filter(event => not before.has(event)),
    prevented: before.filter(event => not after.has(event)),
  }
}
