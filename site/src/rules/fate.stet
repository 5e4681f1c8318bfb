// What has become of one tree since a deed, found by comparing the century as it was just before
// the deed with the century as it is now.
import ./action { Action }
import ./founding { VillageNumber }
import ./growth { Event }
import ./replay { Outcome, past_after, present_after, replay }
import ./spot { Spot }
import ./tree { Tree }

// The century just before a deed, just after it, and now that any later deeds are done too.
pub data Change { action: Action, before: Outcome, just_after: Outcome, now: Outcome }

pub fn Change.new(number: VillageNumber, actions: [Action], deed: Int) -> Change {
  require 0 <= deed < actions.size
  claim result.action == actions[deed]
  claim result.before.village == present_after(number, actions[..deed])
  claim result.just_after.village == present_after(number, actions[..deed + 1])
  claim result.now.village == present_after(number, actions)
  claim result.now.past == past_after(number, actions)

  just_after = replay(number, actions[..deed + 1])
  Change {
    action: actions[deed],
    before: replay(number, actions[..deed]),
    just_after,
    now: if deed + 1 == actions.size { just_after } else { replay(number, actions) },
  }
}

pub type Fate =
  | felled
  // In these two, the tree that's there in the past may come to an end as well.
  | pruned(end: Event?)
  | replaced(sapling: Tree, end: Event?)
  | never_sprouted
  | sprouted_late(year: Int)
  | killed(Event)
  // These two are for a tree that used to stand dead. It now dies too soon, or not at all.
  | rotted_away(Event)
  | spared(Event)

// How a tree came to its spot. The village's old trees count as planted.
type Origin = planted(Tree) | sown(Event)

// Says why the tree that was last on a spot before the deed no longer gives what it did. Ask only
// about a spot that had a tree on it then, whether living, dead or fallen.
pub fn Change.fate(self, spot: Spot) -> Fate {
  claim if result == :felled { @now.past.tree(spot) is none }
  claim if result is :pruned(_) {
    @now.past.tree(spot)?.is_pruned == true
      and @before.village.plot(spot).cover is not :dead_tree(_, _)
  }

  claim if result is :replaced(sapling, _) { @now.past.tree(spot) == sapling }
  claim if result is :killed(end)
      | :rotted_away(end)
      | :pruned(some(end))
      | :replaced(_, some(end)) {
    end.spot == spot and @now.events.has(end)
  }

  claim if result is :spared(end) { end.spot == spot and @before.events.has(end) }

  // A real `Loss.tree` names such a spot, and every tree was either there in the past or sown.
  lost = last_to_grow(@before, spot) else panic("nothing grew there")
  heir = @heir_of(lost, spot) else return if lost is :sown(_) { :never_sprouted } else { :felled }
  if heir is :planted(sapling) and @difference(lost, sapling, spot) is some(fate) { return fate }
  @judge_end(heir, spot)
}

// Several trees can take turns on one spot, and any that a jay sows come after the planted one.
fn last_to_grow(outcome: Outcome, spot: Spot) -> Origin? {
  if last_sowing(outcome, spot) is some(sowing) { return :sown(sowing) }
  :planted(try outcome.past.tree(spot))
}

// The tree that now takes the lost one's turn, which may be the very same tree. It's one that came
// in the same way, except that the gardener's own oak can stand in for a jay's.
fn Change.heir_of(self, lost: Origin, spot: Spot) -> Origin? {
  if lost is :sown(old_sowing) {
    if last_sowing(@now, spot) is some(sowing) { return :sown(sowing) }
    if @now.village.tree(spot)?.species != old_sowing.species { return none }
  }

  :planted(try @now.past.tree(spot))
}

// Returns none if the sapling is of a kind that could have given what the lost tree did.
fn Change.difference(self, lost: Origin, sapling: Tree, spot: Spot) -> Fate? {
  (species, was_pruned) = match lost {
    :planted(tree) => (tree.species, tree.is_pruned)
    :sown(sowing) => (sowing.species, false)
  }

  end = @now.events.first_where(event => event.spot == spot)
  if sapling.species != species or (was_pruned and not sapling.is_pruned) {
    return :replaced(sapling, end)
  }

  // A pruned tree can stand dead as well as any other.
  if sapling.is_pruned and not was_pruned and not @stood_dead(spot) { :pruned(end) } else { none }
}

// The heir is of the right kind, so the trouble is in when it lives and dies.
fn Change.judge_end(self, heir: Origin, spot: Spot) -> Fate {
  first_year = match heir {
    :planted(_) => @now.past.year
    :sown(sowing) => sowing.year
  }

  stood_dead = @stood_dead(spot)
  old_death = @before.events.last_where(event => stood_dead and ends_tree(event, spot))
  new_end = @now.events.first_where(event => event.year >= first_year and ends_tree(event, spot))
  match (new_end, old_death) {
    (some(end), some(_)) if end.what is :died(_) => :rotted_away(end)
    (some(end), _) => :killed(end)
    (none, some(death)) => :spared(death)
    (none, none) => :sprouted_late(first_year)
  }
}

fn Change.stood_dead(self, spot: Spot) -> Bool {
  @before.village.plot(spot).cover is :dead_tree(_, _)
}

fn ends_tree(event: Event, spot: Spot) -> Bool {
  event.spot == spot and event.what is :died(_) | :crushed(_)
}

fn last_sowing(outcome: Outcome, spot: Spot) -> Event? {
  outcome.events.last_where(event => event.spot == spot and event.what is :sprouted(_))
}
