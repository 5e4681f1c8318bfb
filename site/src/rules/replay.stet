// Works out the past and the present from a village's number and the ordered list of actions, and
// from nothing else.
import ./action { Action }
import ./founding { VillageNumber, untouched_village }
import ./growth { Event, century, grow_one_year }
import ./village { Village }

pub fn past_after(number: VillageNumber, actions: [Action]) -> Village {
  claim result == gardened(number, actions)

  var village = untouched_village(number)
  for action in actions { action.perform(edit village) }
  village
}

// Whether each action could be done in the village that those before it left.
pub fn are_all_allowed(number: VillageNumber, actions: [Action]) -> Bool {
  claim never panics
  claim terminates
  claim result == every i, action in actions { can_follow(number, actions[..i], action) }

  var village = untouched_village(number)
  for done, action in actions {
    invariant village == gardened(number, actions[..done])

    if action.refusal(village) is not none { return false }
    action.perform(edit village)
  }

  true
}

// The position of the first action that couldn't be done after those before it.
pub fn first_refused(number: VillageNumber, actions: [Action]) -> Int? {
  claim (result is none) == are_all_allowed(number, actions)
  claim if result is some(first) {
    0 <= first < actions.size
      and are_all_allowed(number, actions[..first])
      and not can_follow(number, actions[..first], actions[first])
  }

  for done, action in actions {
    if action.refusal(past_after(number, actions[..done])) is not none { return done }
  }

  none
}

pub spec fn can_follow(number: VillageNumber, earlier: [Action], action: Action) -> Bool {
  gardened(number, earlier) is some(village) and action.is_allowed(village)
}

// A village some years on, with the past that it grew from and all that happened on the way.
pub data Outcome { past: Village, village: Village, events: List<Event> }

pub fn replay(number: VillageNumber, actions: [Action], years: Int = century) -> Outcome {
  claim result.village == aged(gardened(number, actions), years)
  claim result.past == gardened(number, actions)

  past = past_after(number, actions)
  var village = past, events = List<Event>()
  for _ in 0..years { events += grow_one_year(edit village) }
  Outcome { past, village, events }
}

pub fn present_after(number: VillageNumber, actions: [Action]) -> Village {
  claim result == aged(gardened(number, actions), 100)

  replay(number, actions).village
}

// What the claims mean by a replay: each action is done once, in order, and then the years pass one
// at a time. The results are optional because a proof reads a call that doesn't return as none.
spec fn gardened(number: VillageNumber, actions: [Action]) -> Village? {
  last = actions.last() else return founded(number)
  after_action(try gardened(number, actions[..actions.size - 1]), last)
}

spec fn aged(village: Village?, years: Int) -> Village? {
  if years <= 0 { village } else { a_year_on(try aged(village, years - 1)) }
}

fn founded(number: VillageNumber) -> Village? { untouched_village(number) }

fn after_action(take village: Village, action: Action) -> Village? {
  action.perform(edit village)
  village
}

fn a_year_on(take village: Village) -> Village? {
  _ = grow_one_year(edit village)
  village
}
