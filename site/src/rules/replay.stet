// Works out the past and the present from the ordered list of actions, and from nothing else.
import ./action { Action }
import ./founding { untouched_village }
import ./growth { Event, century, grow_one_year }
import ./village { Village }

pub fn past_after(actions: [Action]) -> Village {
  claim result == gardened(actions)

  var village = untouched_village()
  for action in actions { action.perform(edit village) }
  village
}

// Whether each action could be done in the village that those before it left.
pub fn are_all_allowed(actions: [Action]) -> Bool {
  claim never panics
  claim terminates
  claim result == every i, action in actions { can_follow(actions[..i], action) }

  var village = untouched_village()
  for done, action in actions {
    invariant village == gardened(actions[..done])

    if action.refusal(village) is not none { return false }
    action.perform(edit village)
  }

  true
}

pub spec fn can_follow(earlier: [Action], action: Action) -> Bool {
  gardened(earlier) is some(village) and action.is_allowed(village)
}

// A village some years on, with all that happened on the way there.
pub data Outcome { village: Village, events: List<Event> }

pub fn replay(actions: [Action], years: Int = century) -> Outcome {
  claim result.village == aged(gardened(actions), years)

  var village = past_after(actions), events = List<Event>()
  for _ in 0..years { events += grow_one_year(edit village) }
  Outcome { village, events }
}

pub fn present_after(actions: [Action]) -> Village {
  claim result == aged(gardened(actions), 100)

  replay(actions).village
}

// What the claims mean by a replay: each action is done once, in order, and then the years pass one
// at a time. The results are optional because a proof reads a call that doesn't return as none.
spec fn gardened(actions: [Action]) -> Village? {
  last = actions.last() else return founded()
  after_action(try gardened(actions[..actions.size - 1]), last)
}

spec fn aged(village: Village?, years: Int) -> Village? {
  if years <= 0 { village } else { a_year_on(try aged(village, years - 1)) }
}

fn founded() -> Village? { untouched_village() }

fn after_action(take village: Village, action: Action) -> Village? {
  action.perform(edit village)
  village
}

fn a_year_on(take village: Village) -> Village? {
  _ = grow_one_year(edit village)
  village
}
