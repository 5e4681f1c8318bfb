// Works out the past and the present from the ordered list of actions, and from nothing else.
import ./action { Action }
import ./founding { untouched_village }
import ./growth { Event, century, grow_one_year }
import ./village { Village }

pub fn past_after(actions: [Action]) -> Village {
  var village = untouched_village()
  for action in actions { action.perform(edit village) }
  village
}

// A village some years on, with all that happened on the way there.
pub data Outcome { village: Village, events: List<Event> }

pub fn replay(actions: [Action], years: Int = century) -> Outcome {
  var village = past_after(actions), events = List<Event>()
  for _ in 0..years { events += grow_one_year(edit village) }
  Outcome { village, events }
}

pub fn present_after(actions: [Action]) -> Village { replay(actions).village }
