// The game in progress. Only the week is stored, and everything else is worked out from it.
import storage
import ../rules/action { Action, Refusal }
import ../rules/history { History }
import ../rules/ledger
import ../rules/replay { past_after, replay }
import ../rules/week { Week, actions_of }
import ../rules/wishes { wishes }

live saved = storage.slot("week", Week())

pub live week = @saved.value
pub live now = @week.now
pub live deeds = @week.deeds
pub live actions = actions_of(@deeds)
pub live past = past_after(@actions)
pub live events = replay(@actions).events
pub live history = History(@deeds)
pub live requests = ledger.requests(@history, @now)

// The time when somebody next asks for something today.
pub live next_caller =
  wishes.map(wish => wish.asked).first_where(time => @now < time < @week.day().dusk())

pub var is_paused = false
pub var is_reading = false

pub fn toggle_pause() { @is_paused = not @is_paused }

pub fn set_reading(is_open: Bool) { @is_reading = is_open }

pub fn act(action: Action) -> Refusal? { @saved.change(it => it.act(action)) }

pub fn rest() {
  until = @next_caller else @week.day().dusk()
  @saved.change(it => it.wait_until(until))
}

pub fn begin_next_day() { @saved.change(it => it.sleep()) }

pub fn relive_day() { @saved.change(it => it.relive_day()) }

pub fn start_over() { @saved.set(Week()) }

// A minute passes in the village for each second here. The wait starts again whenever the time
// changes, so that two open windows don't make the clocks run twice as fast.
task run_clocks {
  run while not @is_paused and not @is_reading and not @week.is_evening()
  restart on @now

  next_minute = @now + 1
  loop {
    await sleep(1s)
    if Window.is_visible() { @saved.change(it => it.wait_until(next_minute)) }
  }
}
