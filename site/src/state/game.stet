// The game in progress. Only the week is stored, and everything else is worked out from it.
import storage
import widgets/toasts
import ../rules/action { Action, Refusal }
import ../rules/founding { VillageNumber }
import ../rules/history { History }
import ../rules/ledger
import ../rules/puzzle { Puzzle }
import ../rules/replay { past_after, replay }
import ../rules/week { Deed, Hindrance, Week, actions_of }
import ./dialogs

fn week_if_none_is_saved() -> Week { Week(1) }

live saved = storage.slot("week", week_if_none_is_saved())

pub live week = @saved.value
pub live village_number = @week.village
pub live puzzle = Puzzle(@village_number)
pub live now = @week.now
pub live deeds = @week.deeds
pub live actions = actions_of(@deeds)
pub live past = past_after(@village_number, @actions)
pub live events = replay(@village_number, @actions).events
pub live history = History(@puzzle, @deeds)
pub live requests = ledger.requests(@history, @now)

// The time when somebody next asks for something today.
pub live next_caller =
  @puzzle.wishes.map(wish => wish.asked).first_where(time => @now < time < @week.day().dusk())

pub var is_paused = false

pub fn toggle_pause() { @is_paused = not @is_paused }

fn report_lost_week() {
  toasts.show(
    "Your saved week couldn’t be read, so this is a new one.",
    kind: :warning,
    duration: 0s,
  )
}

task watch_the_save {
  run while @saved.is_unreadable

  report_lost_week()
}

// A tab that was frozen may not have heard that the save is unreadable, and is about to replace it.
fn change_week<R: Owned>(change: pure fn(edit Week) -> R) -> R {
  was_reported = copy @saved.is_unreadable
  @saved.read_again()
  if @saved.is_unreadable and not was_reported { report_lost_week() }
  @saved.change(change)
}

// The deed is aimed in the village that this tab shows, which another tab may have left.
pub fn act(action: Action) -> Refusal? {
  shown = copy @village_number
  change_week(it => it.act(shown, action))
}

pub fn strike(chosen_in: VillageNumber, deed: Deed) -> Hindrance? {
  change_week(it => it.strike(chosen_in, deed))
}

// Another tab may have changed the week since it was `seen`, and a choice that suited one week
// could cost a whole day of another. Returns whether the change was made.
fn change_if_still(seen: Week, change: pure fn(edit Week)) -> ignorable Bool {
  change_week(it => {
    if it != seen { return false }
    change(edit it)
    true
  })
}

pub fn rest() {
  until = @next_caller else @week.day().dusk()
  change_if_still(@week, it => it.wait_until(until))
}

pub fn begin_next_day() { change_if_still(@week, it => it.sleep()) }

// Returns false if the week has moved on from that evening.
pub fn relive_day(evening: Week) -> Bool { change_if_still(evening, it => it.relive_day()) }

pub fn start_over() { change_week(it => it = Week(it.village)) }

pub fn go_to(village: VillageNumber) { change_week(it => it = Week(village)) }

// A minute passes in the village for each second here. The wait starts again whenever the time
// changes, so that two open windows don't make the clocks run twice as fast.
task run_clocks {
  run while not @is_paused and not dialogs.is_almanac_open and not @week.is_evening()
  restart on @now

  loop {
    await sleep(1s)
    if Window.is_visible() { change_if_still(@week, it => it.wait_until(it.now + 1)) }
  }
}
