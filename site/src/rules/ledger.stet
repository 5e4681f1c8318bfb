// The lists that the page shows: the one that's read out each evening, and the requests so far.
import ./clock { Day, Time, day_of }
import ./history { Effect, History, Standing }
import ./wishes { Wish, wishes }

pub type Cause = deed(Int, Effect) | already_there | too_late
pub data Entry { wish: Wish, at: Time, cause: Cause }

pub fn Entry.is_good_news(self) -> Bool {
  @cause is :already_there | :deed(_, :granted | :restored)
}

// What one deed did to all of the wishes.
pub fn entries_for_deed(history: History, deed: Int) -> List<Entry> {
  at = history.deeds[deed].at
  wishes.filter_map(wish => Entry { wish, at, cause: :deed(deed, try history.effect(deed, wish)) })
}

// All that happened to the wishes in a day that has ended, from morning to night.
pub fn ledger(history: History, day: Day) -> List<Entry> {
  var entries = List<Entry>()
  for wish in wishes {
    if history.was_foreseen(wish) {
      entries.push(Entry { wish, at: wish.asked, cause: :already_there })
    } else if history.standing(wish, day.dusk()) == :missed {
      entries.push(Entry { wish, at: wish.due, cause: :too_late })
    }
  }

  for deed in 0..history.deeds.size { entries += entries_for_deed(history, deed) }
  entries.filter(entry => day_of(entry.at) == day).sorted_by(entry => entry.at)
}

pub data Request { wish: Wish, standing: Standing }

// Everything that has been asked for so far, and how it stands.
pub fn requests(history: History, now: Time) -> List<Request> {
  asked = wishes.filter(wish => wish.asked <= now)
  asked.map(wish => Request { wish, standing: history.standing(wish, now) })
}

// Whether the gardener could still do something about it.
pub fn Request.is_open(self) -> Bool { @standing is :waiting | :erased(_) }

pub fn favors_standing(asked: [Request]) -> Int {
  asked.count(request => request.standing == :granted)
}

// How many times a favor was erased, even if it was later restored.
pub fn erasure_count(history: History) -> Int {
  var count = 0
  for deed in 0..history.deeds.size {
    count += wishes.count(wish => history.effect(deed, wish) == :erased)
  }

  count
}
