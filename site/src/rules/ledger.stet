// The list that's read out each evening.
import ./clock { Day, Time, day_of }
import ./history { Effect, History }
import ./wishes { Wish, wishes }

pub type Cause = deed(Int, Effect) | already_there | too_late
pub data Entry { wish: Wish, at: Time, cause: Cause }

// What one deed did to all of the wishes.
pub fn entries_for_deed(history: History, deed: Int) -> List<Entry> {
  at = history.deeds[deed].at
  wishes.filter_map(wish => Entry { wish, at, cause: :deed(deed, try history.effect(deed, wish)) })
}

// All that happened to the wishes in a day that has ended, from morning to night.
pub fn ledger(history: History, day: Day) -> List<Entry> {
  var entries = List<Entry>()
  for wish in wishes {
    if history.was_foreseen(wish) {
      entries.push(Entry { wish, at: wish.asked, cause: :already_there })
    } else if history.standing(wish, day.dusk()) == :missed {
      entries.push(Entry { wish, at: wish.due, cause: :too_late })
    }
  }

  for deed in 0..history.deeds.size { entries += entries_for_deed(history, deed) }
  entries.filter(entry => day_of(entry.at) == day).sorted_by(entry => entry.at)
}
