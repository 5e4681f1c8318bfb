// The lists that the page shows: the one that's read out each evening, and the requests so far.
import ./clock { Day, Time, day_of }
import ./history { Effect, History, Standing }
import ./wishes { Wish }

pub type Cause = deed(Int, Effect) | already_there | too_late
pub data Entry { wish: Wish, at: Time, cause: Cause }

pub fn Entry.is_good_news(self) -> Bool {
  claim result == (@cause is not :too_late | :deed(_, :erased))

  @cause is :already_there | :deed(_, :granted | :restored)
}

// Whether this really happened to one of the village's wishes, and at this time.
spec fn Entry.is_true(self, history: History) -> Bool {
  history.puzzle.wishes.has(@wish) and match @cause {
    :already_there => @at == @wish.asked and history.existed_when_asked(@wish)
    :too_late => @at == @wish.due and not history.came_in_time(@wish, history.deeds.size)
    :deed(deed, effect) => 0 <= deed < history.deeds.size
      and @at == history.deeds[deed].at
      and history.had_effect(deed, @wish, effect)
  }
}

pub spec fn Entry.is_true_on(self, day: Day, history: History) -> Bool {
  @is_true(history) and day_of(@at) == day
}

spec fn Entry.deed(self) -> Int? {
  if @cause is :deed(deed, _) { deed } else { none }
}

spec fn has_no_repeats(entries: [Entry]) -> Bool { entries.all_distinct(entry => entry) }

// What one deed did to all of the wishes.
pub fn entries_for_deed(history: History, deed: Int) -> List<Entry> {
  require 0 <= deed < history.deeds.size
  claim has_no_repeats(result)
  claim every entry in result { entry.is_true(history) and entry.deed() == deed }
  claim every entry: Entry {
    if entry.is_true(history) and entry.deed() == deed { result.has(entry) }
  }

  wishes = history.puzzle.wishes
  var entries = List<Entry>()
  for done, wish in wishes {
    invariant every entry in entries {
      entry.is_true(history) and entry.deed() == deed and wishes[..done].has(entry.wish)
    }

    invariant every entry: Entry {
      if entry.is_true(history) and entry.deed() == deed and wishes[..done].has(entry.wish) {
        entries.has(entry)
      }
    }

    effect = history.effect(deed, wish) else continue
    entries.push(Entry { wish, at: history.deeds[deed].at, cause: :deed(deed, effect) })
  }

  entries
}

// All that happened to the wishes in a day that has ended, from morning to night.
pub fn ledger(history: History, day: Day) -> List<Entry> {
  claim every entry in result { entry.is_true_on(day, history) }
  claim every entry: Entry {
    if entry.is_true_on(day, history) { result.has(entry) }
  }

  claim every i in 1..result.size { result[i - 1].at <= result[i].at }
  claim has_no_repeats(result)

  wishes = history.puzzle.wishes
  var entries = List<Entry>()
  for done, wish in wishes {
    invariant every entry in entries {
      entry.is_true(history) and entry.deed() is none and wishes[..done].has(entry.wish)
    }

    invariant every entry: Entry {
      if entry.is_true_on(day, history)
          and entry.deed() is none
          and wishes[..done].has(entry.wish) {
        entries.has(entry)
      }
    }

    if history.was_foreseen(wish) {
      entries.push(Entry { wish, at: wish.asked, cause: :already_there })
    } else if history.standing(wish, day.dusk()) == :missed {
      entries.push(Entry { wish, at: wish.due, cause: :too_late })
    }
  }

  for deed in 0..history.deeds.size {
    invariant has_no_repeats(entries)
    invariant every entry in entries { entry.is_true(history) and (entry.deed() else -1) < deed }
    invariant every entry: Entry {
      if entry.is_true_on(day, history) and (entry.deed() else -1) < deed { entries.has(entry) }
    }

    entries += entries_for_deed(history, deed)
  }

  entries.filter(entry => day_of(entry.at) == day).sorted_by(entry => entry.at)
}

pub data Request { wish: Wish, standing: Standing }

// Everything that has been asked for so far, and how it stands.
pub fn requests(history: History, now: Time) -> List<Request> {
  claim result.map(request => request.wish)
    == history.puzzle.wishes.filter(wish => wish.asked <= now)
  claim every request in result { request.standing == history.standing(request.wish, now) }

  // Nobody is shown as content while the thing is missing from the village that's drawn.
  claim every request in result {
    if request.standing == :granted { request.wish.is_met_in(history.present()) }
  }

  asked = history.puzzle.wishes.filter(wish => wish.asked <= now)
  asked.map(wish => Request { wish, standing: history.standing(wish, now) })
}

// Whether the gardener could still do something about it.
pub fn Request.is_open(self) -> Bool {
  claim result == (@standing is not :unasked | :missed | :granted)

  @standing is :waiting | :erased(_)
}

pub fn favors_standing(asked: [Request]) -> Int {
  claim result == asked.filter(request => request.standing is :granted).size

  asked.count(request => request.standing == :granted)
}

// How many times a favor was erased, even if it was later restored.
pub fn erasure_count(history: History) -> Int {
  var count = 0
  for deed in 0..history.deeds.size {
    count += history.puzzle.wishes.count(wish => history.effect(deed, wish) == :erased)
  }

  count
}
