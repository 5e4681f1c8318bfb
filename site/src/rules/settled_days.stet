// The proof that a strike changes no earlier day's ledger. The presents before the struck deed
// stand, so all that had happened to a wish by then stands, and an earlier ledger lists nothing
// else.
import ./clock { Day, Time }
import ./history { Effect, History, present_with }
import ./ledger { Entry, ledger }
import ./wishes { Wish }

// Whether `after` is `before` with the deed at one place struck out. It isn't proved that
// growth never panics, so this also says that the presents until then could be worked out.
spec fn is_strike(before: History, after: History, place: Int) -> Bool {
  0 <= place < before.deeds.size
    and after.puzzle == before.puzzle
    and after.deeds == before.deeds[..place] + before.deeds[place + 1..]
    and every count in 0..=place {
      present_with(before.puzzle.village, before.deeds, count) returns _
    }
}

// The presents until the struck deed come from the same deeds, so the same things are in them.
proof fn earlier_presents_stand(
  before: History,
  after: History,
  place: Int,
  wish: Wish,
  count: Int,
) {
  require is_strike(before, after, place) and 0 <= count <= place
  claim before.existed(wish, count) == after.existed(wish, count)
}

// A strike changes nothing that had happened to a wish before the struck deed began.
pub proof fn earlier_times_stand(
  before: History,
  after: History,
  place: Int,
  wish: Wish,
  time: Time,
) {
  require is_strike(before, after, place) and time < before.deeds[place].at
  claim if wish.asked <= time {
    before.existed_when_asked(wish) == after.existed_when_asked(wish)
  }

  claim if wish.asked <= wish.due <= time {
    before.came_in_time(wish, before.deeds.size) == after.came_in_time(wish, after.deeds.size)
  }

  prove every count in 0..=place { before.existed(wish, count) == after.existed(wish, count) }

  prove every i, deed in before.deeds {
    if i >= place { deed.at > time }
  }
}

// Nor does it change what an earlier deed granted, erased or restored.
pub proof fn earlier_effects_stand(
  before: History,
  after: History,
  place: Int,
  wish: Wish,
  deed: Int,
  effect: Effect,
) {
  require is_strike(before, after, place) and 0 <= deed < place
  claim before.had_effect(deed, wish, effect) == after.had_effect(deed, wish, effect)

  prove every count in 0..=place { before.existed(wish, count) == after.existed(wish, count) } by {
    earlier_presents_stand(before, after, place, wish, count)
  }
}

// A day's ledger is settled at its dusk, so striking a later day's deed never changes it.
pub proof fn ledger_is_settled(
  before: History,
  after: History,
  place: Int,
  day: Day,
  entry: Entry,
) {
  require is_strike(before, after, place) and before.deeds[place].at > day.dusk()
  claim ledger(before, day).has(entry) == ledger(after, day).has(entry)

  earlier_times_stand(before, after, place, entry.wish, day.dusk())
  if entry.cause is :deed(deed, effect) and 0 <= deed < place {
    earlier_effects_stand(before, after, place, entry.wish, deed, effect)
  }

  prove every i, deed in after.deeds {
    if i >= place { deed.at > day.dusk() }
  }

  prove entry.is_true_on(day, before) == entry.is_true_on(day, after)
}
