import random
import ./action { Action }
import ./clock { Day, day_of }
import ./fixtures { deeds_on, follow_way, rest_until }
import ./founding { VillageNumber }
import ./history { History }
import ./ledger { ledger }
import ./puzzle { Puzzle }
import ./replay { past_after }
import ./spot { at }
import ./week { Deed, Week, actions_of }

const acorn = Action.plant(:oak, at("B9"))

fn monday_with(actions: [Action]) -> Week {
  var week = Week(1)
  for action in actions { expect week.act(1, action) is none }
  week
}

test "a strike takes out one deed, and not another that's just like it" {
  var week = monday_with([acorn, :fell(at("B9")), acorn])
  deeds = copy week.deeds
  expect week.strike(1, deeds[2]) is none
  expect week.deeds == deeds[..2] and week.now == Day.monday.at(11)
  expect week.strike(1, deeds[2]) == :not_in_journal
}

test "a deed that a later one needs can only be struck after it" {
  (first, second): (Action, Action) = each(
    (acorn, :prune(at("B9"))),
    (acorn, :fell(at("B9"))),
    (:fell(at("F1")), :plant(:oak, at("F1"))),
    (:dig(at("E8")), :fill(at("E8"))),
    (:fill(at("H4")), :dig(at("H4"))),
    (:move_stone(at("H9"), at("E2")), :move_stone(at("E2"), at("C1"))),
    (:move_stone(at("H9"), at("E2")), :plant(:oak, at("H9"))),
  )

  var week = monday_with([first, :plant(:oak, at("A4")), second])
  deeds = copy week.deeds
  expect week.strike(1, deeds[0]) == :needed_by(deeds[2]) and week.deeds == deeds
  expect week.strike(1, deeds[2]) is none and week.strike(1, deeds[0]) is none
  expect week.deeds == [deeds[1]]
}

test "a deed can be struck in its own village, until the last minute of its own day" {
  var week = monday_with([acorn])
  deed = copy week.deeds[0]
  expect week.strike(2, deed) == :other_village
  week.wait_until(Day.monday.dusk() - 1)
  expect week.hindrance(1, deed) is none
  week.wait_until(Day.monday.dusk())
  expect week.strike(1, deed) == :too_dark
  week.sleep()
  expect week.strike(1, deed) == :earlier_day and week.deeds == [deed]
}

// A slow, plain model: the week is played again from Monday, with a rest in place of one deed.
// Returns none if another deed is then refused.
fn rested_through(played: Week, skipped: Deed) -> Week? {
  var week = Week(played.village)
  for deed in played.deeds {
    rest_until(edit week, deed.at)
    if deed.at != skipped.at and week.act(week.village, deed.action) is not none { return none }
  }

  rest_until(edit week, played.now)
  week
}

// Follows the old gardener's way until some afternoon. Then it meddles where that has just worked,
// so that deeds often need each other.
fn meddled_week(edit dice: random.Rng, puzzle: Puzzle) -> Week {
  var week = follow_way(puzzle, Day.all[dice.below(5)].at(12) + dice.below(120))
  for _ in 0..4 {
    spot = week.deeds[max(0, week.deeds.size - 1 - dice.below(3))].action.spot()
    choices = deeds_on(spot, past_after(week.village, actions_of(week.deeds)))
    if not choices.is_empty() {
      _ = week.act(week.village, choices[dice.below(choices.size)])
    }
  }

  week
}

test "in every village, a strike leaves what a rest would have, and earlier ledgers as they were" {
  set_time_limit(120s)
  village: VillageNumber = each(1..=100)
  puzzle = Puzzle(village)
  var dice = random.new(village)
  played = meddled_week(edit dice, puzzle)
  before = History(puzzle, played.deeds)
  var strikes = 0
  for deed in played.deeds {
    expected = if day_of(deed.at) == played.day() { rested_through(played, deed) } else { none }
    var week = copy played
    expect (week.strike(village, deed) is none) == (expected is not none)
    expect week == (expected else played)
    if expected is none { continue }
    strikes += 1
    after = History(puzzle, week.deeds)
    for day in Day.all.filter(day => day.dusk() < week.now) {
      expect ledger(after, day) == ledger(before, day)
    }
  }

  expect strikes > 0
}
