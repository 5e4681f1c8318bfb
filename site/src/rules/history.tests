import ./action { Action }
import ./clock { Day }
import ./fixtures { wish_of }
import ./ledger { Cause, ledger }
import ./spot { at }

const acorn = Action.plant(:oak, at("A4"))
const other_acorn = Action.plant(:oak, at("B2"))
const axe = Action.fell(at("A4"))
const poplar = Action.plant(:poplar, at("E7"))

fn monday(hours: [(Int, Action)]) -> History {
  History(Puzzle(1), hours.map(((o_clock, action)) => Deed { action, at: Day.monday.at(o_clock) }))
}

fn at_dusk(asker: Str, history: History) -> Standing {
  history.standing(wish_of(asker), Day.monday.dusk())
}

fn read_out(history: History, day: Day) -> List<(Text, Cause)> {
  ledger(history, day).map(entry => (entry.wish.asker, entry.cause))
}

test "a wish waits from the minute that it's asked until the minute that it's due" {
  tom = wish_of("Tom")
  times: List<Time> = [tom.asked - 1, tom.asked, tom.due - 1, tom.due]
  expect times.map(now => monday([]).standing(tom, now)) == [:unasked, :waiting, :waiting, :missed]
}

test "a deed counts if it's begun before the deadline" {
  lucien = wish_of("Lucien")
  action = Action.plant(:willow, at("D3"))
  dusk = Day.wednesday.dusk()
  expect History(Puzzle(1), [Deed { action, at: lucien.due - 1 }]).standing(lucien, dusk)
    == :granted
  expect History(Puzzle(1), [Deed { action, at: lucien.due }]).standing(lucien, dusk) == :missed
  expect History(Puzzle(1), [Deed { action, at: lucien.due }]).effect(0, lucien) is none
}

test "a deed in the very minute of the asking comes after it" {
  tom = wish_of("Tom")
  planted_then = monday([(12, poplar)])
  expect not planted_then.was_foreseen(tom) and planted_then.effect(0, tom) == :granted
  felled_then = monday([(8, poplar), (12, :fell(at("E7")))])
  expect felled_then.was_foreseen(tom) and at_dusk("Tom", felled_then) == :erased(1)
}

test "the blame stays with the deed that did it, whatever comes after" {
  expect at_dusk("Edith", monday([(8, acorn), (9, axe), (10, poplar)])) == :erased(1)
}

test "a favor that's erased twice names the second deed" {
  expect at_dusk("Edith", monday([(8, acorn), (9, axe), (10, acorn), (11, axe)])) == :erased(3)
}

test "felling one of two shade trees erases nothing" {
  expect at_dusk("Edith", monday([(8, acorn), (9, other_acorn), (10, axe)])) == :granted
}

test "a thing that came and went before anyone asked was never a favor" {
  expect at_dusk("Tom", monday([(8, poplar), (9, :fell(at("E7")))])) == :missed
}

test "an evening lists its own day, in order" {
  history = monday([(8, acorn), (9, poplar), (10, axe), (13, acorn)])
  expect read_out(history, :monday) == [
    ("Edith", :deed(0, :granted)),
    ("Edith", :deed(2, :erased)),
    ("Tom", :already_there),
    ("Edith", :deed(3, :restored)),
    ("Pip", :too_late),
  ]
  expect read_out(history, :tuesday)
    == [("Amara", :too_late), ("Noor", :too_late), ("Mr. Finch", :too_late)]
}
