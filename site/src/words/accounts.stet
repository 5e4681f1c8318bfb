// How the ledger and the board tell what became of a wish, and how the village judges the week.
import ../rules/action { Action }
import ../rules/clock { clock_text }
import ../rules/fate { Change }
import ../rules/founding { VillageNumber }
import ../rules/ledger { Entry }
import ../rules/week { Deed, actions_of }
import ../rules/wishes { Wish }
import ./deeds { describe_action, when }
import ./story { explain_loss }

// Returns none for an erasure, which `describe_erasure` tells, and for a deed that isn't listed.
pub fn describe_entry(entry: Entry, actions: [Action]) -> Text? {
  time = clock_text(entry.at)
  match entry.cause {
    :already_there => "It was there before they asked."
    :too_late => "They waited until {time}."
    :deed(deed, :granted) => "Granted at {time}, when you {describe_action(try actions.get(deed))}."
    :deed(deed, :restored) =>
      "Restored at {time}, when you {describe_action(try actions.get(deed))}."
    :deed(_, :erased) => none
  }
}

// It comes in three parts, so that the deed can stand out.
pub data Erasure { opening: Text, deed: Text, ending: Text }

// Names the deed that erased a favor, and says what the thing lacks once all of `deeds` are done.
// Returns none if the deed isn't among them.
pub fn describe_erasure(number: VillageNumber, wish: Wish, deed: Int, deeds: [Deed]) -> Erasure? {
  culprit = try deeds.get(deed)
  reasons = explain_loss(Change(number, actions_of(deeds), deed), wish)
  Erasure {
    opening: "Erased {when(culprit)}, when you ",
    deed: describe_action(culprit.action),
    ending: ". {reasons.join(" ")}",
  }
}

pub fn verdict(disappointed: Int, erasures: Int) -> Text {
  favors = erasures.with_noun("favor", "favors")
  "{reputation(disappointed, erasures)} You erased {favors} along the way."
}

table reputation(disappointed: Int, erasures: Int) -> Str {
  0      | 0 => "The week is over, and everyone agrees that the village has simply always been perfect."
  0      | _ => "The week is over, and every wish stands. A few people have the oddest dreams."
  1..=4  | _ => "The week is over. Under the trees, they drink to whoever planted all this."
  5..=10 | _ => "The week is over. They say that the old gardener meant well."
  _      | _ => "The week is over. They say that the old gardener was no help to anyone."
}
