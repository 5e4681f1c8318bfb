// How the page speaks of striking a deed from the journal.
import ../rules/clock { clock_text }
import ../rules/week { Deed, Hindrance }
import ./deeds { describe_action, when }

pub fn strike_question(deed: Deed) -> Text {
  claim result.contains(describe_action(deed.action)) and result.contains(clock_text(deed.at))

  "You {describe_action(deed.action)} {when(deed)}. Strike that out?"
}

pub fn describe_strike(deed: Deed) -> Text {
  "Struck out: you never {describe_action(deed.action)} {when(deed)}."
}

pub fn explain_hindrance(hindrance: Hindrance) -> Text {
  match hindrance {
    :other_village => "Another tab has left that village, so nothing was struck."
    :not_in_journal => "That deed is no longer in the journal, so nothing was struck."
    :earlier_day => "That deed’s day is over, so nothing was struck."
    :too_dark => "Dusk has fallen, so nothing was struck."
    :needed_by(later) => "Nothing was struck. Without that deed, you couldn’t have {describe_action(later.action)} at {clock_text(later.at)}, so strike that out first."
  }
}
