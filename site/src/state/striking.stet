// Takes one of today's deeds out of the journal, after asking.
import widgets/toasts
import ../rules/week { Deed, Hindrance }
import ../words/strikes { describe_strike, explain_hindrance, strike_question }
import ./dialogs
import ./game
import ./hand

// The week may change behind the question, so this keeps the deed itself and its village.
pub action strike(deed: Deed) {
  skip if running

  village = copy game.village_number
  if game.week.hindrance(village, deed) is some(hindrance) {
    refuse(hindrance)
  } else if await dialogs.ask(
    strike_question(deed),
    detail: "It will never have been done, but the hour that it took isn’t given back.",
    accept: "Strike it out",
    is_destructive: true,
  ) {
    if game.strike(village, deed) is some(hindrance) {
      refuse(hindrance)
    } else {
      hand.take_stock()
      toasts.show(describe_strike(deed))
    }
  }
}

fn refuse(hindrance: Hindrance) {
  toasts.show(explain_hindrance(hindrance), kind: :warning, duration: 10s)
}
