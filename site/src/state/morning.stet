// The four ways to come to a new morning.
import widgets/toasts
import ../rules/founding { VillageNumber }
import ./dialogs
import ./game
import ./hand

pub fn begin_next_day() {
  game.begin_next_day()
  hand.take_stock()
}

pub action relive_day() {
  skip if running

  evening = copy game.week
  if await dialogs.ask(
    "Go back to this morning?",
    detail: "Today’s deeds will never have been done.",
    accept: "Go back",
  ) {
    if game.relive_day(evening) {
      hand.take_stock()
    } else {
      toasts.show("The week has moved on in another tab, so nothing was undone.", kind: :warning)
    }
  }
}

pub action start_over() {
  skip if running

  if await dialogs.ask(
    "Start the week over?",
    detail: "All of your deeds will be lost.",
    accept: "Back to Monday",
    is_destructive: true,
  ) {
    game.start_over()
    hand.take_stock()
  }
}

pub action go_to(village: VillageNumber) {
  skip if running

  dialogs.set_signpost_open(false)
  if await dialogs.ask(
    "Begin a new week in village {village}?",
    detail: "All of your deeds will be lost.",
    accept: "Go to village {village}",
    is_destructive: true,
  ) {
    game.go_to(village)
    hand.take_stock()
  }
}
