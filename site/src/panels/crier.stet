// Announces each change in how a request stands, as the present hears of it.
import widgets/toasts
import ../state/game
import ../state/ripple
import ../words/news { News, news }

pub view Crier() {
  var announced = ripple.requests
  var village = game.village_number

  task listen {
    restart on ripple.requests, game.village_number

    // In the evening, the ledger has it all. And how things stand on arriving isn't news.
    if not game.week.is_evening() and @village == game.village_number {
      for notice in news(@announced, ripple.requests, game.actions) { announce(notice) }
    }

    @announced = ripple.requests
    @village = game.village_number
  }

  <toasts.ToastList/>
}

fn announce(notice: News) {
  match notice {
    :good(words) => toasts.show(words, kind: :success)
    :erasure(words) => toasts.show(words, kind: :error)
    :gave_up(words) => toasts.show(words, kind: :warning)
  }
}
