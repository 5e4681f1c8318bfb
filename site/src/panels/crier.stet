// Announces each change in how a request stands, as the present hears of it.
import widgets/toasts
import ../rules/history { History }
import ../rules/ledger { Request, requests }
import ../rules/week { Week }
import ../state/game
import ../state/ripple
import ../words/news { News, news }

pub view Crier() {
  var announced = ripple.requests
  var heard = game.week

  task listen {
    restart on ripple.requests, game.week

    if game.week.has_struck_since(@heard) { @announced = after_strikes(@heard) }

    // In the evening, the ledger has it all. And how things stand on arriving isn't news.
    if not game.week.is_evening() and @heard.village == game.village_number {
      for notice in news(@announced, ripple.requests, game.actions) { announce(notice) }
    }

    @announced = ripple.requests
    @heard = game.week
  }

  <toasts.ToastList/>
}

// What a strike changed isn't news. But a tab that was frozen may hear of new deeds along with it,
// so this leaves those out, and they're still announced.
fn after_strikes(heard: Week) -> List<Request> {
  kept = heard.deeds.filter(deed => game.deeds.has(deed))
  if kept == game.deeds { game.requests } else { requests(History(game.puzzle, kept), game.now) }
}

fn announce(notice: News) {
  match notice {
    :good(words) => toasts.show(words, kind: :success)
    :erasure(words) => toasts.show(words, kind: :error)
    :gave_up(words) => toasts.show(words, kind: :warning)
  }
}
