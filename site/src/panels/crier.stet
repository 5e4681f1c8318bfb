// Announces each change in how a request stands, as the present hears of it.
import widgets/toasts
import ../rules/history { Standing }
import ../rules/wishes { Wish }
import ../state/game
import ../state/ripple
import ../words/deeds { describe_action }

pub view Crier() {
  var announced = ripple.requests

  task listen {
    restart on ripple.requests

    // In the evening, the ledger has it all.
    if not game.week.is_evening() {
      for request in ripple.requests {
        earlier = @announced.first_where(other => other.wish == request.wish)
        announce(request.wish, earlier?.standing else :unasked, request.standing)
      }
    }

    @announced = ripple.requests
  }

  <toasts.ToastList/>
}

fn announce(wish: Wish, before: Standing, now: Standing) {
  if now == before { return }
  (name, thing) = (wish.asker, wish.need.title)
  match (before, now) {
    (:erased(_), :granted) => toasts.show("{name} has {thing} again.", kind: :success)
    (_, :granted) => toasts.show("{name} has {thing}, and always did.", kind: :success)
    (_, :erased(deed)) => {
      action = game.actions.get(deed) else return
      toasts.show("{name}’s favor was erased when you {describe_action(action)}.", kind: :error)
    }
    (_, :missed) => toasts.show("{name} gave up waiting.", kind: :warning)
    (_, :waiting | :unasked) => {}
  }
}
