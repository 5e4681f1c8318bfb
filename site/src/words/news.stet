// The notices that tell how the requests have changed.
import ../rules/action { Action }
import ../rules/history { Standing }
import ../rules/ledger { Request }
import ../rules/wishes { Wish }
import ./deeds { describe_action }

pub type News = good(Text) | erasure(Text) | gave_up(Text)

// There's one notice for all the good news, and one for each deed that erased anything.
pub fn news(before: [Request], now: [Request], actions: [Action]) -> List<News> {
  var granted = List<Wish>(), restored = List<Wish>(), erased = Map<Int, List<Wish>>()
  var notices = List<News>()
  for request in now {
    wish = request.wish
    was = before.first_where(other => other.wish == wish)?.standing else Standing.unasked
    if request.standing == was { continue }
    match (was, request.standing) {
      (:erased(_), :granted) => restored.push(wish)
      (_, :granted) => granted.push(wish)
      (_, :erased(deed)) => erased.get_or_insert(deed, []).push(wish)
      (_, :missed) => notices.push(:gave_up("{wish.asker} gave up waiting."))
      (_, :waiting | :unasked) => {}
    }
  }

  good_news = describe_grants(granted) + describe_restorations(restored)
  if not good_news.is_empty() { notices.push(:good(good_news.join(" "))) }
  for deed, action in actions {
    if erased.get(deed) is some(lost) { notices.push(:erasure(describe_erasures(lost, action))) }
  }

  notices
}

fn describe_grants(wishes: [Wish]) -> List<Text> {
  match wishes {
    [] => []
    [wish] => ["{wish.asker} has {wish.need.title}, and always did."]
    else => ["{whose(wishes)} wishes are granted."]
  }
}

fn describe_restorations(wishes: [Wish]) -> List<Text> {
  match wishes {
    [] => []
    [wish] => ["{wish.asker} has {wish.need.title} again."]
    else => ["{whose(wishes)} favors are restored."]
  }
}

fn describe_erasures(wishes: [Wish], action: Action) -> Text {
  favors_were = if wishes.size == 1 { "favor was" } else { "favors were" }
  "{whose(wishes)} {favors_were} erased when you {describe_action(action)}."
}

// Such as "Edith’s, Pip’s and Tom’s".
fn whose(wishes: [Wish]) -> Text {
  var names = ""
  for i, wish in wishes {
    if i > 0 {
      names.add(if i == wishes.size - 1 { " and " } else { ", " })
    }

    names.add("{wish.asker}’s")
  }

  names
}
