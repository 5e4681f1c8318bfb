import test_tabs { BrowserTab, css, wait }
import ../player { go_to, open_paused, perform, read, rest_until_evening }
import ../rules/action { Action }
import ../rules/clock { Day }
import ../rules/spot { at }

with test_tabs

const offer = "Read the old gardener’s way"

// Reads a line as a player would, so that it's the page's own words that are shown to win.
fn understand(line: Str) -> Action {
  match line.cut(',').0.words().list() {
    ["I", "planted", "an", "acorn", "at", plot] => :plant(:oak, at(plot))
    ["I", "planted", "a", "poplar", "at", plot] => :plant(:poplar, at(plot))
    ["I", "planted", "a", "willow", "at", plot] => :plant(:willow, at(plot))
    ["I", "planted", "an", "apple", "pip", "at", plot] => :plant(:apple, at(plot))
    ["I", "pruned", "the", "tree", "at", plot] => :prune(at(plot))
    ["I", "dug", "a", "ditch", "at", plot] => :dig(at(plot))
    ["I", "moved", "a", "stone", "from", from, "to", to] => :move_stone(at(from), at(to))
    else => panic("a player wouldn't understand this")
  }
}

// Does nothing but wait and sleep until the clock shows this day and time.
fn idle_until(tab: BrowserTab, time: Str) {
  wait(1s)
  while read(tab, "#past .clock p") != [time] {
    if tab.is_visible("Wait for a caller") {
      tab.click("Wait for a caller")
    } else {
      tab.click("Rest until evening")
      tab.click("Begin {time.cut(' ').0}")
    }
  }
}

test "the way is offered only on Friday evening, and wins the village when played as listed" {
  set_time_limit(240s)
  village = each(1, 2, 37, 100)
  tab = open_paused()
  tab.set_reduced_motion(true)
  go_to(tab, village)
  var askers = List<Text>()
  for day in Day.all {
    expect not tab.is_visible(offer)
    rest_until_evening(tab)
    expect tab.is_visible(offer) == (day == :friday) and tab.count(css("#way")) == 0
    askers += read(tab, "#missed b").map(wish => "{wish.cut(':').0}.")
    if day.next() is some(tomorrow) { tab.click("Begin {tomorrow.title}") }
  }

  (save, ledger) = (tab.stored(:local, "week"), tab.screen())
  tab.click(offer)
  (times, lines) = (read(tab, "#way small"), read(tab, "#way span"))
  tab.click("Back to the ledger")
  expect tab.stored(:local, "week") == save and tab.screen() == ledger

  var named = List<Text>()
  for line in lines { named.push_unique(line.cut_text(", for ").1 else "nobody") }
  expect named.sorted() == askers.sorted()

  for button in ["Play again", "Back to Monday"] { tab.click(button) }
  for i, line in lines {
    idle_until(tab, times[i])
    perform(tab, understand(line))
  }

  rest_until_evening(tab)
  expect read(tab, "#village, #tally") == ["Village {village}", "Favors standing tonight: 15 of 15"]
  expect tab.has_text(css("#verdict"), "You erased 0 favors")
}
