import test_tabs { BrowserTab, css, wait }
import ../player {
  garden, garden_and_watch, go_to, let_notices_fade, open_paused, open_touch_screen,
  open_with_brook_dammed, read, rest_until_evening, shows, store_week, stored_week, stored_week_at,
  strike_button, strike_line,
}
import ../rules/clock { Day, Time }
import ../rules/fixtures { idle_week, week_with_acorn }
import ../rules/spot { at }
import ../rules/week { Week }

with test_tabs

fn has_one_notice(tab: BrowserTab, words: Str) -> Bool {
  tab.count(css(".toast")) == 1 and tab.is_visible(words)
}

const acorn_question = "You planted an acorn at A4 on Monday at 08:00. Strike that out?"
const acorn_notice = "Struck out: you never planted an acorn at A4 on Monday at 08:00."

test "a deed is struck after a yes, and its hour stays spent" {
  tab = open_paused()
  garden(tab, "Acorn", ["A4"])
  let_notices_fade()
  tab.hover("Strike out")
  (save, screen) = (tab.stored(:local, "week"), tab.screen())
  tab.click("Strike out")
  expect tab.is_visible(acorn_question)
  tab.click("Cancel")
  expect tab.stored(:local, "week") == save and tab.screen() == screen
  expect read(tab, ".favors li") == ["Edith ♥"] and shows(tab, "present", "A4", "species-oak")

  strike_line(tab, 1)
  expect has_one_notice(tab, acorn_notice)
  for _ in 0..2 {
    expect read(tab, "#past .clock b") == ["09:00"] and read(tab, "#journal b") == []
    expect not shows(tab, "past", "A4", "species-oak")
    expect not shows(tab, "present", "A4", "species-oak")
    expect read(tab, ".is-waiting h3") == ["Edith: shade at B3", "Pip: a tree to climb at B7–C9"]
    expect read(tab, "#score") == ["♥ 0 of 15 wishes"]
    tab.reload()
  }
}

test "the deeds that remain keep their order and their times" {
  tab = open_paused()
  garden(tab, "Acorn", ["A4", "B9"])
  garden_and_watch(tab, "Prune", ["B9"])
  strike_line(tab, 3)
  expect read(tab, "#past .clock b") == ["11:00"]
  expect read(tab, "#journal small") == ["Mon 10:00", "Mon 09:00"]
  expect read(tab, "#journal b") == ["You pruned the tree at B9.", "You planted an acorn at B9."]
  expect read(tab, "#journal .effect") == ["Pip’s wish granted"]
  expect read(tab, ".is-waiting h3, .favors li") == ["Edith: shade at B3", "Pip ♥"]
  strike_line(tab, 1)
  expect tab.attribute(css("#plot-B9"), "aria-label") == "B9, oak"
  expect read(tab, ".is-waiting h3") == ["Edith: shade at B3", "Pip: a tree to climb at B7–C9"]
}

test "striking a slip leaves no trace of it on the board or in the ledger" {
  set_time_limit(120s)
  tab = open_with_brook_dammed()
  expect [1, 2, 3, 4, 5].map(line => tab.count(css(strike_button(line)))) == [1, 1, 1, 1, 0]
  strike_line(tab, 2)
  expect has_one_notice(
    tab,
    "Struck out: you never moved a stone from H9 to E2 on Tuesday at 12:00.",
  )
  expect shows(tab, "past", "H9", "stone") and not shows(tab, "past", "E2", "stone")
  expect read(tab, ".favors .is-granted") == ["Tom ♥", "Noor ♥", "Mr. Finch ♥"]
  rest_until_evening(tab)
  expect read(tab, "#granted b").map(wish => Text(wish.cut(':').0)) == ["Noor", "Mr. Finch"]
  expect read(tab, "#granted p") == [
    "Granted at 11:00, when you dug a ditch at D8.",
    "Granted at 13:00, when you moved a stone from D7 to C1.",
  ]
  expect read(tab, "#erased p") == ["None today."] and tab.count(css("#journal button")) == 0
}

test "striking a mend puts the blame back on the slip" {
  set_time_limit(120s)
  tab = open_with_brook_dammed()
  garden_and_watch(tab, "Stone", ["E2", "H9"])
  expect tab.is_visible("Tom’s and Noor’s favors are restored.")
  let_notices_fade()
  strike_line(tab, 1)
  expect has_one_notice(
    tab,
    "Struck out: you never moved a stone from E2 to H9 on Tuesday at 14:00.",
  )
  blame = "Erased on Tuesday at 12:00, when you moved a stone from H9 to E2."
  expect read(tab, "#board .blame")
    == ["F7", "D8"].map(plot => "{blame} The water no longer reaches {plot}.")
}

test "someone whose answer is struck after their deadline has given up" {
  tab = open_paused()
  store_week(tab, idle_week(Day.tuesday.at(8)))
  garden(tab, "Apple", ["C5"])
  garden_and_watch(tab, "Prune", ["C5"])
  store_week(tab, stored_week_at(tab, Day.tuesday.at(17)))
  let_notices_fade()
  expect read(tab, "#past .clock b") == ["17:00"] and read(tab, ".favors li").has("Amara ♥")
  strike_line(tab, 1)
  expect has_one_notice(tab, "Struck out: you never pruned the tree at C5 on Tuesday at 09:00.")
  expect read(tab, ".favors li").has("Amara gave up")
  rest_until_evening(tab)
  expect read(tab, "#missed b")[0].starts_with("Amara:")
  expect read(tab, "#missed p")[0] == "They waited until 16:00."
}

test "a deed that a later one needs stays, and the message names the later one" {
  tab = open_paused()
  garden(tab, "Acorn", ["B9", "A4"])
  garden(tab, "Prune", ["B9"])
  let_notices_fade()
  week = stored_week(tab)
  tab.click(css(strike_button(3)))
  expect stored_week(tab) == week and tab.count(css("dialog")) == 0
  expect has_one_notice(
    tab,
    "Nothing was struck. Without that deed, you couldn’t have pruned the tree at B9 at 10:00, so strike that out first.",
  )
  for line in [1, 2] { strike_line(tab, line) }
  expect read(tab, "#journal b") == ["You planted an acorn at A4."]
}

test "a strike brings the later view to 2027 and puts a stone back, but a no does neither" {
  tab = open_paused()
  garden_and_watch(tab, "Acorn", ["A4"])
  garden(tab, "Stone", ["H9"])
  tab.type("Year to look at", "1960")
  tab.click("Strike out")
  tab.press("escape")
  expect read(tab, "#present h2") == ["1960"] and tab.count(css(".lifted")) == 1
  strike_line(tab, 1)
  expect read(tab, "#present h2") == ["2027"] and tab.count(css(".lifted, .stale")) == 0
}

test "a strike ends a ripple, and its notice is the only one" {
  tab = open_paused()
  garden(tab, "Apple", ["C1"])
  garden(tab, "Acorn", ["A4"])
  expect tab.count(css(".stale")) == 1
  line = each(1, 2)
  strike_line(tab, line)
  for _ in 0..2 {
    expect read(tab, "#present h2") == ["2027"] and tab.count(css(".stale")) == 0
    expect tab.count(css(".toast")) == 1 and tab.has_text(css(".toast"), "Struck out")
    expect read(tab, ".favors li").has("Edith ♥") == (line == 2)
    wait(4s)
  }
}

fn ask_with_clocks_running(now: Time) -> BrowserTab {
  tab = open_paused()
  store_week(tab, week_with_acorn("A4", now))
  let_notices_fade()
  for button in ["Resume", "Strike out"] { tab.click(button) }
  wait(5.5s)
  tab
}

test "the clocks run on behind the question, and a yes still strikes" {
  tab = ask_with_clocks_running(Day.monday.at(15))
  tab.click("Strike it out")
  expect read(tab, "#past .clock b") == ["15:05"] and read(tab, "#journal b") == []
  expect has_one_notice(tab, acorn_notice)
}

test "a yes after dusk strikes nothing, and the ledger waits for it" {
  tab = ask_with_clocks_running(Day.monday.at(19) + 58)
  expect read(tab, "#past .clock b") == ["20:00"] and tab.count(css("dialog")) == 1
  tab.click("Strike it out")
  expect has_one_notice(tab, "Dusk has fallen, so nothing was struck.")
  expect stored_week(tab) == week_with_acorn("A4", Day.monday.dusk())
  expect read(tab, "#granted p") == ["Granted at 08:00, when you planted an acorn at A4."]
}

test "a yes doesn't strike the same deed in another village" {
  set_time_limit(120s)
  (first, second) = (open_paused(), open_paused())
  garden(first, "Acorn", ["A4"])
  let_notices_fade()
  first.click("Strike out")
  go_to(second, 2)
  garden(second, "Acorn", ["A4"])
  first.click("Strike it out")
  expect first.is_visible("Another tab has left that village, so nothing was struck.")
  for tab in [first, second] {
    expect read(tab, "#village, #journal small, #journal b")
      == ["Village 2", "Mon 08:00", "You planted an acorn at A4."]
  }
}

test "a yes is judged by the newest week, whether or not the tab had heard of it" {
  set_time_limit(120s)
  var newest = week_with_acorn("A4", Day.monday.at(9))
  why = match each("pruned", "slept", "replanted") {
    "pruned" => {
      _ = newest.act(1, :prune(at("A4")))
      "Nothing was struck. Without that deed, you couldn’t have pruned the tree at A4 at 09:00, so strike that out first."
    }
    "slept" => {
      newest.wait_until(Day.monday.dusk())
      newest.sleep()
      "That deed’s day is over, so nothing was struck."
    }
    else => {
      newest = Week(1)
      _ = newest.act(1, :plant(:poplar, at("A4")))
      "That deed is no longer in the journal, so nothing was struck."
    }
  }

  tab = open_paused()
  garden(tab, "Acorn", ["A4"])
  tab.click("Strike out")
  store_week(tab, newest, is_heard: each(true, false))
  tab.click("Strike it out")
  expect stored_week(tab) == newest and tab.is_visible(why) and not tab.is_visible(acorn_notice)
}

test "two tabs that ask about one deed at once strike it once, and no other" {
  set_time_limit(120s)
  (first, second) = (open_paused(), open_paused())
  go_to(first, each(1, 2))
  garden(first, "Acorn", ["A4"])
  garden(first, "Fell", ["A4"])
  garden(first, "Apple", ["A4"])
  first.click(css(strike_button(1)))
  second.click(css(strike_button(1)))
  first.click("Strike it out")
  let_notices_fade()
  second.click("Strike it out")
  expect has_one_notice(second, "That deed is no longer in the journal, so nothing was struck.")
  expect read(second, "#journal small") == ["Mon 09:00", "Mon 08:00"]
}

test "a deed's line can move while the question is open" {
  set_time_limit(120s)
  (first, second) = (open_paused(), open_paused())
  garden(first, "Acorn", ["A4", "B9", "C1"])
  first.click(css(strike_button(2)))
  strike_line(second, 3)
  garden(second, "Acorn", ["C8"])
  let_notices_fade()
  first.click("Strike it out")
  expect read(second, "#journal b") == ["C8", "C1"].map(plot => "You planted an acorn at {plot}.")
  expect second.count(css(".toast")) == 0
}

test "a keyboard can strike, though not by Enter alone, and the focus stays in the journal" {
  tab = open_paused()
  garden(tab, "Acorn", ["A4", "B9"])
  tab.focus(css("#journal"))
  for key in ["tab", "tab", "enter"] { tab.press(key) }
  expect tab.is_visible(acorn_question)
  tab.press("enter")
  expect read(tab, "#journal b").size == 2 and tab.is_focused(css(strike_button(2)))
  for key in ["enter", "tab", "enter"] { tab.press(key) }
  expect read(tab, "#journal b") == ["You planted an acorn at B9."]
  expect tab.is_focused(css("#journal"))
}

test "a finger can strike on a phone" {
  tab = open_touch_screen()
  tab.resize(390, 760)
  for _ in 0..2 { tab.tap(css("#plot-A4")) }
  expect not tab.overflows_horizontally(css("html"))
  for button in ["Strike out", "Strike it out"] { tab.tap(button) }
  expect read(tab, "#journal b") == [] and tab.is_visible(acorn_notice)
}
