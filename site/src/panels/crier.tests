import test_tabs { BrowserTab, css, wait }
import ../player {
  garden, garden_and_watch, let_notices_fade, open_paused, open_with_log_and_pond, read,
  rest_until_evening, store_week, stored_week_at,
}
import ../rules/clock { Day, Time }
import ../rules/fixtures { idle_week, well_played }

with test_tabs

test "news is announced once, and not again after a reload" {
  tab = open_paused()
  garden_and_watch(tab, "Acorn", ["C3"])
  expect tab.is_visible("Edith has shade, and always did.")
  garden_and_watch(tab, "Fell", ["C3"])
  expect tab.is_visible("Edith’s favor was erased when you felled the tree at C3.")
  garden_and_watch(tab, "Acorn", ["A4"])
  expect tab.is_visible("Edith has shade again.") and tab.count(css(".toast")) == 1
  tab.reload()
  wait(1s)
  expect tab.count(css(".toast")) == 0
}

test "when a second deed cuts a ripple short, the news blames the guilty one" {
  tab = open_paused()
  garden_and_watch(tab, "Acorn", ["A4"])
  garden(tab, "Fell", ["A4", "H1"])
  expect tab.is_visible("Edith’s favor was erased when you felled the tree at A4.")
}

test "someone who gives up is announced at once, and the evening says when it was" {
  tab = open_paused()
  store_week(tab, idle_week(Day.tuesday.at(15)))
  tab.reload()
  garden_and_watch(tab, "Acorn", ["A4"])
  expect tab.is_visible("Amara gave up waiting.")
  rest_until_evening(tab)
  expect read(tab, "#missed p")
    == ["They waited until 16:00.", "They waited until 20:00.", "They waited until 20:00."]
}

test "a deed that erases two favors gets one notice, and so does one that restores them" {
  set_time_limit(120s)
  tab = open_with_log_and_pond()
  garden_and_watch(tab, "Stone", ["H9", "E2"])
  expect tab.count(css(".toast")) == 1
  expect tab.is_visible("Tom’s and Noor’s favors were erased when you moved a stone from H9 to E2.")
  blame = "Erased on Tuesday at 12:00, when you moved a stone from H9 to E2."
  reasons = ["F7", "D8"].map(plot => "{blame} The water no longer reaches {plot}.")
  expect read(tab, "#board .blame") == reasons
  let_notices_fade()

  garden_and_watch(tab, "Stone", ["E2", "H9"])
  expect tab.count(css(".toast")) == 1 and tab.is_visible("Tom’s and Noor’s favors are restored.")
  rest_until_evening(tab)
  expect read(tab, "#erased .blame") == reasons
}

test "damming the brook at the end of a perfect week gets one notice, which names everyone" {
  set_time_limit(120s)
  tab = open_paused()
  store_week(tab, well_played(1, Day.friday.at(15) + 40))
  tab.reload()
  garden_and_watch(tab, "Stone", ["H9", "E2"])
  losers = read(tab, ".notice.is-erased h3")
  expect losers.size >= 8 and tab.count(css(".toast")) == 1
  expect losers.all(heading => tab.has_text(css(".toast"), "{heading.cut(':').0}’s"))
}

// What another tab would save if it struck the newest deed at this time.
fn week_after_strike(tab: BrowserTab, now: Time) -> Week {
  var week = stored_week_at(tab, now)
  newest = copy week.deeds[week.deeds.size - 1]
  expect week.strike(week.village, newest) is none
  week
}

test "a tab that follows a strike announces nothing of it, and goes on to announce the next deed" {
  (tool, plot) = each(("Fell", "A4"), ("Apple", "C1"))
  tab = open_paused()
  garden(tab, "Acorn", ["A4"])
  garden_and_watch(tab, tool, [plot])
  let_notices_fade()
  store_week(tab, week_after_strike(tab, Day.monday.at(10)))
  expect read(tab, ".favors li") == ["Edith ♥"] and tab.count(css(".toast")) == 0
  garden_and_watch(tab, "Fell", ["A4"])
  expect tab.is_visible("Edith’s favor was erased when you felled the tree at A4.")
}

test "a tab that hears late of a strike doesn't say that its victim gave up" {
  tab = open_paused()
  store_week(tab, idle_week(Day.tuesday.at(8)))
  garden(tab, "Apple", ["C5"])
  garden_and_watch(tab, "Prune", ["C5"])
  let_notices_fade()
  store_week(tab, week_after_strike(tab, Day.tuesday.at(17)))
  expect read(tab, ".favors li").has("Amara gave up") and tab.count(css(".toast")) == 0
}

test "a tab that missed a strike announces its own next deed, and only that" {
  tab = open_paused()
  garden(tab, "Acorn", ["A4", "B9"])
  garden_and_watch(tab, "Fell", ["A4"])
  let_notices_fade()
  store_week(tab, week_after_strike(tab, Day.monday.at(11)), is_heard: false)
  garden(tab, "Prune", ["B9"])
  wait(4s)
  expect read(tab, ".favors li") == ["Edith ♥", "Pip ♥"] and tab.count(css(".toast")) == 1
  expect tab.is_visible("Pip has a tree to climb, and always did.")
}

test "living a day again isn't taken for a strike, so what it restores is announced" {
  tab = open_paused()
  garden(tab, "Acorn", ["A4"])
  rest_until_evening(tab)
  tab.click("Begin Tuesday")
  garden(tab, "Fell", ["A4"])
  rest_until_evening(tab)
  for button in ["Live Tuesday again", "Go back"] { tab.click(button) }
  expect tab.is_visible("Edith has shade again.")
}

// README.md has this among the known limits.
test "living a day again announces an older erasure that the day had mended" {
  tab = open_paused()
  garden(tab, "Acorn", ["A4"])
  garden(tab, "Fell", ["A4"])
  rest_until_evening(tab)
  tab.click("Begin Tuesday")
  garden(tab, "Acorn", ["A4"])
  rest_until_evening(tab)
  let_notices_fade()
  erasure = "Edith’s favor was erased when you felled the tree at A4."
  expect not tab.is_visible(erasure)
  for button in ["Live Tuesday again", "Go back"] { tab.click(button) }
  expect read(tab, "#past .clock p") == ["Tuesday 08:00"] and tab.is_visible(erasure)
  expect read(tab, "#board .blame")
    == ["Erased on Monday at 09:00, when you felled the tree at A4."]
}
