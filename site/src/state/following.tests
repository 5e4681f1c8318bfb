// What a tab does when another one changes village.
import test_tabs { css, wait }
import ../player { garden, go_to, open_paused, open_touch_screen, read, store_week, stored_week }
import ../rules/clock { Day }
import ../rules/fixtures { well_played }
import ../rules/founding { VillageNumber, untouched_village }
import ../rules/spot { at }
import ../rules/week { Week }

with test_tabs

// Another village where these plots are as they are in the first, so that a deed would be allowed.
fn lookalike(plots: [Str]) -> VillageNumber {
  for village in 2..=100 {
    (first, other) = (untouched_village(1), untouched_village(village))
    if plots.all(plot => other.plot(at(plot)) == first.plot(at(plot))) { return village }
  }

  panic("no village is alike")
}

test "two tabs follow each other from village to village" {
  set_time_limit(120s)
  (first, second) = (open_paused(), open_paused())
  garden(first, "Stone", ["H9"])
  go_to(second, 2)
  expect read(first, "#village") == ["Village 2"] and first.count(css(".lifted")) == 0
  go_to(first, 1)
  expect read(second, "#village") == ["Village 1"] and first.count(css(".lifted")) == 0
}

test "a tab follows to another village with no stone in hand, and no plot marked" {
  tab = open_paused()
  garden(tab, "Stone", ["H9"])
  store_week(tab, Week(lookalike(["H9"])))
  expect tab.count(css(".lifted, .carried, .cursor")) == 0
}

test "a deed that was aimed in one village doesn't fall in another, even where it could" {
  set_time_limit(120s)
  village: VillageNumber = each(2, lookalike(["H9", "C1", "A4"]))
  (tool, plot) = each(("Stone", "C1"), ("Acorn", "A4"))
  tab = open_paused()
  garden(tab, "Stone", ["H9"])
  if tool != "Stone" { tab.click(tool) }
  store_week(tab, Week(village), is_heard: false)
  tab.double_click(css("#plot-{plot}"))
  expect stored_week(tab) == Week(village) and tab.count(css(".lifted, .stale")) == 0
  expect read(tab, "#advice") == ["Another tab had already left that village, so nothing was done."]
}

test "a finger has to aim again in the new village" {
  tab = open_touch_screen()
  tab.tap(css("#plot-A4"))
  store_week(tab, Week(lookalike(["A4"])))
  tab.tap(css("#plot-A4"))
  expect read(tab, "#journal b") == [] and read(tab, "#past .label") == ["A4 · tap again"]
}

test "arriving in the middle of another village's week announces nothing, and ends a ripple" {
  tab = open_paused()
  garden(tab, "Acorn", ["A4"])
  store_week(tab, well_played(2, Day.tuesday.at(8)))
  expect read(tab, "#present h2") == ["2027"] and read(tab, "#score") == ["♥ 3 of 15 wishes"]
  for _ in 0..2 {
    expect tab.count(css(".toast, .stale")) == 0
    wait(4s)
  }
}

test "starting over stays in the saved week's village, whether or not the tab had heard of it" {
  tab = open_paused()
  store_week(tab, well_played(2, Day.tuesday.at(8)), is_heard: each(true, false))
  for button in ["Start over", "Back to Monday"] { tab.click(button) }
  expect stored_week(tab) == Week(2)
}
