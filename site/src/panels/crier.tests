import test_tabs { css, wait }
import ../player { garden, garden_and_watch, open_paused, read, rest_until_evening, well_played }

with test_tabs

test "a deed that erases two favors gets one notice, and so does one that restores them" {
  set_time_limit(120s)
  tab = open_paused()
  for _ in 0..2 { tab.click("Wait for a caller") }
  garden(tab, "Poplar", ["E7"])
  rest_until_evening(tab)
  for button in ["Begin Tuesday", "Wait for a caller"] { tab.click(button) }
  garden_and_watch(tab, "Dig", ["E8", "D8"])
  expect read(tab, ".favors .is-granted") == ["Tom ♥", "Noor ♥"]
  wait(10s)

  garden_and_watch(tab, "Stone", ["H9", "E2"])
  expect tab.count(css(".toast")) == 1
  expect tab.is_visible("Tom’s and Noor’s favors were erased when you moved a stone from H9 to E2.")
  blame = "Erased on Tuesday at 12:00, when you moved a stone from H9 to E2."
  reasons = ["F7", "D8"].map(plot => "{blame} The water no longer reaches {plot}.")
  expect read(tab, "#board .blame") == reasons
  wait(10s)

  garden_and_watch(tab, "Stone", ["E2", "H9"])
  expect tab.count(css(".toast")) == 1 and tab.is_visible("Tom’s and Noor’s favors are restored.")
  rest_until_evening(tab)
  expect read(tab, "#erased .blame") == reasons
}

test "damming the brook at the end of a perfect week gets one notice, which names everyone" {
  set_time_limit(120s)
  tab = open_paused()
  tab.store(:local, "week", well_played(1, 6700))
  tab.reload()
  garden_and_watch(tab, "Stone", ["H9", "E2"])
  losers = read(tab, ".notice.is-erased h3")
  expect losers.size >= 8 and tab.count(css(".toast")) == 1
  expect losers.all(heading => tab.has_text(css(".toast"), "{heading.cut(':').0}’s"))
}
