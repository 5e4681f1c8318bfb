import test_tabs { css, open_tab, wait }
import ../player { garden_and_watch, go_to, open_paused, read, shows }

with test_tabs

test "the clocks wait while the almanac is open" {
  tab = open_tab("/")
  tab.click("Almanac")
  expect read(tab, "figcaption b").size == 4
  wait(1m)
  tab.click("Close")
  wait(2.5s)
  expect read(tab, "#past .clock b") == ["08:02"]
}

test "it tells of striking" {
  tab = open_tab("/")
  tab.click("Almanac")
  expect tab.has_text(css(".laws"), "Until dusk, you can strike out any of today’s deeds")
}

test "it says why a log at a bend doesn't count, and when a fall leaves none" {
  set_time_limit(120s)
  tab = open_paused()
  go_to(tab, 40)
  expect tab.has_text(css(".hint"), "the far bank must have no building and no water")
  garden_and_watch(tab, "Poplar", ["E5"])
  expect shows(tab, "present", "E5", "log") and read(tab, ".favors li") == []
  tab.click("Almanac")
  expect tab.has_text(
    css(".laws"),
    "a log whose end lies in the water, as at a bend, doesn’t count",
  )
  expect tab.has_text(css(".laws"), "hits a building or the bench, or falls out of the village")
  tab.click("Close")
  garden_and_watch(tab, "Poplar", ["E7"])
  expect read(tab, ".favors li") == ["Gus ♥"]
}
