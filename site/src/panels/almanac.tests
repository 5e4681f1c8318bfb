import test_tabs { css, open_tab, wait }
import ../player { read }

with test_tabs

test "the clocks wait while the almanac is open" {
  tab = open_tab("/")
  tab.click("Almanac")
  expect read(tab, "figcaption b").size == 4
  wait(1m)
  tab.click("Close")
  wait(2.5s)
  expect read(tab, "#past .clock b") == ["08:02"]
}

test "it tells of striking" {
  tab = open_tab("/")
  tab.click("Almanac")
  expect tab.has_text(css(".laws"), "Until dusk, you can strike out any of today’s deeds")
}

test "the keys that it lists work" {
  tab = open_tab("/")
  tab.press("p")
  expect tab.is_visible("Resume")
  tab.press("9")
  tab.click(css("#plot-E5"))
  expect tab.count(css(".lifted")) == 1
  tab.press("escape")
  expect tab.count(css(".lifted")) == 0
  tab.press("?")
  expect tab.is_visible("The gardener’s almanac")
}

test "P pauses the game even if it's held down" {
  tab = open_tab("/")
  tab.key_down("p")
  tab.key_repeat("p")
  tab.key_up("p")
  expect tab.is_visible("Resume")
}
