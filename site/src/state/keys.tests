import test_tabs { css, open_tab }
import ../player { read }

with test_tabs

test "the keys that the almanac lists work" {
  tab = open_tab("/")
  tab.press("p")
  expect tab.is_visible("Resume")
  tab.press("9")
  tab.click(css("#plot-E5"))
  expect tab.count(css(".lifted")) == 1
  tab.press("escape")
  expect tab.count(css(".lifted")) == 0
  tab.press("?")
  expect tab.is_visible("The gardener’s almanac")
}

test "P pauses the game even if it's held down" {
  tab = open_tab("/")
  tab.key_down("p")
  tab.key_repeat("p")
  tab.key_up("p")
  expect tab.is_visible("Resume")
}

test "a key that's held does what one press does" {
  set_time_limit(120s)
  key = each("p", "?", "escape", "1", "enter", "space")
  var outcomes = List<List<Text>>()
  for repeats in [0, 1] {
    tab = open_tab("/", browser: "with {repeats}")
    tab.click("Stone")
    tab.focus(css("#plot-E5"))
    tab.key_down(key)
    for _ in 0..repeats { tab.key_repeat(key) }
    tab.key_up(key)
    outcomes.push(read(tab, "#advice, button"))
  }

  expect outcomes[1] == outcomes[0]
}
