import test_tabs { css, open_tab }
import ../player { read }

test "a key that's held does what one press does" with test_tabs {
  set_time_limit(120s)
  key = each("p", "?", "escape", "1", "enter", "space")
  var outcomes = List<List<Text>>()
  for repeats in [0, 1] {
    tab = open_tab("/", browser: "with {repeats}")
    tab.click("Stone")
    tab.focus(css("#plot-E5"))
    tab.key_down(key)
    for _ in 0..repeats { tab.key_repeat(key) }
    tab.key_up(key)
    outcomes.push(read(tab, "#advice, button"))
  }

  expect outcomes[1] == outcomes[0]
}
