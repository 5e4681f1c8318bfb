// Whether the plots stay under the pointer, whatever else on the page changes.
import test_tabs { css, open_tab, wait }
import ../player { read }

with test_tabs

test "a click just after noon falls on the plot that was aimed at just before" {
  tab = open_tab("/")
  tab.resize(1024, 768)
  tab.store(:local, "week", `{"deeds":[],"now":717}`)
  tab.hover(css("#plot-C5"))
  aimed_at = tab.bounding_box(css("#plot-C5"))
  wait(4.5s)
  expect read(tab, "#past .clock b") == ["12:01"]
  tab.pointer_down()
  tab.pointer_up()
  expect read(tab, "#journal b") == ["You planted an acorn at C5."]
  expect tab.bounding_box(css("#plot-C5")) == aimed_at
}
