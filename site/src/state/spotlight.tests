import test_tabs { BrowserTab, css, wait }
import ../player { marks, open_paused, open_touch_screen, read, store_week }
import ../rules/clock { Day }
import ../rules/fixtures { idle_week }
import ../rules/spot { all_spots }

with test_tabs

const pips_plots = "B7 C7 B8 C8 B9 C9"

// The plots that are picked out, which have to be the same in both centuries.
fn picked_plots(tab: BrowserTab) -> Text {
  past = all_spots.filter(spot => marks(tab, "#past .picked", spot.name()))
  expect past.all(spot => marks(tab, "#present .picked", spot.name()))
  expect tab.count(css(".picked")) == 2 * past.size
  past.map(spot => spot.name()).join(" ")
}

test "pointing at a request or focusing it picks out its plots, and the later of the two wins" {
  tab = open_paused()
  store_week(tab, idle_week(Day.monday.at(12)))
  expect picked_plots(tab) == ""
  tab.hover(css(".notice:nth-child(2)"))
  expect picked_plots(tab) == pips_plots and read(tab, "#past .bubble") == ["Pip"]
  tab.focus(css(".notice:nth-child(3)"))
  expect picked_plots(tab) == "F6 F7"
  tab.hover(css(".notice:nth-child(1)"))
  expect picked_plots(tab) == "B3"
  tab.hover(css("h1"))
  expect picked_plots(tab) == "F6 F7"
  tab.focus("Acorn")
  expect picked_plots(tab) == ""
}

test "a tapped request stays picked out after the finger has lifted" {
  tab = open_touch_screen()
  store_week(tab, idle_week(Day.monday.at(12)))
  tab.tap(css(".notice:nth-child(2)"))
  expect picked_plots(tab) == pips_plots
  tab.tap(css("h1"))
  expect tab.count(css(".picked")) == 0
}

test "a request that's granted under the pointer is let go, and can be picked out as a favor" {
  tab = open_paused()
  tab.focus(css("#plot-C3"))
  tab.hover(css(".notice"))
  tab.press("enter")
  wait(5s)
  expect not marks(tab, "#past .picked", "B3")
  tab.hover(css(".favors li"))
  expect picked_plots(tab) == "B3"
}
