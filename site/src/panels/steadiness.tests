// Whether the plots stay under the pointer, whatever else on the page changes.
import test_tabs { BoundingBox, BrowserTab, css, open_tab, wait }
import ../player { open_touch_screen, read, store_week }
import ../rules/clock { Day, Time }
import ../rules/fixtures { idle_week, well_played }

with test_tabs

test "a click just after noon falls on the plot that was aimed at just before" {
  tab = open_tab("/")
  tab.resize(1024, 768)
  store_week(tab, idle_week(Day.monday.at(11) + 57))
  tab.hover(css("#plot-C5"))
  aimed_at = tab.bounding_box(css("#plot-C5"))
  wait(4.5s)
  expect read(tab, "#past .clock b") == ["12:01"]
  tab.pointer_down()
  tab.pointer_up()
  expect read(tab, "#journal b") == ["You planted an acorn at C5."]
  expect tab.bounding_box(css("#plot-C5")) == aimed_at
}

fn open_on_a_plot(is_touch: Bool) -> BrowserTab {
  tab = if is_touch { open_touch_screen() } else { open_tab("/") }
  tab.set_frame_rate(2)
  tab.press_in(css("#plot-A4"), "p")
  tab
}

fn set_clock(tab: BrowserTab, now: Time) { store_week(tab, idle_week(now)) }

// Goes through a week with every label that the masthead has, and with the board and the journal
// both long and short. It gardens by keys, since a click would scroll to its target.
fn live_a_week(tab: BrowserTab, look: fn()) {
  for now in [Day.monday.at(11), Day.monday.at(12)] {
    set_clock(tab, now)
    for _ in 0..2 {
      tab.press("p")
      look()
    }
  }

  // Edith's oak is planted and felled by turns, and the last ripple runs on after dusk.
  set_clock(tab, Day.monday.at(17))
  for tool in ["1", "6", "1"] {
    for key in [tool, "enter"] { tab.press(key) }
    look()
    wait(4s)
    look()
  }

  expect read(tab, "#journal .effect").size == 3
  tab.click("Begin Tuesday")
  look()
  store_week(tab, well_played(1, Day.friday.at(15) + 40))
  expect read(tab, "#score") == ["♥ 15 of 15 wishes"]
  look()
  set_clock(tab, Day.monday.at(8))
  look()
}

// Where C5 is at each of these widths, with the picture of the present.
fn places(tab: BrowserTab, widths: [Int]) -> List<(Int, List<BoundingBox>)> {
  var found = List<(Int, List<BoundingBox>)>()
  for width in widths {
    tab.resize(width, 768)
    found.push((width, tab.bounding_boxes(css("#plot-C5, #present"))))
  }

  found
}

test "at any width, the plots stay where they are all week" {
  set_time_limit(240s)
  tab = open_on_a_plot(each(false, true))
  widths =
    List.filled_by(18, i => 320 + 12 * i) + List.filled_by(26, i => 544 + 24 * i) + [1280, 1920]
  first = places(tab, widths)
  live_a_week(tab, () => {
    for i, place in places(tab, widths) { expect place == first[i] }
  })
}

test "however far the page is scrolled with a plot in sight, the plots stay there all week" {
  set_time_limit(240s)
  (width, height) = each((1024, 768), (1920, 1080), (844, 340), (390, 760))
  tab = open_on_a_plot(false)
  tab.resize(width, height)

  // The page is at its longest with three people waiting.
  set_clock(tab, Day.monday.at(12))
  tab.scroll_by(css("h1"), 0.0, tab.bounding_box(css(each("#plot-C5", "#plot-I9"))).y)
  wait(1s)
  first = tab.bounding_box(css("#plot-C5"))
  live_a_week(tab, () => { expect tab.bounding_box(css("#plot-C5")) == first })
}
