// Whether a ledger can be read, and its buttons tapped, however little room there is.
import test_tabs { BoundingBox, BrowserTab, css, wait }
import ../player { open_touch_screen, read, store_week }
import ../rules/clock { Day }
import ../rules/fixtures { well_played }
import ../rules/spot { at }
import ../rules/week { Week }

with test_tabs

type Screen { tab: BrowserTab, width: Int, height: Int }

fn open_ledger(week: Week, width: Int, height: Int) -> Screen {
  tab = open_touch_screen()
  tab.resize(width, height)
  store_week(tab, week)
  tab.reload()
  wait(1s)
  Screen { tab, width, height }
}

// How many pixels of a box's height are inside the window and each of these frames.
fn Screen.in_sight(self, box: BoundingBox, frames: Str) -> F64 {
  var top = max(box.y, 0.0), bottom = min(box.y + box.height, F64(@height))
  for frame in @tab.bounding_boxes(css(frames)) {
    top = max(top, frame.y)
    bottom = min(bottom, frame.y + frame.height)
  }

  bottom - top
}

// How many of those pixels the row of buttons covers.
fn Screen.behind_buttons(self, box: BoundingBox) -> F64 {
  max(0.0, @in_sight(box, ".ledger, .pages, .ways-on"))
}

// Turns the wheel over the entries, or over the ledger if they overflow it, until the target is at
// the ledger's top or will go no further.
fn Screen.scroll_to(self, target: Str) {
  (ledger, pages) = (@tab.bounding_box(css(".ledger")), @tab.bounding_box(css(".pages")))
  is_inside = ledger.y <= pages.y and pages.y + pages.height <= ledger.y + ledger.height
  @tab.scroll_by(
    css(if is_inside { ".pages" } else { ".ledger" }),
    0.0,
    @tab.bounding_box(target).y - ledger.y,
  )
  wait(1s)
}

fn Screen.can_show(self, target: Str, frames: Str) -> Bool {
  @scroll_to(target)
  box = @tab.bounding_box(target)
  @in_sight(box, frames) >= box.height - 1.0 and 0.0 <= box.x <= F64(@width) - box.width
}

// The entries fill half of the window, unless they all fit in less, and the last line can be seen.
fn Screen.expect_readable(self, last_line: Str) {
  @scroll_to(css(".pages"))
  sections = @tab.bounding_boxes(css(".pages section"))
  (first, last) = (sections[0], sections[sections.size - 1])
  all = BoundingBox { ..first, height: last.y + last.height - first.y }
  expect @in_sight(all, ".ledger, .pages") - @behind_buttons(all)
    >= min(F64(@height) / 2.0, all.height - 1.0)
  expect @can_show(css(last_line), ".ledger, .pages")
  expect @behind_buttons(@tab.bounding_box(css(last_line))) == 0.0
}

fn Screen.expect_all_in_reach(self) {
  @expect_readable(".pages section:last-child :is(li:last-child, h3 + p)")
  for button in read(@tab, ".ledger button") { expect @can_show(button, ".ledger") }
  if @tab.is_visible("Read the old gardener’s way") {
    expect @can_show("Read the old gardener’s way", ".ledger")
    @tab.tap("Read the old gardener’s way")
    @expect_readable("#way li:last-child")
    for button in read(@tab, ".ledger button") { expect @can_show(button, ".ledger") }
    @tab.tap("Back to the ledger")
  }
}

test "on a phone held sideways, Friday's ledger and the way can be read, and each button tapped" {
  set_time_limit(120s)
  (width, height) = each((844, 340), (740, 280), (320, 280))
  screen = open_ledger(well_played(1, Day.friday.dusk()), width, height)
  screen.expect_all_in_reach()
  for button in ["Live Friday again", "Play again", "Next village"] {
    expect screen.can_show(button, ".ledger")
    for tapped in [button, "Cancel"] { screen.tab.tap(tapped) }
  }

  expect screen.can_show("Look around", ".ledger")
  screen.tab.tap("Look around")
  expect screen.tab.count(css("dialog")) == 0
}

test "in a window of any shape, a long ledger gets half of the height, and no button is lost" {
  set_time_limit(960s)
  day = each(Day.thursday, Day.friday)

  // A dam at the end of a perfect day erases several favors.
  var week = well_played(1, day.at(19))
  expect week.act(1, :move_stone(at("H9"), at("E2"))) is none
  tab = open_ledger(week, 1280, 800).tab
  expect tab.count(css("#erased li")) >= 5
  for width in [320, 480, 641, 1280] {
    for height in [280, 400, 513, 620, 721, 1000] {
      tab.resize(width, height)
      Screen { tab, width, height }.expect_all_in_reach()
    }
  }
}
