// Steps that the page tests share.
import json
import test_tabs { BrowserTab, css, open_blank_tab, open_tab, wait }
import ./rules/action { Action }
import ./rules/clock { Time }
import ./rules/spot { at }
import ./rules/week { Week }
import ./words/tools { Tool }

pub fn garden(tab: BrowserTab, tool: Str, plots: [Str]) {
  tab.click(tool)
  for plot in plots { tab.click(css("#plot-{plot}")) }
}

pub fn read(tab: BrowserTab, selector: Str) -> List<Text> { tab.texts(css(selector)) }

// Whether one of the two pictures has something of this class on a plot.
pub fn shows(tab: BrowserTab, picture: Str, plot: Str, class: Str) -> Bool {
  tab.count(css("#{picture} [data-spot={plot}] .{class}")) > 0
}

// Gardens, and then gives the consequences time to reach the present.
pub fn garden_and_watch(tab: BrowserTab, tool: Str, plots: [Str]) {
  garden(tab, tool, plots)
  wait(5s)
}

// With the clocks stopped, only deeds and rests take time. Few frames keep the ripples cheap.
pub fn open_paused() -> BrowserTab {
  tab = open_tab("/")
  tab.set_frame_rate(2)
  tab.click("Pause")
  tab
}

// The clocks are running. A page has to have its touch screen before it loads.
pub fn open_touch_screen() -> BrowserTab {
  tab = open_blank_tab()
  tab.add_touch_screen()
  tab.visit("/")
  tab
}

pub fn rest_until_evening(tab: BrowserTab) {
  wait(4s)
  while tab.is_visible("Wait for a caller") { tab.click("Wait for a caller") }
  tab.click("Rest until evening")
}

// Whether a square of this kind lies on the ground at a plot.
pub fn marks(tab: BrowserTab, selector: Str, plot: Str) -> Bool {
  (x, y) = (F64(at(plot).column) - 0.5, F64(at(plot).row) - 0.5)
  tab.count(css("{selector}[x='{x}'][y='{y}']")) == 1
}

// Saves a week as another tab would. A tab that's frozen doesn't hear of it.
pub fn store_week(tab: BrowserTab, week: Week, is_heard: Bool = true) {
  tab.store(:local, "week", json.encode(week), is_heard: is_heard)
}

pub fn stored_week(tab: BrowserTab) -> Week? {
  json.try_decode<Week>(try tab.stored(:local, "week"))
}

// The week that's saved, once its clock has run on to this time.
pub fn stored_week_at(tab: BrowserTab, now: Time) -> Week {
  var week = stored_week(tab) else panic("nothing is saved")
  week.wait_until(now)
  week
}

pub fn ask_for_village(tab: BrowserTab, typed: Str) {
  tab.click(css("#village"))
  tab.type("Village number", typed)
  tab.click("Go")
}

pub fn go_to(tab: BrowserTab, village: Int) {
  ask_for_village(tab, "{village}")
  tab.click("Go to village {village}")
}

pub fn perform(tab: BrowserTab, action: Action) {
  plot = action.spot().name()
  match action {
    :plant(species, _) => {
      tool = Tool.all.first_where(tool => tool.sows == species) else panic("no tool sows it")
      garden(tab, tool.title, [plot])
    }
    :prune(_) => garden(tab, "Prune", [plot])
    :fell(_) => garden(tab, "Fell", [plot])
    :dig(_) => garden(tab, "Dig", [plot])
    :fill(_) => garden(tab, "Fill", [plot])
    :move_stone(from, _) => garden(tab, "Stone", [from.name(), plot])
  }
}

// The journal's first line is its newest.
pub fn strike_button(line: Int) -> Text { "#journal li:nth-child({line}) button" }

pub fn strike_line(tab: BrowserTab, line: Int) {
  tab.click(css(strike_button(line)))
  tab.click("Strike it out")
}

pub fn let_notices_fade() { wait(10s) }

// It's Tuesday at 12:00, and Tom has his log and Noor her pond.
pub fn open_with_log_and_pond() -> BrowserTab {
  tab = open_paused()
  for _ in 0..2 { tab.click("Wait for a caller") }
  garden(tab, "Poplar", ["E7"])
  rest_until_evening(tab)
  for button in ["Begin Tuesday", "Wait for a caller"] { tab.click(button) }
  garden_and_watch(tab, "Dig", ["E8", "D8"])
  expect read(tab, ".favors .is-granted") == ["Tom ♥", "Noor ♥"]
  let_notices_fade()
  tab
}

// Then a stone at E2 erases both favors, and another at C1 grants Mr. Finch's wish.
pub fn open_with_brook_dammed() -> BrowserTab {
  tab = open_with_log_and_pond()
  garden_and_watch(tab, "Stone", ["H9", "E2", "D7", "C1"])
  let_notices_fade()
  expect tab.count(css(".notice.is-erased")) == 2
  tab
}
