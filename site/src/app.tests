import json
import test_tabs { css, open_tab, wait }
import ./player {
  garden, garden_and_watch, open_paused, read, store_week, stored_week, strike_line,
}
import ./rules/action { Action }
import ./rules/founding { VillageNumber }
import ./rules/spot { all_spots, at }
import ./rules/tree { Species }
import ./rules/week { Deed, Week }

with test_tabs

test "the same village appears twice, a century apart" {
  tab = open_tab("/")
  expect tab.count(css("#past .building")) == 7 and tab.count(css("#present .building")) == 7
  expect tab.count(css("#past .species-oak")) == 1 and tab.count(css("#present .species-oak")) == 3
  expect tab.count(css("#past .species-poplar")) == 1
  expect tab.count(css("#present .species-poplar")) == 0
}

test "README.md's first wish is granted, erased and brought back as it says" {
  tab = open_tab("/")
  tab.click("Pause")
  expect read(tab, "#village, #past .clock p") == ["Village 1", "Monday 08:00"]
  expect read(tab, "#board h3") == ["Edith: shade at B3"]
  tab.hover(css("#plot-A4"))
  expect read(tab, "#past .label") == ["A4 · grass"]
  tab.click(css("#plot-A4"))
  expect read(tab, "#journal b") == ["You planted an acorn at A4."]
  wait(3s)
  expect tab.is_visible("Edith has shade, and always did.")
  expect read(tab, "#score") == ["♥ 1 of 15 wishes"]
  garden_and_watch(tab, "Fell", ["A4"])
  expect read(tab, "#board .blame")
    == ["Erased on Monday at 09:00, when you felled the tree at A4."]
  strike_line(tab, 1)
  expect read(tab, "#score") == ["♥ 1 of 15 wishes"]
}

test "both clocks run, except while the game is paused or out of sight" {
  tab = open_tab("/")
  wait(5.5s)
  expect tab.texts(css(".clock b")) == ["08:05", "08:05"]
  tab.click("Pause")
  wait(1m)
  tab.click("Resume")
  tab.hide()
  wait(60.5s)
  tab.show()
  wait(2s)
  expect tab.texts(css(".clock b")) == ["08:07", "08:07"]
}

test "a second window doesn't hurry the clocks" {
  first = open_tab("/")
  wait(400ms)
  second = open_tab("/")
  wait(10s)
  expect first.texts(css("#past .clock b")) == ["08:10"]
  expect second.texts(css("#past .clock b")) == ["08:10"]
}

test "resting goes to each caller in turn, and then to the evening" {
  tab = open_tab("/")
  tab.double_click("Wait for a caller")
  expect tab.texts(css("#past .clock b")) == ["09:00"]
  tab.click("Wait for a caller")
  expect tab.texts(css("#past .clock b")) == ["12:00"]
  tab.click("Rest until evening")
  wait(1m)
  expect tab.texts(css("#past .clock b")) == ["20:00"]
}

// There's a deed in every hour but the last. Trees go on all the free plots, and some are pruned.
fn busiest_week(village: VillageNumber) -> Week {
  plantings = all_spots.map(spot => Action.plant(Species.all[spot.index() % 4], spot))
  var week = Week(village)
  for action in plantings + all_spots.map(spot => Action.prune(spot)) {
    if week.deeds.size == 59 { break }
    _ = week.act(village, action)
    week.sleep()
  }

  week
}

test "the longest possible week loads, and takes its last deed" {
  set_time_limit(120s)
  tab = open_paused()

  // Village 70's wishes take the longest to make up.
  week = busiest_week(each(1, 70))
  store_week(tab, week)
  garden(tab, "Fell", [if week.village == 1 { "B9" } else { week.deeds[0].action.spot().name() }])
  expect read(tab, "#journal b").size == 60
}

test "the first of Friday's deeds can be struck from the longest week" {
  set_time_limit(120s)
  tab = open_paused()
  week = busiest_week(70)
  store_week(tab, week)
  expect tab.count(css("#journal button")) == 11
  strike_line(tab, 11)
  expect stored_week(tab)?.deeds == week.deeds[..48] + week.deeds[49..]
}

const lost_week_notice = "Your saved week couldn’t be read, so this is a new one."

test "a damaged save gives a new week" {
  tab = open_paused()
  tab.store(:local, "week", each(`{"deeds":[],"now":99999}`, `{"deeds":[],"now":60}`, "["))
  tab.reload()
  expect read(tab, "#past .clock p") == ["Monday 08:00"]
}

test "a save with deeds that nobody could have done gives a new week, and is put aside" {
  tab = open_paused()
  deeds = [
    Deed { action: :plant(:oak, at("A1")), at: 480 },
    Deed { action: :fell(at("D4")), at: 481 },
  ]
  forged = `{"now":600,"deeds":` + json.encode(deeds) + "}"
  tab.store(:local, "week", forged)
  tab.reload()
  expect read(tab, "#past .clock p") == ["Monday 08:00"] and read(tab, "#journal b").is_empty()
  expect tab.is_visible(lost_week_notice)
  garden(tab, "Acorn", ["A4"])
  expect read(tab, "#journal b") == ["You planted an acorn at A4."]
  expect tab.stored(:local, "week.unread") == forged
}

test "the player is told exactly when a save is lost, and the notice waits to be read" {
  set_time_limit(120s)
  (save, is_lost) =
    each((`{"deeds":[],"now":600}`, false), (`{"deeds":[],"now":60}`, true), ("[", true))
  tab = open_tab("/")
  arrival = each("at a reload", "from another tab", "unheard")
  tab.store(:local, "week", save, is_heard: arrival == "from another tab")
  if arrival == "at a reload" { tab.reload() }
  wait(20s)
  expect tab.is_visible(lost_week_notice) == is_lost
  expect (tab.stored(:local, "week.unread") == save) == is_lost
}

test "clicking at random breaks nothing" {
  set_time_limit(120s)
  open_paused().run_random_steps(60)
}

test "a phone shows both centuries and the tools without scrolling" {
  tab = open_paused()
  tab.resize(390, 760)
  expect not tab.overflows_horizontally(css("html"))
  tools = tab.bounding_box(css(".tools"))
  expect tab.bounding_box(css("#past")).width > 350.0 and tools.y + tools.height <= 760.0
}

test "the game goes on when the browser can't save it" {
  tab = open_paused()
  tab.set_storage_full(true)
  garden(tab, "Acorn", ["A4", "B9"])
  expect read(tab, "#journal b").size == 2 and read(tab, "#past .clock b") == ["10:00"]
}

test "a game that was being saved goes on when the storage fills up" {
  tab = open_tab("/")
  garden(tab, "Acorn", ["A4"])
  tab.set_storage_full(true)
  garden(tab, "Acorn", ["B9", "C1"])
  wait(2.5s)
  expect read(tab, "#journal b").size == 3 and read(tab, "#past .clock b") == ["11:02"]
}
