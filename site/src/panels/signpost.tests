import test_tabs { BrowserTab, css, open_tab, wait }
import ../player { ask_for_village, go_to, open_paused, read, rest_until_evening, store_week }
import ../rules/clock { Day }
import ../rules/fixtures { idle_week }
import ../rules/founding { VillageNumber, untouched_village }
import ../rules/spot { all_spots }
import ../words/deeds { describe_plot }

with test_tabs

const old_save = `{"deeds":[{"action":{"plant":["oak",{"column":0,"row":3}]},"at":480}],"now":540}`

fn open_saved(save: Str) -> BrowserTab {
  tab = open_paused()
  tab.store(:local, "week", save)
  tab.reload()
  tab.click("Pause")
  tab
}

fn shows_new_week(tab: BrowserTab, village: VillageNumber) -> Bool {
  land = untouched_village(village)
  labels = all_spots.map(spot => "[aria-label='{spot.name()}, {describe_plot(land.plot(spot))}']")
  tab.count(css(labels.join(", "))) == 81
    and read(tab, "#score, #village, #past .clock p, #journal b")
      == ["♥ 0 of 15 wishes", "Village {village}", "Monday 08:00"]
}

test "a save from before there were villages opens as village 1" {
  tab = open_saved(old_save)
  expect read(tab, "#village") == ["Village 1"] and tab.count(css(".toast")) == 0
  expect read(tab, ".notice h3, .favors li") == ["Pip: a tree to climb at B7–C9", "Edith ♥"]
}

test "going to a village takes a yes, and a reload or starting over stays there" {
  set_time_limit(120s)
  tab = open_saved(old_save)
  ask_for_village(tab, "37")
  tab.click("Cancel")
  expect tab.stored(:local, "week") == old_save and read(tab, "#village") == ["Village 1"]
  go_to(tab, 37)
  expect shows_new_week(tab, 37) and tab.count(css(".toast, dialog")) == 0
  tab.reload()
  expect shows_new_week(tab, 37)
  for button in ["Wait for a caller", "Start over", "Back to Monday"] { tab.click(button) }
  expect shows_new_week(tab, 37)
  rest_until_evening(tab)
  for button in ["Live Monday again", "Go back"] { tab.click(button) }
  expect shows_new_week(tab, 37)
}

test "anything but a village's number gets a message, and the week is kept" {
  tab = open_saved(old_save)
  for typed in ["0", "101", "2.5", "oak", ""] {
    ask_for_village(tab, typed)
    expect tab.is_visible("Choose a whole number from 1 to 100.")
    tab.click("Stay here")
    expect tab.stored(:local, "week") == old_save and tab.count(css("dialog")) == 0
  }
}

test "a save in village 101 is put aside, and the new week is in village 1" {
  save = `{"village":101,"deeds":[],"now":600}`
  tab = open_saved(save)
  expect shows_new_week(tab, 1)
  expect tab.is_visible("Your saved week couldn’t be read, so this is a new one.")
  go_to(tab, 2)
  expect tab.stored(:local, "week.unread") == save
}

test "Friday's ledger goes on to the next village after a yes, and from 100 to 1" {
  set_time_limit(120s)
  (village, next): (VillageNumber, VillageNumber) = each((1, 2), (100, 1))
  tab = open_paused()
  store_week(tab, idle_week(Day.friday.dusk(), village: village))
  save = tab.stored(:local, "week")
  for button in ["Next village", "Cancel"] { tab.click(button) }
  expect tab.stored(:local, "week") == save
  for button in ["Next village", "Go to village {next}"] { tab.click(button) }
  expect shows_new_week(tab, next)
  expect (read(tab, ".notice h3") == ["Edith: shade at B3"]) == (next == 1)
}

test "typing a number doesn't change the tool" {
  tab = open_paused()
  tab.click("Village 1")
  tab.press_in("Village number", "3")
  expect read(tab, ".tools [aria-pressed=true]") == ["Acorn"]
}

test "dusk doesn't bury the question about leaving" {
  tab = open_tab("/")
  store_week(tab, idle_week(Day.monday.at(19) + 55))
  tab.click("Village 1")
  wait(10s)
  tab.type("Village number", "2")
  tab.click("Go")
  expect tab.count(css("dialog")) == 1
  tab.click("Cancel")
  expect tab.is_visible("Monday evening")
}

test "a player whose storage has filled up can still change village, and start over there" {
  tab = open_saved(old_save)
  tab.set_storage_full(true)
  go_to(tab, 37)
  for button in ["Wait for a caller", "Start over", "Back to Monday"] { tab.click(button) }
  expect shows_new_week(tab, 37)
}
