import test_tabs { open_tab, wait }
import ../player {
  garden, garden_and_watch, open_paused, read, rest_until_evening, store_week, stored_week,
}
import ../rules/clock { Day }
import ../rules/fixtures { idle_week, week_with_acorn }

with test_tabs

test "a yes to living Monday again doesn't forget Tuesday's deeds" {
  (first, second) = (open_paused(), open_paused())
  garden(first, "Acorn", ["A4"])
  rest_until_evening(first)
  first.click("Live Monday again")
  second.click("Begin Tuesday")
  garden_and_watch(second, "Apple", ["C5"])
  first.click("Go back")
  expect read(second, "#journal b")
    == ["You planted an apple pip at C5.", "You planted an acorn at A4."]
  expect first.is_visible("The week has moved on in another tab, so nothing was undone.")
}

test "a tab that missed the start of a new week doesn't run its Monday down" {
  tab = open_tab("/")
  store_week(tab, idle_week(Day.tuesday.at(13)))
  wait(1.5s)
  store_week(tab, idle_week(Day.monday.at(8)), is_heard: false)
  wait(3s)
  expect read(tab, "#past .clock p") == ["Monday 08:02"]
}

// Every way to move the clock without a deed, with an hour when it's offered.
const ways_to_pass_time: List<(Int, List<Text>)> = [
  (9, ["Resume"]),
  (9, ["Wait for a caller"]),
  (14, ["Rest until evening"]),
  (20, ["Begin Wednesday"]),
  (20, ["Live Tuesday again", "Go back"]),
]

test "a tab moves the clock of the week that it shows, and of no other" {
  set_time_limit(120s)
  (o_clock, buttons) = ways_to_pass_time[each(0..ways_to_pass_time.size)]
  time = Day.tuesday.at(o_clock)
  shown = week_with_acorn("A4", time)
  newest = each(
    shown,
    week_with_acorn("B9", time),
    week_with_acorn("A4", Day.monday.at(9)),
    week_with_acorn("A4", Day.monday.dusk()),
    week_with_acorn("A4", Day.thursday.at(9)),
    week_with_acorn("A4", Day.thursday.dusk()),
  )

  tab = open_paused()
  store_week(tab, shown)
  store_week(tab, newest, is_heard: false)
  for button in buttons { tab.click(button) }
  wait(1.5s)
  was_changed = stored_week(tab) != newest
  expect was_changed == (newest == shown)
}
