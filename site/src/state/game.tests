import json
import test_tabs { open_tab, wait }
import ../player { garden, garden_and_watch, open_paused, read, rest_until_evening }
import ../rules/clock { Day, Time }
import ../rules/spot { at }

with test_tabs

test "a yes to living Monday again doesn't forget Tuesday's deeds" {
  (first, second) = (open_paused(), open_paused())
  garden(first, "Acorn", ["A4"])
  rest_until_evening(first)
  first.click("Live Monday again")
  second.click("Begin Tuesday")
  garden_and_watch(second, "Apple", ["C5"])
  first.click("Go back")
  expect read(second, "#journal b")
    == ["You planted an apple pip at C5.", "You planted an acorn at A4."]
  expect first.is_visible("The week has moved on in another tab, so nothing was undone.")
}

test "a tab that missed the start of a new week doesn't run its Monday down" {
  tab = open_tab("/")
  tab.store(:local, "week", `{"deeds":[],"now":2220}`)
  wait(1.5s)
  tab.store(:local, "week", `{"deeds":[],"now":480}`, is_heard: false)
  wait(3s)
  expect read(tab, "#past .clock p") == ["Monday 08:02"]
}

fn saved_week(acorn: Str, now: Time) -> Text {
  var played = Week(1)
  _ = played.act(1, :plant(:oak, at(acorn)))
  while played.now < now {
    played.sleep()
    played.wait_until(now)
  }

  json.encode(played)
}

// Every way to move the clock without a deed, with an hour when it's offered.
const ways_to_pass_time: List<(Int, List<Text>)> = [
  (9, ["Resume"]),
  (9, ["Wait for a caller"]),
  (14, ["Rest until evening"]),
  (20, ["Begin Wednesday"]),
  (20, ["Live Tuesday again", "Go back"]),
]

test "a tab moves the clock of the week that it shows, and of no other" {
  set_time_limit(120s)
  (o_clock, buttons) = ways_to_pass_time[each(0..ways_to_pass_time.size)]
  time = Day.tuesday.at(o_clock)
  shown = saved_week("A4", time)
  newest = each(
    shown,
    saved_week("B9", time),
    saved_week("A4", Day.monday.at(9)),
    saved_week("A4", Day.monday.dusk()),
    saved_week("A4", Day.thursday.at(9)),
    saved_week("A4", Day.thursday.dusk()),
  )

  tab = open_paused()
  tab.store(:local, "week", shown)
  tab.store(:local, "week", newest, is_heard: false)
  for button in buttons { tab.click(button) }
  wait(1.5s)
  was_changed = tab.stored(:local, "week") != newest
  expect was_changed == (newest == shown)
}
