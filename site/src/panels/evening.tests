import test_tabs { css, open_tab, wait }
import ../player {
  garden, garden_and_watch, open_paused, perform, read, rest_until_evening, shows, store_week,
}
import ../rules/clock { day_of, hour }
import ../rules/first_village { first_answers }
import ../rules/fixtures { idle_week, old_gardeners_way, rest_until, well_played }
import ../rules/puzzle { Puzzle }

with test_tabs

test "the evening lists what was granted, erased and left unanswered" {
  tab = open_paused()
  garden(tab, "Acorn", ["A4", "C8"])
  garden(tab, "Prune", ["C8"])
  garden(tab, "Poplar", ["D8"])
  rest_until_evening(tab)
  expect read(tab, "#tally") == ["Favors standing tonight: 1 of 3"]
  expect read(tab, "#granted p") == [
    "Granted at 08:00, when you planted an acorn at A4.",
    "Granted at 10:00, when you pruned the tree at C8.",
  ]
  expect read(tab, "#erased b") == ["Pip: a tree to climb at B7–C9"]
  expect read(tab, "#erased p") == [
    "Erased on Monday at 11:00, when you planted a poplar at D8. In 1964 the oak at C8 died in the shade of the poplar at D8.",
  ]
  expect read(tab, "#erased .badge").is_empty()
  expect read(tab, "#missed b") == ["Tom: a log across the brook at F6–F7"]

  tab.click("Begin Tuesday")
  expect read(tab, "#score") == ["♥ 1 of 15 wishes"]
  expect read(tab, ".favors li") == ["Edith ♥", "Tom gave up"]
  garden(tab, "Fell", ["D8", "A4"])
  garden(tab, "Acorn", ["A4"])
  rest_until_evening(tab)
  expect read(tab, "#granted p") == [
    "Restored at 08:00, when you felled the tree at D8.",
    "Restored at 10:00, when you planted an acorn at A4.",
  ]
  expect read(tab, "#erased strong") == ["felled the tree at A4"]
  expect read(tab, "#erased .badge") == ["since restored"]
}

test "a thing that's made ahead is granted at the asking, and credited to no deed" {
  tab = open_paused()
  garden_and_watch(tab, "Poplar", ["E7"])
  expect read(tab, "#journal b, #journal .effect") == ["You planted a poplar at E7."]
  tab.click("Wait for a caller")
  expect read(tab, "#past .clock b") == ["12:00"] and read(tab, "#score") == ["♥ 1 of 15 wishes"]
  expect tab.is_visible("Tom has a log across the brook, and always did.")
  rest_until_evening(tab)
  expect read(tab, "#granted h3, #granted b, #granted p")
    == ["Wishes granted", "Tom: a log across the brook at F6–F7", "It was there before they asked."]
}

test "nothing can be done after dark, and a stone lifted at dusk stays where it was" {
  tab = open_paused()
  garden(tab, "Stone", ["E5"])
  rest_until_evening(tab)
  expect read(tab, "#granted p") == ["None today."]
  tab.click("Look around")
  tab.click(css("#plot-C3"))
  expect read(tab, "#advice") == ["It’s too dark to garden."]
  tab.click("Open the ledger")
  tab.click("Begin Tuesday")
  tab.click(css("#plot-C3"))
  expect shows(tab, "past", "E5", "stone") and read(tab, "#journal b").is_empty()
}

test "a day can be lived again and the week begun again, but only after asking" {
  tab = open_paused()
  garden(tab, "Acorn", ["A4"])
  rest_until_evening(tab)
  tab.click("Begin Tuesday")
  garden(tab, "Fell", ["A4"])
  rest_until_evening(tab)
  tab.click("Live Tuesday again")
  tab.click("Go back")
  tab.click("Start over")
  tab.press("escape")
  expect read(tab, "#past .clock p") == ["Tuesday 08:00"]
  expect read(tab, "#journal b") == ["You planted an acorn at A4."]

  garden(tab, "Apple", ["C5"])
  tab.click("Start over")
  tab.click("Back to Monday")
  expect read(tab, "#present h2") == ["2027"] and read(tab, "#journal b").is_empty()
  expect read(tab, ".notice h3") == ["Edith: shade at B3"]
}

test "a perfect week can be played from start to finish" {
  set_time_limit(120s)
  tab = open_paused()
  for day in Day.all {
    for answer in first_answers.filter(answer => day_of(answer.wish.asked) == day) {
      for action in answer.actions { perform(tab, action) }
    }

    rest_until_evening(tab)
    expect read(tab, "#granted b").size == 3 and read(tab, "#erased b").is_empty()
    if day.next() is some(tomorrow) { tab.click("Begin {tomorrow.title}") }
  }

  expect read(tab, "#tally") == ["Favors standing tonight: 15 of 15"]
  expect tab.has_text(css("#verdict"), "always been perfect. You erased 0 favors")
  expect tab.count(css("#present .happy")) == 15
}

test "a week in which every wish stands isn't called perfect if a favor was erased on the way" {
  set_time_limit(120s)
  tab = open_paused()
  store_week(tab, well_played(1, Day.friday.at(13)))
  garden(tab, "Fell", ["A4"])
  garden_and_watch(tab, "Acorn", ["A4"])
  expect read(tab, "#journal small")[..2] == ["Fri 14:00", "Fri 13:00"]
  expect read(tab, "#journal .effect")[..2] == ["Edith’s wish restored", "Edith’s wish erased"]
  expect tab.is_visible("Nobody is waiting for anything just now.")
  rest_until_evening(tab)
  expect read(tab, "#verdict") == [
    "The week is over, and every wish stands. A few people have the oddest dreams. You erased 1 favor along the way.",
  ]
}

test "the verdict goes by how many favors stand" {
  set_time_limit(120s)
  (last_pleased, standing, verdict) = each(
    ("Mabel", 11, "Under the trees, they drink to whoever planted all this."),
    ("Dr. Osei", 10, "They say that the old gardener meant well."),
    ("Noor", 5, "They say that the old gardener meant well."),
    ("Amara", 4, "They say that the old gardener was no help to anyone."),
  )

  last_step = old_gardeners_way(Puzzle(1)).last_where(step => step.wish.asker == last_pleased)
    else panic("nobody has that name")
  var week = well_played(1, last_step.deed.at + hour)
  rest_until(edit week, Day.friday.dusk())
  tab = open_paused()
  store_week(tab, week)
  expect read(tab, "#tally, #verdict") == [
    "Favors standing tonight: {standing} of 15",
    "The week is over. {verdict} You erased 0 favors along the way.",
  ]
}

test "a poor week gets a poor verdict, and can be played again" {
  tab = open_paused()
  garden(tab, "Acorn", ["A4"])
  garden(tab, "Fell", ["A4"])
  for day in Day.all {
    rest_until_evening(tab)
    if day.next() is some(tomorrow) { tab.click("Begin {tomorrow.title}") }
  }

  expect read(tab, "#verdict") == [
    "The week is over. They say that the old gardener was no help to anyone. You erased 1 favor along the way.",
  ]
  tab.click("Play again")
  tab.click("Back to Monday")
  expect read(tab, "#past .clock p") == ["Monday 08:00"]
}

test "dusk doesn't bury the question about starting over" {
  tab = open_tab("/")
  store_week(tab, idle_week(Day.monday.at(19) + 55))
  tab.click("Start over")
  wait(10s)
  tab.click("Cancel")
  expect tab.is_visible("Monday evening")
}

test "however the evening comes, its ledger waits for any dialog that's open" {
  (opener, closer) =
    each(("Start over", "Cancel"), ("Almanac", "Close"), ("Village 1", "Stay here"))
  tab = open_paused()
  store_week(tab, idle_week(Day.monday.at(19) + 55))
  is_by_last_deed = each(true, false)
  if is_by_last_deed { garden(tab, "Acorn", ["A4"]) }
  tab.click(opener)
  if not is_by_last_deed { store_week(tab, idle_week(Day.monday.dusk())) }
  wait(10s)
  expect read(tab, "#past .clock b") == ["20:00"] and tab.count(css("dialog")) == 1
  tab.click(closer)
  expect tab.is_focused(css("#evening-title"))

  // Once it has been put down, it stays down.
  for button in ["Look around", opener, closer] { tab.click(button) }
  expect tab.count(css("dialog")) == 0
}
