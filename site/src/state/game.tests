import test_tabs { open_tab, wait }
import ../player { garden, garden_and_watch, open_paused, read, rest_until_evening }

with test_tabs

test "a yes to living Monday again doesn't forget Tuesday's deeds" {
  (first, second) = (open_paused(), open_paused())
  garden(first, "Acorn", ["A4"])
  rest_until_evening(first)
  first.click("Live Monday again")
  second.click("Begin Tuesday")
  garden_and_watch(second, "Apple", ["C5"])
  first.click("Go back")
  expect read(second, "#journal b")
    == ["You planted an apple pip at C5.", "You planted an acorn at A4."]
}

test "a tab that missed the start of a new week doesn't run its Monday down" {
  tab = open_tab("/")
  tab.store(:local, "week", `{"deeds":[],"now":2220}`)
  wait(1.5s)
  tab.store(:local, "week", `{"deeds":[],"now":480}`, is_heard: false)
  wait(3s)
  expect read(tab, "#past .clock p") == ["Monday 08:02"]
}
