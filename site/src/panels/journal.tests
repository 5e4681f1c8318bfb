import test_tabs { css, wait }
import ../player { garden, garden_and_watch, open_paused, read }

with test_tabs

test "the journal gives each deed its time, its consequences and its effect on wishes" {
  tab = open_paused()
  garden(tab, "Acorn", ["C3"])
  garden_and_watch(tab, "Prune", ["C3"])
  expect read(tab, "#journal small") == ["Mon 09:00", "Mon 08:00"]
  expect read(tab, "#journal b") == ["You pruned the tree at C3.", "You planted an acorn at C3."]
  expect read(tab, "#journal .effect") == ["Edith’s wish erased", "Edith’s wish granted"]
  expect read(tab, "#journal p") == [
    "No longer so: In 1962 a jay carried an acorn from C3 to C5.",
    "No longer so: In 1997 a jay carried an acorn from C5 to C7.",
    "In 1962 a jay carried an acorn from C3 to C5.",
    "In 1997 a jay carried an acorn from C5 to C7.",
  ]
}

test "news is announced once, and not again after a reload" {
  tab = open_paused()
  garden_and_watch(tab, "Acorn", ["C3"])
  expect tab.is_visible("Edith has shade, and always did.")
  garden_and_watch(tab, "Fell", ["C3"])
  expect tab.is_visible("Edith’s favor was erased when you felled the tree at C3.")
  garden_and_watch(tab, "Acorn", ["A4"])
  expect tab.is_visible("Edith has shade again.") and tab.count(css(".toast")) == 1
  tab.reload()
  wait(1s)
  expect tab.count(css(".toast")) == 0
}
