import test_tabs
import ../player { garden, garden_and_watch, go_to, open_paused, read }

with test_tabs

test "the journal gives each deed its time, its consequences and its effect on wishes" {
  tab = open_paused()
  garden(tab, "Acorn", ["C3"])
  garden_and_watch(tab, "Prune", ["C3"])
  expect read(tab, "#journal small") == ["Mon 09:00", "Mon 08:00"]
  expect read(tab, "#journal b") == ["You pruned the tree at C3.", "You planted an acorn at C3."]
  expect read(tab, "#journal .effect") == ["Edith’s wish erased", "Edith’s wish granted"]
  expect read(tab, "#journal p") == [
    "No longer so: In 1962 a jay carried an acorn from C3 to C5.",
    "No longer so: In 1997 a jay carried an acorn from C5 to C7.",
    "In 1962 a jay carried an acorn from C3 to C5.",
    "In 1997 a jay carried an acorn from C5 to C7.",
  ]
}

test "filling a ditch takes back what digging it did" {
  tab = open_paused()
  garden_and_watch(tab, "Dig", ["G4"])
  garden_and_watch(tab, "Fill", ["G4"])
  expect read(tab, "#journal li:first-child b") == ["You filled the ditch at G4."]
  expect read(tab, "#journal li:first-child p").last()
    == "No longer so: In 1947 the oak at I5 rotted in the wet ground."
}

test "a poplar that falls on the mill leaves no log, and the journal, its pin and its label say why" {
  set_time_limit(120s)
  tab = open_paused()
  go_to(tab, 33)
  garden_and_watch(tab, "Poplar", ["B5"])
  fall = "In 2007 the poplar at B5 blew down and left no log, since it hit the mill."
  expect read(tab, "#journal p") == [fall]
  expect read(tab, ".is-waiting h3").has("Gus: a log across the brook at C4–C6")
  tab.click(fall)
  expect read(tab, "#present .label").has("no log: hit the mill")
  garden_and_watch(tab, "Poplar", ["B4"])
  expect read(tab, ".favors li") == ["Gus ♥"]
  expect read(tab, "#journal p")[1] == "In 2007 the poplar at B4 blew down."
}

test "a poplar that falls out of the village leaves no log, and the journal says why" {
  tab = open_paused()
  garden_and_watch(tab, "Poplar", ["H8"])
  expect read(tab, "#journal p")[1]
    == "In 2007 the poplar at H8 blew down and left no log, since it fell out of the village."
  tab.type("Year to look at", "2010")
  expect read(tab, "#present .label").has("no log: fell outside")
}
