import test_tabs { BrowserTab, css, wait }
import ../player { garden, garden_and_watch, marks, open_paused, read, shows, store_week }
import ../rules/clock { Day }
import ../rules/fixtures { idle_week }

with test_tabs

test "a ripple runs through the decades, and the wish is granted when it arrives" {
  tab = open_paused()
  tab.set_frame_rate(20)
  garden(tab, "Acorn", ["C3"])
  expect read(tab, "#present h2") == ["1927"] and tab.is_disabled("Wait for a caller")
  wait(1.4s)
  expect shows(tab, "present", "C5", "tree") and not shows(tab, "present", "C7", "tree")
  expect tab.count(css("#present .rings circle")) == 3 and read(tab, ".favors li").is_empty()
  wait(1.6s)
  expect read(tab, "#present h2") == ["2027"] and read(tab, ".favors li") == ["Edith ♥"]
  expect tab.count(css(".rings")) == 0
}

test "the slider shows any year, and cuts a ripple short" {
  tab = open_paused()
  garden(tab, "Poplar", ["E7"])
  expect tab.count(css(".stale")) == 1
  tab.type("Year to look at", "2006")
  wait(5s)
  expect read(tab, "#present hgroup p") == ["21 years ago"] and tab.count(css(".stale")) == 0
  expect shows(tab, "present", "E7", "tree")
  tab.click("Back to 2027")
  expect shows(tab, "present", "E7", "log")
}

test "a pin goes to the year of its event" {
  tab = open_paused()
  garden_and_watch(tab, "Willow", ["C8"])
  expect (tab.attribute(css(".pin.death"), "style") else "").contains("left: 20%")
  tab.click("In 1947 the willow at C8 died of thirst.")
  expect read(tab, "#present h2") == ["1947"] and shows(tab, "present", "C8", "dead-tree")
  expect read(tab, "#present .label") == ["blown down", "too dry"]
}

// The pointer is taken off the plots, so that only events have labels.
fn labels_in(tab: BrowserTab, year: Int) -> List<Text> {
  tab.hover(css("h1"))
  tab.type("Year to look at", "{year}")
  read(tab, "#present .label")
}

test "an event is labeled for 22 years" {
  tab = open_paused()
  garden_and_watch(tab, "Dig", ["G4"])
  expect labels_in(tab, 1946) == ["blown down"]
  expect labels_in(tab, 1947) == ["blown down", "too wet"]
  expect labels_in(tab, 1968) == ["too wet"]
  expect labels_in(tab, 1969) == []
}

test "a poplar that hits the bench leaves no log, and the journal and its label say so" {
  tab = open_paused()
  garden_and_watch(tab, "Poplar", ["A3"])
  expect read(tab, "#journal p")
    == ["In 2007 the poplar at A3 blew down and left no log, since it hit the bench."]
  expect labels_in(tab, 2007) == ["a jay’s acorn", "no log: hit the bench"]
}

test "shade and water are drawn where they really are" {
  tab = open_paused()
  expect tab.attribute(css("#present .running"), "d") == tab.attribute(css("#present .still"), "d")
  garden(tab, "Acorn", ["A4"])
  garden_and_watch(tab, "Stone", ["E5", "E3"])
  expect marks(tab, "#present .shade", "B3") and not marks(tab, "#present .shade", "C3")
  expect not marks(tab, "#past .shade", "B3")
  expect tab.attribute(css("#present .still"), "d") == "M4 0h0M4 0v1M4 1h0"
  expect tab.attribute(css("#present .running"), "d") == ""
}

test "the score and the evening wait for the last ripple" {
  tab = open_paused()
  store_week(tab, idle_week(Day.monday.at(18)))
  garden(tab, "Acorn", ["B9", "A4"])
  expect read(tab, "#score") == ["♥ 0 of 15 wishes"] and read(tab, "#tally").is_empty()
  wait(5s)
  expect read(tab, "#score") == ["♥ 1 of 15 wishes"]
  expect read(tab, "#tally") == ["Favors standing tonight: 1 of 3"]
}

test "if another tab starts over during a ripple, no new deed is blamed for an old loss" {
  (first, second) = (open_paused(), open_paused())
  garden_and_watch(first, "Acorn", ["A4"])
  garden_and_watch(first, "Fell", ["A4"])
  garden(first, "Apple", ["C5"])
  second.click("Start over")
  second.click("Back to Monday")
  garden(first, "Apple", ["B1", "C1"])
  expect read(first, "#board .blame") == []
  expect read(first, ".notice h3") == ["Edith: shade at B3", "Pip: a tree to climb at B7–C9"]
  expect read(first, ".due") == ["by 20:00", "by 20:00"]
}

test "a run of quick deeds hides neither an erased favor nor a new caller" {
  tab = open_paused()
  garden_and_watch(tab, "Acorn", ["A4"])
  garden(tab, "Fell", ["A4"])
  for plot in ["B1", "C1", "D1", "A2"] {
    wait(2s)
    garden(tab, "Apple", [plot])
  }

  expect read(tab, "#score") == ["♥ 0 of 15 wishes"]
  expect read(tab, ".notice h3") == [
    "Pip: a tree to climb at B7–C9",
    "Tom: a log across the brook at F6–F7",
    "Edith: shade at B3",
  ]
}
