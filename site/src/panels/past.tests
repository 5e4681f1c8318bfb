import test_tabs { css, open_tab, wait }
import ../player { garden, marks, open_paused, open_touch_screen, read, shows }

with test_tabs

test "an acorn in the past is a line of oaks in the present, even after a reload" {
  tab = open_tab("/")
  garden(tab, "Acorn", ["C3"])
  expect read(tab, ".clock b") == ["09:00", "09:00"]
  tab.reload()
  expect shows(tab, "past", "C3", "species-oak") and not shows(tab, "past", "C5", "species-oak")
  expect ["C3", "C5", "C7"].all(plot => shows(tab, "present", plot, "species-oak"))
}

test "a mistake is explained, and costs no time" {
  tab = open_tab("/")
  garden(tab, "Acorn", ["C3", "C3"])
  expect read(tab, "#advice") == ["A tree or a stone is in the way."]
  garden(tab, "Prune", ["C5"])
  expect read(tab, "#advice") == ["No tree grows there in 1927."]
  garden(tab, "Stone", ["C5"])
  expect read(tab, "#advice") == ["There’s no stone there to lift."]
  expect read(tab, "#past .clock b") == ["09:00"]
}

test "a deed on a plot that doesn't suit it is refused, each in its own words" {
  tab = open_paused()
  for (tool, plot, refusal) in [
    ("Acorn", "B3", "Something is built there."),
    ("Dig", "F4", "That’s a water channel. Choose a plot of grass."),
    ("Prune", "H1", "That tree is pruned already."),
    ("Fill", "F4", "The brook’s own bed can’t be filled. A stone will dam it."),
    ("Fill", "C3", "There’s no ditch there to fill."),
  ] {
    garden(tab, tool, [plot])
    expect read(tab, "#advice") == [refusal]
    expect read(tab, "#journal b") == [] and read(tab, "#past .clock b") == ["08:00"]
  }
}

test "diverting the brook turns the mill wheel" {
  tab = open_tab("/")
  garden(tab, "Dig", ["G4", "G6"])
  wait(5s)
  expect not shows(tab, "present", "G5", "turning")
  expect tab.count(css("#present [data-pond]")) == 5
  garden(tab, "Stone", ["E5", "G5", "F5"])
  wait(5s)
  expect shows(tab, "present", "G5", "turning")
  expect tab.count(css("#present [data-pond]")) == 0
}

test "a lifted stone goes back if it's chosen again, or the tool changes" {
  tab = open_tab("/")
  garden(tab, "Stone", ["E5", "E5", "C3"])
  garden(tab, "Stone", ["E5"])
  expect read(tab, "#advice") == ["You’re carrying the stone from E5. Choose where to set it down."]
  tab.click("Dig")
  garden(tab, "Stone", ["C3"])
  expect shows(tab, "past", "E5", "stone") and not shows(tab, "past", "C3", "stone")
  expect read(tab, "#past .clock b") == ["08:00"]
}

test "two tabs that reach for the same stone move it once, and lose no deed" {
  first = open_tab("/")
  second = open_tab("/")
  garden(first, "Stone", ["E5"])
  garden(second, "Stone", ["E5", "C1"])
  first.click(css("#plot-C2"))
  garden(first, "Acorn", ["A4"])
  for tab in [first, second] {
    expect shows(tab, "past", "C1", "stone") and not shows(tab, "past", "C2", "stone")
    expect shows(tab, "past", "A4", "species-oak")
  }
}

test "the arrow keys walk the plots, and stop at the edge" {
  tab = open_tab("/")
  tab.focus(css("#plot-C3"))
  for key in ["left", "left", "left", "down", "enter"] { tab.press(key) }
  expect shows(tab, "past", "A4", "species-oak")
}

test "a finger points with one tap, and plants with a second" {
  tab = open_touch_screen()
  tab.tap(css("#plot-C4"))
  tab.tap(css("#plot-C3"))
  expect read(tab, "#past .label") == ["C3 · tap again"]
  expect not shows(tab, "past", "C3", "tree")
  tab.tap(css("#plot-C3"))
  expect shows(tab, "past", "C3", "tree") and not shows(tab, "past", "C4", "tree")
}

test "pointing at a plot shows where the shade, the acorn and the trunk would fall" {
  tab = open_tab("/")
  tab.hover(css("#plot-C3"))
  expect tab.count(css(".reach")) == 8 and marks(tab, ".reach", "B2") and marks(tab, ".drop", "C5")
  tab.click("Poplar")
  tab.hover(css("#plot-E7"))
  expect tab.count(css(".drop")) == 2 and marks(tab, ".drop", "F7") and marks(tab, ".drop", "G7")
  tab.hover(css("#plot-I7"))
  expect read(tab, ".label") == ["I7 · grass", "I7 · oak"]
}

test "a finger that has been elsewhere has to aim again" {
  tab = open_touch_screen()
  for target in [css("#plot-C3"), "Pause", css("#plot-C3")] { tab.tap(target) }
  expect read(tab, "#journal b") == [] and read(tab, "#past .label") == ["C3 · tap again"]
}

test "Enter doesn't garden one plot while another is marked" {
  tab = open_tab("/")
  tab.focus(css("#plot-C3"))
  tab.hover(css("#plot-B8"))
  tab.press("enter")
  expect read(tab, "#journal b") == [] and read(tab, "#past .label") == ["C3 · grass"]
  tab.press("enter")
  expect read(tab, "#journal b") == ["You planted an acorn at C3."]
}

test "a double click sets a stone down, and doesn't lift it again" {
  tab = open_tab("/")
  garden(tab, "Stone", ["E5"])
  tab.double_click(css("#plot-C1"))
  expect shows(tab, "past", "C1", "stone") and tab.count(css(".lifted")) == 0
}
