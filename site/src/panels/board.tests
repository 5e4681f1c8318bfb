import test_tabs { css }
import ../player { garden_and_watch, open_paused, read, rest_until_evening, shows }

with test_tabs

test "people call at their own times, and their places are marked" {
  tab = open_paused()
  expect read(tab, ".notice h3") == ["Edith: shade at B3"]
  garden_and_watch(tab, "Acorn", ["A4"])
  expect read(tab, ".notice h3") == ["Pip: a tree to climb at B7–C9"]
  expect read(tab, ".due") == ["by 20:00"]
  expect read(tab, ".bubble") == ["Pip!"]
  outline =
    ["x", "y", "width", "height"].map(name => tab.attribute(css("#past .zone"), name) else "")
  expect outline == ["0.5", "5.5", "2", "3"]
}

test "a favor lasts only as long as the thing does, and its notice names the deed" {
  tab = open_paused()
  garden_and_watch(tab, "Acorn", ["C3"])
  expect read(tab, ".favors li") == ["Edith ♥"] and shows(tab, "present", "B3", "happy")
  garden_and_watch(tab, "Dig", ["D3", "H8"])
  expect read(tab, ".favors li").is_empty() and not shows(tab, "present", "B3", "happy")
  expect read(tab, "#board .blame") == [
    "Erased on Monday at 09:00, when you dug a ditch at D3. In 1947 the oak at C3 rotted in the wet ground.",
  ]
  garden_and_watch(tab, "Fill", ["D3"])
  expect read(tab, ".favors li") == ["Edith ♥"] and read(tab, "#board .blame").is_empty()
}

test "a deadline turns red for its last two hours, and then the wish is gone for good" {
  tab = open_paused()
  tab.store(:local, "week", `{"deeds":[],"now":2220}`)
  expect read(tab, "#past .clock p") == ["Tuesday 13:00"]
  expect read(tab, ".due") == ["by 16:00", "by 20:00", "by 20:00"] and read(tab, ".soon").is_empty()
  garden_and_watch(tab, "Apple", ["C5"])
  expect read(tab, ".soon") == ["by 16:00"]
  garden_and_watch(tab, "Apple", ["A2", "A3"])
  garden_and_watch(tab, "Prune", ["C5"])
  expect read(tab, ".favors li").has("Amara gave up")
}

test "a heart is drawn only for a favor that stands, and its owner stands by the thing" {
  tab = open_paused()
  garden_and_watch(tab, "Acorn", ["A4", "B9"])
  garden_and_watch(tab, "Prune", ["B9"])
  expect tab.count(css("#present .heart")) == 2 and shows(tab, "present", "B9", "happy")
  garden_and_watch(tab, "Fell", ["A4"])
  expect tab.count(css("#present .heart")) == 1 and read(tab, ".bubble") == ["Edith?", "Tom!"]
}

test "the next day, an erased favor still names its own deed, below those who are waiting" {
  tab = open_paused()
  garden_and_watch(tab, "Acorn", ["A4"])
  garden_and_watch(tab, "Fell", ["A4"])
  rest_until_evening(tab)
  tab.click("Begin Tuesday")
  garden_and_watch(tab, "Apple", ["C5"])
  expect read(tab, ".notice h3") == ["Amara: apples at B5–D6", "Edith: shade at B3"]
  expect read(tab, "#board .blame")
    == ["Erased on Monday at 09:00, when you felled the tree at A4."]
  expect tab.count(css("#present .villager")) == 2
}
