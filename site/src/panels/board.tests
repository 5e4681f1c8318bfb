import test_tabs { css, wait }
import ../player {
  garden, garden_and_watch, open_paused, read, rest_until_evening, shows, store_week, strike_line,
}
import ../rules/clock { Day }
import ../rules/fixtures { idle_week }

with test_tabs

test "people call at their own times, and their places are marked" {
  tab = open_paused()
  expect read(tab, ".notice h3") == ["Edith: shade at B3"]
  garden_and_watch(tab, "Acorn", ["A4"])
  expect read(tab, ".notice h3") == ["Pip: a tree to climb at B7–C9"]
  expect read(tab, ".due") == ["by 20:00"]
  expect read(tab, ".bubble") == ["Pip!"]
  outline =
    ["x", "y", "width", "height"].map(name => tab.attribute(css("#past .zone"), name) else "")
  expect outline == ["0.5", "5.5", "2", "3"]
}

test "after Monday, a hint is out of sight until it's asked for" {
  tab = open_paused()
  rest_until_evening(tab)
  tab.click("Begin Tuesday")
  words = "Plant an apple pip where no shade will ever reach it, then prune it."
  expect read(tab, ".notice h3") == ["Amara: apples at B5–D6"]
  expect not tab.screen().contains(words)
  tab.click("Hint")
  expect tab.screen().contains(words)
}

test "a favor lasts only as long as the thing does, and its notice names the deed" {
  tab = open_paused()
  garden_and_watch(tab, "Acorn", ["C3"])
  expect read(tab, ".favors li") == ["Edith ♥"] and shows(tab, "present", "B3", "happy")
  garden_and_watch(tab, "Dig", ["D3", "H8"])
  expect read(tab, ".favors li").is_empty() and not shows(tab, "present", "B3", "happy")
  expect read(tab, "#board .blame") == [
    "Erased on Monday at 09:00, when you dug a ditch at D3. In 1947 the oak at C3 rotted in the wet ground.",
  ]
  garden_and_watch(tab, "Fill", ["D3"])
  expect read(tab, ".favors li") == ["Edith ♥"] and read(tab, "#board .blame").is_empty()
}

test "a deadline turns red for its last two hours, and then the wish is gone for good" {
  tab = open_paused()
  store_week(tab, idle_week(Day.tuesday.at(13)))
  expect read(tab, "#past .clock p") == ["Tuesday 13:00"]
  expect read(tab, ".due") == ["by 16:00", "by 20:00", "by 20:00"] and read(tab, ".soon").is_empty()
  garden_and_watch(tab, "Apple", ["C5"])
  expect read(tab, ".soon") == ["by 16:00"]
  garden_and_watch(tab, "Apple", ["A2", "A3"])
  garden_and_watch(tab, "Prune", ["C5"])
  expect read(tab, ".favors li").has("Amara gave up")
}

test "a heart is drawn only for a favor that stands, and its owner stands by the thing" {
  tab = open_paused()
  garden_and_watch(tab, "Acorn", ["A4", "B9"])
  garden_and_watch(tab, "Prune", ["B9"])
  expect tab.count(css("#present .heart")) == 2 and shows(tab, "present", "B9", "happy")
  garden_and_watch(tab, "Fell", ["A4"])
  expect tab.count(css("#present .heart")) == 1 and read(tab, ".bubble") == ["Edith?", "Tom!"]
}

test "the next day, an erased favor still names its own deed, below those who are waiting" {
  tab = open_paused()
  garden_and_watch(tab, "Acorn", ["A4"])
  garden_and_watch(tab, "Fell", ["A4"])
  rest_until_evening(tab)
  tab.click("Begin Tuesday")
  garden_and_watch(tab, "Apple", ["C5"])
  expect read(tab, ".notice h3") == ["Amara: apples at B5–D6", "Edith: shade at B3"]
  expect read(tab, "#board .blame")
    == ["Erased on Monday at 09:00, when you felled the tree at A4."]
  expect tab.count(css("#present .villager")) == 2
}

test "the reasons follow the village, behind any ripple, and the ledger keeps the first ones" {
  set_time_limit(120s)
  tab = open_paused()
  store_week(tab, idle_week(Day.tuesday.at(13)))
  garden(tab, "Stone", ["D7", "C1"])
  garden(tab, "Willow", ["D2"])
  garden_and_watch(tab, "Acorn", ["B2"])
  blame = "Erased on Tuesday at 14:00, when you planted a willow at D2."
  both = "{blame} The tree at B2 now shades C1. The tree at D2 now shades C1."
  expect read(tab, "#board .blame") == [both]

  garden(tab, "Fell", ["D2"])
  expect read(tab, "#board.stale .blame") == [both]
  wait(5s)
  expect read(tab, "#board .blame") == ["{blame} The tree at B2 now shades C1."]
  tab.reload()
  tab.click("Pause")
  expect read(tab, "#board .blame") == ["{blame} The tree at B2 now shades C1."]

  // The board has yet to hear of this one, so it isn't left without a reason.
  garden(tab, "Fell", ["B2"])
  expect read(tab, "#board.stale .blame") == ["{blame} The tree at B2 now shades C1."]
  rest_until_evening(tab)
  expect read(tab, "#board .blame") == [] and read(tab, ".favors li").has("Mr. Finch ♥")
  expect read(tab, "#erased .blame") == ["{blame} The tree at D2 now shades C1."]
  expect read(tab, "#granted p").last() == "Restored at 17:00, when you felled the tree at B2."
}

test "a reason goes when it's mended, and comes back if the mend is struck" {
  set_time_limit(120s)
  tab = open_paused()
  for _ in 0..2 { tab.click("Wait for a caller") }
  garden(tab, "Poplar", ["E7"])
  garden(tab, "Stone", ["H9", "E2"])
  garden_and_watch(tab, "Prune", ["E7"])
  blame = "Erased on Monday at 13:00, when you moved a stone from H9 to E2."
  both = "{blame} The water no longer reaches F7. The tree at E7 now stays low."
  expect read(tab, "#board .blame") == [both]
  garden_and_watch(tab, "Stone", ["E2", "H9"])
  expect read(tab, "#board .blame") == ["{blame} The tree at E7 now stays low."]
  strike_line(tab, 1)
  expect read(tab, "#board .blame") == [both]
}
