import random
import test_tabs { BrowserTab, css, wait }
import ../player {
  garden, garden_and_watch, let_notices_fade, open_paused, read, store_week, stored_week,
  strike_line,
}

with test_tabs

test "at any pace, the board is behind by no more than the deed that's on its way" {
  set_time_limit(120s)
  var dice = random.new(each(0..3))
  tab = open_paused()
  for o_clock in 8..14 {
    // Edith's oak is planted and felled by turns.
    is_planting = o_clock % 2 == 0
    garden(tab, if is_planting { "Acorn" } else { "Fell" }, ["A4"])
    pause = [0s, 1s, 2s, 5s][dice.below(4)]
    wait(pause)

    has_landed = pause == 5s
    heard_until = if has_landed { o_clock + 1 } else { o_clock }
    expect tab.count(css(".notice, .favors li")) == [8, 9, 12].count(asked => asked <= heard_until)
    expect read(tab, ".favors li").has("Edith ♥") == (is_planting == has_landed)
  }
}

test "the board lags within the week that the deed was done in, even if the tab hadn't seen it" {
  tab = open_paused()
  garden_and_watch(tab, "Apple", ["B1", "C1"])
  innocent_week = stored_week(tab) else panic("nothing is saved")
  tab.store(:local, "week", none)
  garden_and_watch(tab, "Acorn", ["A4"])
  garden_and_watch(tab, "Fell", ["A4"])
  store_week(tab, innocent_week, is_heard: each(true, false))
  garden(tab, "Apple", ["C5"])
  expect read(tab, "#journal b").size == 3 and read(tab, "#board .blame") == []
}

test "another tab's deed brings the board up to date, while the ripple travels on" {
  (first, second) = (open_paused(), open_paused())
  garden(first, "Acorn", ["A4"])
  expect first.count(css(".stale")) == 1 and read(first, ".favors li") == []
  garden(second, "Apple", ["C8"])
  expect first.count(css(".stale")) == 1 and read(first, ".favors li") == ["Edith ♥"]
}

test "a strike brings no news to a tab that was hidden during a ripple" {
  set_time_limit(120s)
  (first, second) = (open_paused(), open_paused())
  garden(first, "Acorn", ["A4"])
  let_notices_fade()
  garden(first, "Fell", ["A4"])
  wait(1s)
  first.hide()
  garden(second, "Apple", ["C8"])
  wait(12s)
  strike_line(second, 1)
  for is_shown in [false, true, true] {
    if is_shown { first.show() }
    expect read(first, ".toast") == [] and read(first, "#score") == ["♥ 0 of 15 wishes"]
    expect read(first, ".is-erased h3") == ["Edith: shade at B3"]
    wait(1s)
  }
}

// Grants, erases or restores Edith's or Pip's favor.
fn meddle(tab: BrowserTab, edit dice: random.Rng) {
  plot = ["A4", "A4", "B9"][dice.below(3)]
  tool = match tab.attribute(css("#plot-{plot}"), "aria-label") {
    some(label) if label.ends_with("grass") => "Acorn"
    some("B9, oak") => "Prune"
    else => "Fell"
  }

  garden(tab, tool, [plot])
}

test "whatever a tab was doing, a strike brings it no notice, and shows it how things stand" {
  set_time_limit(120s)
  var dice = random.new(each(0..12))
  (watcher, striker) = (open_paused(), open_paused())
  for _ in 0..3 {
    watcher.show()
    meddle(watcher, edit dice)
    wait([0s, 1s, 5s][dice.below(3)])
    if dice.below(4) > 0 { watcher.hide() }
    later_deeds = dice.below(3)
    for _ in 0..later_deeds { meddle(striker, edit dice) }
    for _ in 0..max(later_deeds, 1) {
      let_notices_fade()
      strike_line(striker, 1)
      expect read(watcher, ".toast") == []
      expect read(watcher, "#score, #board") == read(striker, "#score, #board")
    }

    watcher.show()
    wait(4s)
    expect read(watcher, ".toast") == []
    expect read(watcher, "#score, #board") == read(striker, "#score, #board")
  }
}
