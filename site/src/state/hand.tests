import random
import test_tabs { css }
import ../player { open_paused, open_touch_screen, read }

with test_tabs

test "a tap or a key gardens exactly when its own plot is the one that's marked" {
  set_time_limit(120s)
  var dice = random.new(each(0..2))
  tab = open_touch_screen()
  tab.set_reduced_motion(true)
  for _ in 0..30 {
    plot = ["C3", "C8"][dice.below(2)]
    target = css("#plot-{plot}")
    mark = read(tab, "#past .label").join("")
    var is_meant = false
    match dice.below(6) {
      0 => tab.hover(target)
      1 => tab.tap(css("h1"))
      2 | 3 => {
        is_meant = mark == "{plot} · tap again"
        tab.tap(target)
      }
      else => if tab.is_focused(target) {
        is_meant = mark.starts_with(plot)
        tab.press(["enter", "space"][dice.below(2)])
      } else {
        tab.focus(target)
      }
    }

    deeds = read(tab, "#journal b").join("")
    expect deeds == if is_meant { "You planted an acorn at {plot}." } else { "" }
    if is_meant { tab.store(:local, "week", none) }
  }
}

test "with any tool, a double click does what one click does" {
  set_time_limit(120s)
  chosen = Tool.all[each(0..Tool.all.size)]
  plot = match chosen {
    :acorn | :poplar | :willow | :apple | :dig => "C3"
    :prune | :fell => "I5"
    :fill => "H4"
    :stone => "E5"
  }

  tab = open_paused()
  var outcomes = List<List<Text>>()
  for is_double in [false, true] {
    tab.store(:local, "week", none)
    tab.click(chosen.title)
    if is_double { tab.double_click(css("#plot-{plot}")) } else { tab.click(css("#plot-{plot}")) }
    outcomes.push(read(tab, "#advice, #journal b"))
  }

  expect outcomes[1] == outcomes[0]
}

test "a quick second click counts if the tool has changed" {
  tab = open_paused()
  tab.click(css("#plot-C3"))
  tab.fire_event(css("#plot-C3"), "click", detail: "2")
  expect tab.count(css(".refused")) == 0
  tab.press("5")
  tab.fire_event(css("#plot-C3"), "click", detail: "3")
  expect read(tab, "#journal b") == ["You pruned the tree at C3.", "You planted an acorn at C3."]
}
