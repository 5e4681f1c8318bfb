import test_tabs { css, open_tab, wait }

with test_tabs

test "the same village appears twice, a century apart" {
  tab = open_tab("/")
  expect tab.count(css("#past .building")) == 7 and tab.count(css("#present .building")) == 7
  expect tab.count(css("#past .species-oak")) == 1 and tab.count(css("#present .species-oak")) == 3
  expect tab.count(css("#past .species-poplar")) == 1
  expect tab.count(css("#present .species-poplar")) == 0
}

test "both clocks run, except while the game is paused or out of sight" {
  tab = open_tab("/")
  wait(5.5s)
  expect tab.texts(css(".clock b")) == ["08:05", "08:05"]
  tab.click("Pause")
  wait(1m)
  tab.click("Resume")
  tab.hide()
  wait(60.5s)
  tab.show()
  wait(2s)
  expect tab.texts(css(".clock b")) == ["08:07", "08:07"]
}

test "a second window doesn't hurry the clocks" {
  first = open_tab("/")
  wait(400ms)
  second = open_tab("/")
  wait(10s)
  expect first.texts(css("#past .clock b")) == ["08:10"]
  expect second.texts(css("#past .clock b")) == ["08:10"]
}

test "resting goes to each caller in turn, and then to the evening" {
  tab = open_tab("/")
  tab.double_click("Wait for a caller")
  expect tab.texts(css("#past .clock b")) == ["09:00"]
  tab.click("Wait for a caller")
  expect tab.texts(css("#past .clock b")) == ["12:00"]
  tab.click("Rest until evening")
  wait(1m)
  expect tab.texts(css("#past .clock b")) == ["20:00"]
}
