import test_tabs { css, open_tab }

with test_tabs

test "the same village appears twice, a century apart" {
  tab = open_tab("/")
  expect tab.count(css("#past .building")) == 7 and tab.count(css("#present .building")) == 7
  expect tab.count(css("#past .species-oak")) == 1 and tab.count(css("#present .species-oak")) == 3
  expect tab.count(css("#past .species-poplar")) == 1
  expect tab.count(css("#present .species-poplar")) == 0
}
