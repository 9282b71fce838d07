import test_tabs { css, open_tab, wait }

with test_tabs

test "the page opens on a carved cliff, with the water moving" {
  tab = open_tab("/")
  expect tab.count(css(".pocket.vented")) == 3
  expect tab.count(css(".pocket.trapped")) == 1
  before = tab.attribute(css(".surface"), "d")
  wait(1s)
  expect tab.attribute(css(".surface"), "d") != before
}
