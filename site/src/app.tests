import test_tabs { css, wait }
import ./page_helpers { open_page }

with test_tabs

test "the page opens on a carved cliff, with the water moving" {
  tab = open_page()
  expect tab.count(css(".pocket.vented")) == 3
  expect tab.count(css(".pocket.trapped")) == 1
  before = tab.attribute(css(".surface"), "d")
  wait(1s)
  expect tab.attribute(css(".surface"), "d") != before
}

test "random use doesn't break the page" {
  set_time_limit(240s)
  tab = open_page()
  tab.set_frame_rate(2)
  if each(false, true) { tab.type("Coast", "Three Sisters") }
  tab.run_random_steps(40)
}
