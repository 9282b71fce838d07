import test_tabs { css, wait }
import ../page_helpers { open_page, tide_now }

with test_tabs

test "sound waits to be asked for, and can be turned off and on again" {
  tab = open_page()
  for _ in 0..2 {
    tab.click("Listen")
    wait(500ms)
    tab.click("Mute")
  }

  expect tab.is_visible("Listen") and tab.count(css(".toast")) == 0
}

test "the sea moves in a hidden tab only while someone is listening" {
  is_listening = each(true, false)
  tab = open_page()
  if is_listening { tab.click("Listen") }
  tab.hide()
  before = tab.attribute(css(".surface"), "d")
  wait(1s)
  expect (tab.attribute(css(".surface"), "d") != before) == is_listening
}

// Any time that the sea loses is time for which notes were played over water that had stopped.
test "while someone is listening the sea keeps time, however seldom the page is drawn" {
  set_time_limit(120s)
  frame_rate: Int? = each(some(1), some(2), some(5), none)
  tab = open_page()
  tab.click("Listen")
  if frame_rate is some(rate) { tab.set_frame_rate(rate) } else { tab.hide() }

  // In a twelfth of its turn, the tide goes halfway from 5.75 m to 8.5 m.
  wait(10s)
  expect tide_now(tab) == "Tide 7.1 m and rising"
}
