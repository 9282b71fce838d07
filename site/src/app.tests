import test_tabs { css, wait }
import ./gestures { open_page }

with test_tabs

test "the page opens on a carved cliff, with the water moving" {
  tab = open_page()
  expect tab.count(css(".pocket.vented")) == 3
  expect tab.count(css(".pocket.trapped")) == 1
  before = tab.attribute(css(".surface"), "d")
  wait(1s)
  expect tab.attribute(css(".surface"), "d") != before
}

test "sound waits to be asked for, and can be turned off and on again" {
  tab = open_page()
  for _ in 0..2 {
    tab.click("Listen")
    wait(500ms)
    tab.click("Mute")
  }

  expect tab.is_visible("Listen") and tab.count(css(".toast")) == 0
}

test "the sea moves in a hidden tab only while someone is listening" {
  is_listening = each(true, false)
  tab = open_page()
  if is_listening { tab.click("Listen") }
  tab.hide()
  before = tab.attribute(css(".surface"), "d")
  wait(1s)
  expect (tab.attribute(css(".surface"), "d") != before) == is_listening
}

test "each voice has a label, and those that are sounding show a note and a draft" {
  tab = open_page()
  wait(500ms)
  expect tab.texts(css(".number")) == ["1", "2", "3", "4", "5"]
  expect tab.texts(css(".sounding .number")) == ["3", "4", "5"]
  expect tab.count(css(".note")) == 3 and tab.count(css(".draft.hooting")) == 3
}
