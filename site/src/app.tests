import test_tabs { css, open_tab, wait }

with test_tabs

test "the page opens on a carved cliff, with the water moving" {
  tab = open_tab("/")
  expect tab.count(css(".pocket.vented")) == 3
  expect tab.count(css(".pocket.trapped")) == 1
  before = tab.attribute(css(".surface"), "d")
  wait(1s)
  expect tab.attribute(css(".surface"), "d") != before
}

test "sound waits to be asked for, and can be turned off and on again" {
  tab = open_tab("/")
  for _ in 0..2 {
    tab.click("Listen")
    wait(500ms)
    tab.click("Mute")
  }

  expect tab.is_visible("Listen") and tab.count(css(".toast")) == 0
}

test "the sea moves in a hidden tab only while someone is listening" {
  is_listening = each(true, false)
  tab = open_tab("/")
  if is_listening { tab.click("Listen") }
  tab.hide()
  before = tab.attribute(css(".surface"), "d")
  wait(1s)
  expect (tab.attribute(css(".surface"), "d") != before) == is_listening
}
