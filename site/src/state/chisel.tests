import test_tabs { css }
import ../page_helpers { carving, count_trapped, open_page, point, stroke }

with test_tabs

test "a new cave is trapped air until it has a vent, and is again once that's plugged" {
  tab = open_page()
  stroke(tab, [(41, 24), (43, 24)])
  expect count_trapped(tab) == 2
  tab.click("Vent")
  expect tab.is_disabled("Large brush")
  stroke(tab, [(42, 24), (45, 34)])
  expect count_trapped(tab) == 1
  tab.press("f")
  stroke(tab, [(41, 28), (46, 28)])
  expect count_trapped(tab) == 2
}

test "a whole stroke is one step to undo, and one that carves nothing is none" {
  tab = open_page()
  before = carving(tab)
  stroke(tab, [(3, 33), (20, 34)])
  expect tab.is_disabled("Undo")
  stroke(tab, [(41, 24), (43, 24), (44, 26)])
  after = carving(tab)
  tab.click("Undo")
  expect carving(tab) == before and before != after and tab.is_disabled("Undo")
  tab.press("ctrl+shift+z")
  expect carving(tab) == after and tab.is_disabled("Redo")
}

test "Escape or Undo in the middle of a stroke drops that stroke alone" {
  tab = open_page()
  stroke(tab, [(56, 24)])
  before = carving(tab)
  point(tab, 41, 24)
  tab.pointer_down()
  expect carving(tab) != before
  tab.press(each("escape", "ctrl+z"))
  point(tab, 44, 24)
  tab.pointer_up()
  expect carving(tab) == before
}

test "a stroke doesn't carve while it's outside the picture" {
  tab = open_page()
  stroke(tab, [(60, 25), (66, 25), (66, 20), (62, 20)])
  expect count_trapped(tab) == 3
}

test "a second finger doesn't carve, and an interrupted touch is dropped" {
  tab = open_page()
  before = carving(tab)
  tab.finger_down(css("#cliff"), 415.0, 115.0)
  tab.finger_down(css("#cliff"), 565.0, 115.0, finger: 2)
  expect count_trapped(tab) == 2
  tab.cancel_touch()
  expect carving(tab) == before and tab.is_disabled("Undo")
}

test "a stroke outlasts a palm that touches the cliff and is rejected" {
  tab = open_page()
  point(tab, 41, 24)
  tab.pointer_down()
  tab.finger_down(css("#cliff"), 565.0, 115.0)
  tab.cancel_touch()
  tab.pointer_up()
  expect count_trapped(tab) == 2
}

test "the keyboard carves as the pointer does" {
  tab = open_page()
  tab.press_in(css("#cliff"), "up")
  for key in ["up", "left", "space", "shift+up"] { tab.press(key) }
  other = open_page(browser: "other")
  stroke(other, [(31, 20), (31, 21)])
  expect carving(tab) == carving(other) and count_trapped(tab) == 2
}

test "Space doesn't dig a hole after the pointer has left the cliff" {
  tab = open_page()
  stroke(tab, [(41, 24)])
  before = carving(tab)
  tab.hover("Share")
  tab.press("space")
  expect carving(tab) == before
}

test "a key only carves where the cursor was showing" {
  key = each("space", "shift+up", "shift+down", "shift+left", "shift+right")
  tab = open_page()
  before = carving(tab)
  tab.focus(css("#cliff"))
  for _ in 0..2 {
    was_showing = tab.count(css(".cursor")) == 1
    tab.press(key)
    expect (carving(tab) != before) == was_showing and tab.count(css(".cursor")) == 1
  }
}
