// The page in a narrow window.
import test_tabs { css, wait }
import ./page_helpers { open_page, open_phone }
import ./rules/sketches { twins_code }

with test_tabs

test "the page fits a phone" {
  tab = open_page()
  tab.resize(360, 740)
  expect not tab.overflows_horizontally(css("html"))
}

test "on a phone the cliff's words can be read, and the tuning has room for its name" {
  tab = open_phone(each(320, 360, 430, 600), "/")
  tab.type("Coast", "Three Sisters")
  wait(500ms)

  // A line of 11 px type is 12 px high, and the longest tuning needs 220 px with its arrow.
  words = tab.bounding_boxes(css(".number, .note, .plate text"))
  expect words.size == 9 and words.all(box => box.height >= 12.0)
  expect tab.bounding_box("Tuning").width >= 220.0 and not tab.overflows_horizontally(css("html"))
}

test "on a phone an unsteady finger places a sluice" {
  tab = open_phone(360, "/#{twins_code}")
  tab.tap("Sluice")
  tab.tap("B")
  tab.finger_down(css("#cliff"), 305.0, 250.0)
  expect tab.attribute(css(".sights"), "d") == "M305 0V360M0 255H640"
  for (x, y) in [(318.0, 290.0), (296.0, 312.0), (310.0, 350.0)] {
    tab.finger_move(css("#cliff"), x, y)
  }

  tab.finger_up()
  expect tab.texts(css(".sluice h2")) == ["Sluice B"] and tab.texts(css(".sluice p")) == ["Voice 2"]
}

test "Small speaker can be tapped in any window, and doesn't crowd the title" {
  set_time_limit(120s)
  tab = open_phone(320, "/#{twins_code}")
  for i, width in [320, 390, 560, 800, 1060, 1400] {
    tab.resize(width, 500)
    tab.tap("Small speaker")
    expect tab.is_checked("Small speaker") == (i % 2 == 0)
    expect tab.bounding_box(css(".listen label")).height >= 24.0
    expect not tab.overflows_horizontally(css("html")) and not tab.overflows_horizontally(css("h1"))
  }
}
