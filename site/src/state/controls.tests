import test_tabs { css }
import ../page_helpers { carving, open_page, reading, tide_now }

with test_tabs

test "a drag ends the same, whatever a stray finger does in the middle of it" {
  set_time_limit(120s)
  target = css(each("#plot", "#cliff"))
  tab = open_page()
  var endings = List<((Text?, Text?), Text?)>()
  for stray in ["none", "lifted", "canceled"] {
    tab.point_at(target, 200.0, 125.0)
    tab.pointer_down()
    if stray != "none" { tab.finger_down(target, 250.0, 200.0) }
    if stray == "lifted" { tab.finger_up() }
    if stray == "canceled" { tab.cancel_touch() }
    tab.point_at(target, 200.0, 300.0)
    tab.pointer_up()
    is_held = tab.is_visible("Let the tide run")
    endings.push((carving(tab), if is_held { tide_now(tab) } else { none }))
    expect endings.last() == endings[0]
    tab.click(if is_held { "Let the tide run" } else { "Undo" })
  }
}

test "one Undo drops a stroke and a slider's drag that are under way together, and nothing else" {
  set_time_limit(120s)
  tab = open_page()
  tab.resize(1280, 1400)
  tab.type("Tuning", "Dusk (minor pentatonic)")
  uncarved = carving(tab)
  tab.point_at("Swell 1 height", 20.0, 12.0)
  tab.pointer_down()
  tab.finger_down(css("#cliff"), 415.0, 115.0)
  expect carving(tab) != uncarved and reading(tab, "Swell 1 height") != "1.3 m"

  tab.press("ctrl+z")
  tab.point_at("Swell 1 height", 70.0, 12.0)
  tab.finger_move(css("#cliff"), 445.0, 115.0)
  tab.finger_up()
  tab.pointer_up()
  expect carving(tab) == uncarved and reading(tab, "Swell 1 height") == "1.3 m"
  expect tab.value("Tuning") == "dusk" and tab.is_disabled("Redo")
}

test "Undo is its usual self during a drag on the chart, which goes on" {
  tab = open_page()
  tab.type("Tuning", "Dusk (minor pentatonic)")
  box = tab.bounding_box(css("#plot"))
  tab.point_at(css("#plot"), 100.0, box.height / 2.0)
  tab.pointer_down()
  tab.press("ctrl+z")
  tab.point_at(css("#plot"), 100.0, box.height * 0.75)
  expect tab.value("Tuning") == "fair" and tide_now(tab) == "Tide held at 4.5 m"
}
