import test_tabs { css, wait }
import ./page_helpers { carving, open_page, tide_now }

with test_tabs

test "the page opens on a carved cliff, with the water moving" {
  tab = open_page()
  expect tab.count(css(".pocket.vented")) == 3
  expect tab.count(css(".pocket.trapped")) == 1
  before = tab.attribute(css(".surface"), "d")
  wait(1s)
  expect tab.attribute(css(".surface"), "d") != before
}

test "a drag ends the same, whatever a stray finger does in the middle of it" {
  set_time_limit(120s)
  target = css(each("#plot", "#cliff"))
  tab = open_page()
  var endings = List<((Text?, Text?), Text?)>()
  for stray in ["none", "lifted", "canceled"] {
    tab.point_at(target, 200.0, 125.0)
    tab.pointer_down()
    if stray != "none" { tab.finger_down(target, 250.0, 200.0) }
    if stray == "lifted" { tab.finger_up() }
    if stray == "canceled" { tab.cancel_touch() }
    tab.point_at(target, 200.0, 300.0)
    tab.pointer_up()
    is_held = tab.is_visible("Let the tide run")
    endings.push((carving(tab), if is_held { tide_now(tab) } else { none }))
    expect endings.last() == endings[0]
    tab.click(if is_held { "Let the tide run" } else { "Undo" })
  }
}

test "random use doesn't break the page" {
  set_time_limit(240s)
  tab = open_page()
  tab.set_frame_rate(2)
  if each(false, true) { tab.type("Coast", "Three Sisters") }
  tab.run_random_steps(40)
}
