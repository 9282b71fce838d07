import test_tabs { css, wait }
import ../gestures { becalm, open_page }

with test_tabs

test "each slider changes its own reading, and is one step to undo" {
  tab = open_page()
  before = tab.texts(css(".reading"))
  tab.type("Swell 2 height", "190")
  tab.type("Swell 3 period", "105")
  tab.type("Tide period", "450")
  tab.type("Low water", "420")
  expect tab.texts(css(".reading"))
    == ["1.3 m", "7.0 s", "1.9 m", "4.3 s", "0.3 m", "10.5 s", "4.2 m to 8.5 m", "7.5 min"]
  for _ in 0..4 { tab.click("Undo") }
  expect tab.texts(css(".reading")) == before and tab.is_disabled("Undo")
  expect tab.value("Low water") == "300" and tab.value("Swell 2 height") == "70"
}

test "there are always two or three swells" {
  tab = open_page()
  expect not tab.is_visible("Add a third swell")
  tab.click("Remove swell 1")
  expect tab.value("Swell 1 period") == "43" and not tab.is_visible("Remove swell 1")
  tab.click("Add a third swell")
  expect tab.texts(css(".rhythm h2")) == ["Swell 1", "Swell 2", "Swell 3", "Tide"]
}

test "a calm sea is drawn flat at its height and is silent, until a swell comes" {
  tab = open_page()
  becalm(tab, 450)
  expect tab.count(css(".sounding")) == 0
  surface = tab.attribute(css(".surface"), "d") else ""
  expect surface.starts_with("M0.0 270.0L") and surface.ends_with("L110.0 270.0H640")
  tab.type("Swell 1 height", "10")
  wait(1s)
  expect tab.count(css(".sounding")) == 4
}

test "each card draws its own swell" {
  tab = open_page()
  tab.type("Swell 2 height", "10")
  lines = tab.bounding_boxes(css(".rhythm header > svg path"))
  expect lines.size == 3 and lines[0].height > lines[2].height > lines[1].height
}

test "a slider's change is kept when the touch is interrupted" {
  tab = open_page()
  tab.finger_down("Swell 1 height", 20.0, 8.0)
  tab.finger_move("Swell 1 height", 60.0, 8.0)
  tab.cancel_touch()
  expect tab.value("Swell 1 height") == "80"
  tab.reload()
  expect tab.value("Swell 1 height") == "80"
}

test "however a touch on any slider ends, what the page shows is what's saved" {
  set_time_limit(120s)
  is_canceled = each(true, false)
  tab = open_page()
  tab.resize(1280, 1400)
  for slider in ["Swell 2 height", "Swell 3 period", "Low water", "High water", "Tide period"] {
    before = tab.texts(css(".reading"))
    box = tab.bounding_box(slider)
    tab.finger_down(slider, box.width / 2.0, box.height / 2.0)
    tab.finger_move(slider, box.width / 2.0 + 20.0, box.height / 2.0)
    if is_canceled { tab.cancel_touch() } else { tab.finger_up() }
    shown = tab.texts(css(".reading"))
    tab.reload()
    expect tab.texts(css(".reading")) == shown and shown != before
  }
}
