// A finger on a slider or the chart, which may tap, drag, scroll the page or be interrupted.
import sim { always }
import test_tabs { BrowserTab, css, wait }
import ./page_helpers { becalm, coast_sliders, open_page, open_phone, reading, tide_now }
import ./panels/slider { expect_dropped_drags }

with test_tabs

const chart = "Tide height"

// How many pixels down the chart a height is. The chart is 18 m high.
fn down_to(tab: BrowserTab, meters: F64) -> F64 {
  tab.bounding_box(chart).height * (1.0 - meters / 18.0)
}

// Rests a finger this far along a control, and moves it to each offset in turn. Returns whether the
// page scrolled.
fn swipe(tab: BrowserTab, control: Str, share: F64, offsets: [(F64, F64)]) -> ignorable Bool {
  box = tab.bounding_box(control)
  (x, y) = (box.width * share, box.height / 2.0)
  tab.finger_down(control, x, y)
  top = tab.bounding_box(control).y
  wait(200ms)
  for (across, down) in offsets { tab.finger_move(control, x + across, y + down) }
  tab.finger_up()
  wait(200ms)
  tab.bounding_box(control).y != top
}

test "a swipe up from a slider only scrolls, and a drag along it sets it" {
  set_time_limit(120s)
  tab = open_phone(390, "/")
  for slider in ["Swell 2 period", "High water"] {
    expect swipe(tab, slider, 0.9, [(0.0, -200.0)])
    for _ in 0..2 {
      expect reading(tab, "Swell 2 period") == "4.3 s" and tab.value("Swell 2 period") == "43"
      expect tab.is_visible("3.0 m to 8.5 m") and tab.is_disabled("Undo")
      tab.reload()
    }
  }

  swipe(tab, "Swell 2 period", 0.2, [(200.0, 0.0)])
  expect reading(tab, "Swell 2 period") == "16.0 s"
  tab.click("Undo")
  expect reading(tab, "Swell 2 period") == "4.3 s" and tab.is_disabled("Undo")
}

test "the keys still work a slider that has been scrolled from" {
  tab = open_phone(390, "/")
  expect swipe(tab, "Swell 2 period", 0.9, [(0.0, -200.0)])
  tab.press_in("Swell 2 period", "right")
  expect reading(tab, "Swell 2 period") == "4.4 s"
}

test "a swipe up from the chart stirs neither a running tide nor calm water, and a tap holds the tide" {
  set_time_limit(120s)
  tab = open_phone(390, "/")
  expect swipe(tab, chart, 0.5, [(0.0, -150.0)])
  wait(700ms)
  expect tide_now(tab) == "Tide 5.9 m and rising"

  tab.reload()
  becalm(tab, 300)
  surface = tab.attribute(css(".surface"), "d")
  always(
    () => tab.attribute(css(".surface"), "d") == surface
      and tab.count(css(".sounding")) == 0
      and tide_now(tab) == "Tide standing at 3.0 m",
    () => { expect swipe(tab, chart, 0.5, [(0.0, -200.0)]) },
  )

  tab.finger_down(chart, 200.0, down_to(tab, 6.0))
  tab.finger_up()
  expect tide_now(tab) == "Tide held at 6.0 m"
}

test "a finger that rests on the chart holds the tide at once only where it can't scroll" {
  set_time_limit(120s)
  (width, resting) = each((959, "Tide standing at 3.0 m"), (960, "Tide held at 6.0 m"))
  tab = open_phone(width, "/")
  becalm(tab, 300)
  tab.finger_down(chart, 100.0, down_to(tab, 6.0))
  wait(200ms)
  expect tide_now(tab) == resting
  tab.finger_up()
  expect tide_now(tab) == "Tide held at 6.0 m"
}

test "a finger that sets off sideways drags the tide, which goes back if the touch is canceled" {
  set_time_limit(120s)
  tab = open_phone(390, "/")
  tab.finger_down(chart, 100.0, down_to(tab, 6.0))
  tab.finger_up()
  tab.finger_down(chart, 100.0, down_to(tab, 4.0))
  tab.finger_move(chart, 140.0, down_to(tab, 4.0))
  expect tide_now(tab) == "Tide held at 4.0 m"
  tab.finger_move(chart, 140.0, down_to(tab, 9.0))
  expect tide_now(tab) == "Tide held at 9.0 m"
  tab.cancel_touch()
  expect tide_now(tab) == "Tide held at 6.0 m"
}

const controls = coast_sliders + ["Volume", chart]

// This coast has every kind of slider, and at this width the volume shows too.
fn open_every_control() -> BrowserTab {
  tab = open_phone(600, "/")
  tab.type("Coast", "Three Sisters")
  expect tab.count(css(`[type="range"], [role="slider"]`)) == controls.size
  tab
}

// This leaves room for a swipe down, and gives even the volume some of the page above it.
fn bring_to_top(tab: BrowserTab, control: Str) {
  tab.scroll_by(css("html"), 0.0, tab.bounding_box(control).y - 2.0)
}

// Everything that working a control can change.
fn effects(tab: BrowserTab) -> (List<Text>, Text?, Text?, Text) {
  (
    tab.texts(css(".reading, #tide-now, .sounding")),
    tab.attribute(css(":not([data-letter]) > .surface"), "d"),
    tab.stored(:local, "coasts"),
    tab.value("Volume"),
  )
}

test "no touch that scrolls changes anything, even for a moment, whatever control it begins on" {
  set_time_limit(240s)

  // Chromium both scrolls and slides for a swipe at 45 degrees.
  offsets: List<(F64, F64)> =
    each([(0.0, 100.0)], [(-100.0, 100.0)], [(-10.0, 0.0), (-10.0, 100.0)])

  tab = open_every_control()
  becalm(tab, 600)
  before = effects(tab)
  for control in controls {
    bring_to_top(tab, control)
    always(() => effects(tab) == before, () => { expect swipe(tab, control, 0.8, offsets) })
  }

  // The last step is still the one that stood the tide.
  tab.click("Undo")
  expect tab.is_visible("6.0 m to 8.0 m")
}

fn setting(tab: BrowserTab, control: Str) -> Text {
  if control == chart { tide_now(tab) } else { tab.value(control) }
}

test "a touch that doesn't scroll sets any control, and is one step to undo on a coast's slider" {
  set_time_limit(240s)
  offsets: List<(F64, F64)> = each([], [(8.0, 0.0)], [(40.0, 0.0), (40.0, 60.0)])
  tab = open_every_control()
  for control in controls {
    bring_to_top(tab, control)
    before = setting(tab, control)
    expect not swipe(tab, control, 0.15, offsets)
    expect setting(tab, control) != before
    if control == chart {
      expect setting(tab, chart).starts_with("Tide held at")
    } else if control != "Volume" {
      tab.click("Undo")
      expect setting(tab, control) == before
    }

    expect tab.is_disabled("Undo")
  }
}

test "an interrupted touch doesn't leave the tide held" {
  tab = open_page()
  tab.finger_down(css("#plot"), 100.0, 300.0)
  expect tab.is_visible("Let the tide run")
  tab.cancel_touch()
  expect not tab.is_visible("Let the tide run")
}

test "a slider's change is kept when the touch is interrupted" {
  tab = open_page()
  tab.finger_down("Swell 1 height", 20.0, 8.0)
  tab.finger_move("Swell 1 height", 60.0, 8.0)
  tab.cancel_touch()
  expect tab.value("Swell 1 height") == "80"
  tab.reload()
  expect tab.value("Swell 1 height") == "80"
}

test "however a touch on any slider ends, what the page shows is what's saved" {
  set_time_limit(120s)
  is_canceled = each(true, false)
  tab = open_page()
  tab.resize(1280, 1400)
  for slider in ["Swell 2 height", "Swell 3 period", "Low water", "High water", "Tide period"] {
    before = tab.texts(css(".reading"))
    box = tab.bounding_box(slider)
    tab.finger_down(slider, box.width / 2.0, box.height / 2.0)
    tab.finger_move(slider, box.width / 2.0 + 20.0, box.height / 2.0)
    if is_canceled { tab.cancel_touch() } else { tab.finger_up() }
    shown = tab.texts(css(".reading"))
    tab.reload()
    expect tab.texts(css(".reading")) == shown and shown != before
  }
}

test "Undo or Redo during a touch on any slider leaves the coast and its history as they were" {
  set_time_limit(240s)

  // The second finger has only rested when the key comes.
  (key, across) = each(("ctrl+shift+z", 20.0), ("ctrl+z", 0.0))
  expect_dropped_drags(
    key,
    (tab, slider) => {
      tab.finger_down(slider, 20.0, 12.0)
      tab.finger_move(slider, 20.0 + across, 12.0)
    },
    (tab, slider) => tab.finger_move(slider, 70.0, 12.0),
    tab => tab.finger_up(),
  )
}
