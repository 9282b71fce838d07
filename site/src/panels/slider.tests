// The sliders under a mouse. touches.tests has them under a finger.
import test_tabs { BrowserTab, css }
import ../page_helpers { carving, coast_sliders, open_page, reading, stroke }

with test_tabs

fn voices(tab: BrowserTab) -> Int { tab.count(css(".rank")) }

// Gannet Head, with a sixth voice from the hatched pocket.
fn open_vented() -> BrowserTab {
  tab = open_page()
  tab.resize(1280, 1400)
  tab.click("Vent")
  stroke(tab, [(59, 15), (59, 34)])
  expect voices(tab) == 6
  tab
}

fn point_along(tab: BrowserTab, slider: Str, share: F64) {
  box = tab.bounding_box(slider)
  tab.point_at(slider, 8.0 + (box.width - 16.0) * share, box.height / 2.0)
}

// Drags Gannet Head's first swell from its 1.3 m, and keeps the button down.
fn drag_first_swell(tab: BrowserTab, share: F64) {
  point_along(tab, "Swell 1 height", 0.65)
  tab.pointer_down()
  point_along(tab, "Swell 1 height", share)
}

test "Undo during the drag of a swell's height leaves the vent that was cut before it" {
  set_time_limit(120s)
  tab = open_vented()
  drag_first_swell(tab, 0.95)
  expect reading(tab, "Swell 1 height") == "1.9 m"
  tab.press("ctrl+z")
  point_along(tab, "Swell 1 height", 1.0)
  tab.pointer_up()
  expect voices(tab) == 6 and reading(tab, "Swell 1 height") == "1.3 m"
  if each(false, true) {
    tab.reload()
  } else {
    tab.click("Undo")
    expect voices(tab) == 5
    tab.click("Redo")
  }

  expect voices(tab) == 6 and tab.value("Swell 1 height") == "130"
}

test "a second Undo during a drag is an ordinary one, and the rest of the drag does nothing" {
  set_time_limit(120s)
  tab = open_vented()
  drag_first_swell(tab, 0.95)
  tab.press("ctrl+z")
  expect voices(tab) == 6 and reading(tab, "Swell 1 height") == "1.3 m"
  tab.press("ctrl+z")
  expect voices(tab) == 5
  point_along(tab, "Swell 1 height", 1.0)
  tab.pointer_up()
  expect reading(tab, "Swell 1 height") == "1.3 m"
  tab.click("Redo")
  expect voices(tab) == 6
}

test "Escape leaves a slider's drag alone, and letting go over the cliff carves nothing" {
  set_time_limit(120s)
  tab = open_page()
  tab.resize(1280, 1400)
  uncarved = carving(tab)
  drag_first_swell(tab, 0.9)
  tab.press("escape")
  expect reading(tab, "Swell 1 height") == "1.8 m"

  (slider, cliff) = (tab.bounding_box("Swell 1 height"), tab.bounding_box(css("#cliff")))
  middle = cliff.y + cliff.height / 2.0
  tab.point_at("Swell 1 height", 8.0 + (slider.width - 16.0) * 0.9, middle - slider.y)
  tab.pointer_up()
  expect carving(tab) == uncarved and reading(tab, "Swell 1 height") == "1.8 m"
  tab.press("ctrl+z")
  expect reading(tab, "Swell 1 height") == "1.3 m" and tab.is_disabled("Undo")
}

test "Redo during the drag of high water leaves the vent still to be redone" {
  set_time_limit(120s)
  tab = open_vented()
  tab.click("Undo")
  range = css(`[aria-label="Tide range"]`)
  point_along(tab, range, 0.77)
  tab.pointer_down()
  point_along(tab, range, 0.91)
  expect tab.is_visible("3.0 m to 10.0 m")
  tab.press("ctrl+shift+z")
  point_along(tab, range, 1.0)
  tab.pointer_up()
  expect voices(tab) == 5 and tab.is_visible("3.0 m to 8.5 m")
  tab.click("Redo")
  expect voices(tab) == 6 and tab.value("High water") == "850"
}

// Three Sisters in Dusk, with a step back to Fair and a step on to Fog.
fn open_between_steps() -> BrowserTab {
  tab = open_page()
  tab.resize(1280, 1400)
  tab.type("Coast", "Three Sisters")
  for tuning in ["Dusk (minor pentatonic)", "Fog (hirajoshi)"] { tab.type("Tuning", tuning) }
  tab.click("Undo")
  tab
}

fn coast(tab: BrowserTab) -> (Text, List<Text>, Text?) {
  (tab.value("Tuning"), tab.texts(css(".reading")), tab.stored(:local, "coasts"))
}

// Presses `key` in the middle of a drag on each of the coast's sliders, which the closures make.
pub fn expect_dropped_drags(
  key: Str,
  begin: fn(BrowserTab, Str),
  go_on: fn(BrowserTab, Str),
  end: fn(BrowserTab),
) {
  tab = open_between_steps()
  before = coast(tab)
  for slider in coast_sliders {
    setting = tab.value(slider)
    begin(tab, slider)
    tab.press(key)
    expect coast(tab) == before and tab.value(slider) == setting
    go_on(tab, slider)
    expect coast(tab) == before and tab.value(slider) == setting
    end(tab)
    expect coast(tab) == before and tab.value(slider) == setting
  }

  tab.click("Undo")
  expect tab.value("Tuning") == "fair" and tab.is_disabled("Undo")
  for _ in 0..2 { tab.click("Redo") }
  expect tab.value("Tuning") == "fog" and tab.is_disabled("Redo")
}

test "Undo during any slider's drag leaves the coast and its history as they were" {
  set_time_limit(240s)
  expect_dropped_drags(
    "ctrl+z",
    (tab, slider) => {
      tab.point_at(slider, 20.0, 12.0)
      tab.pointer_down()
      tab.point_at(slider, 40.0, 12.0)
    },
    (tab, slider) => tab.point_at(slider, 70.0, 12.0),
    tab => tab.pointer_up(),
  )
}

test "once a dropped drag has ended, its slider works again" {
  tab = open_between_steps()
  point_along(tab, "Swell 1 height", 0.5)
  tab.pointer_down()
  tab.press("ctrl+z")
  tab.pointer_up()
  tab.press("right")
  expect reading(tab, "Swell 1 height") == "1.7 m"
}

test "Undo is its usual self during the volume's drag, or after a slider has gone in mid-drag" {
  (slider, coast_after) = each(("Volume", "Three Sisters"), ("Sluice A late by", "Gannet Head"))
  tab = open_between_steps()
  point_along(tab, slider, 0.5)
  tab.pointer_down()
  tab.type("Coast", coast_after)
  tab.type("Tuning", "Wild (every semitone)")
  tab.press("ctrl+z")
  expect tab.value("Tuning") != "wild"
}
