import test_tabs { BrowserTab, css }
import ../gestures { open_page, stroke }

with test_tabs

fn voices(tab: BrowserTab) -> Int { tab.count(css(".rank")) }

// Gannet Head, with a sixth voice from the hatched pocket.
fn open_vented() -> BrowserTab {
  tab = open_page()
  tab.resize(1280, 1400)
  tab.click("Vent")
  stroke(tab, [(59, 15), (59, 34)])
  expect voices(tab) == 6
  tab
}

fn point_along(tab: BrowserTab, slider: Str, share: F64) {
  box = tab.bounding_box(slider)
  tab.point_at(slider, 8.0 + (box.width - 16.0) * share, box.height / 2.0)
}

test "Undo during the drag of a swell's height leaves the vent that was cut before it" {
  set_time_limit(120s)
  tab = open_vented()
  point_along(tab, "Swell 1 height", 0.65)
  tab.pointer_down()
  point_along(tab, "Swell 1 height", 0.95)
  expect tab.texts(css(".reading"))[0] == "1.9 m"
  tab.press("ctrl+z")
  point_along(tab, "Swell 1 height", 1.0)
  tab.pointer_up()
  expect voices(tab) == 6 and tab.texts(css(".reading"))[0] == "1.3 m"
  if each(false, true) {
    tab.reload()
  } else {
    tab.click("Undo")
    expect voices(tab) == 5
    tab.click("Redo")
  }

  expect voices(tab) == 6 and tab.value("Swell 1 height") == "130"
}

test "Redo during the drag of high water leaves the vent still to be redone" {
  set_time_limit(120s)
  tab = open_vented()
  tab.click("Undo")
  range = css(`[aria-label="Tide range"]`)
  point_along(tab, range, 0.77)
  tab.pointer_down()
  point_along(tab, range, 0.91)
  expect tab.is_visible("3.0 m to 10.0 m")
  tab.press("ctrl+shift+z")
  point_along(tab, range, 1.0)
  tab.pointer_up()
  expect voices(tab) == 5 and tab.is_visible("3.0 m to 8.5 m")
  tab.click("Redo")
  expect voices(tab) == 6 and tab.value("High water") == "850"
}
