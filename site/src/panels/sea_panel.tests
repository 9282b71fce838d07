import test_tabs { BrowserTab, css, wait }
import ../page_helpers {
  address_in, becalm, draw_sluice, open_gated, open_page, open_twins, reading, share,
}

with test_tabs

test "each slider changes its own reading, and is one step to undo" {
  tab = open_page()
  before = tab.texts(css(".reading"))
  tab.type("Swell 2 height", "190")
  tab.type("Swell 3 period", "105")
  tab.type("Tide period", "450")
  tab.type("Low water", "420")
  expect tab.texts(css(".reading"))
    == ["1.3 m", "7.0 s", "1.9 m", "4.3 s", "0.3 m", "10.5 s", "4.2 m to 8.5 m", "7.5 min"]
  for _ in 0..4 { tab.click("Undo") }
  expect tab.texts(css(".reading")) == before and tab.is_disabled("Undo")
  expect tab.value("Low water") == "300" and tab.value("Swell 2 height") == "70"
}

test "each control goes from its setting's least to its most" {
  tab = open_gated()
  for (slider, least, most) in [
    ("Swell 1 height", "0", "200"),
    ("Swell 1 period", "20", "160"),
    ("Tide period", "30", "600"),
    ("Sluice A late by", "0", "80"),
  ] {
    expect tab.attribute(slider, "min") == least and tab.attribute(slider, "max") == most
  }

  expect tab.attribute("Low water", "min") == "100" == tab.attribute("Tide height", "aria-valuemin")
  expect tab.attribute("High water", "max")
    == "1100"
    == tab.attribute("Tide height", "aria-valuemax")
}

test "there are always two or three swells" {
  tab = open_page()
  expect not tab.is_visible("Add a third swell")
  tab.click("Remove swell 1")
  expect tab.value("Swell 1 period") == "43" and not tab.is_visible("Remove swell 1")
  tab.click("Add a third swell")
  expect tab.texts(css(".rhythm h2")) == ["Swell 1", "Swell 2", "Swell 3", "Tide"]
}

test "a calm sea is drawn flat at its height and is silent, until a swell comes" {
  tab = open_page()
  becalm(tab, 450)
  expect tab.count(css(".sounding")) == 0
  surface = tab.attribute(css(".surface"), "d") else ""
  expect surface.starts_with("M0.0 270.0L") and surface.ends_with("L110.0 270.0H640")
  tab.type("Swell 1 height", "10")
  wait(1s)
  expect tab.count(css(".sounding")) == 4
}

test "each card draws its own swell" {
  tab = open_page()
  tab.type("Swell 2 height", "10")
  lines = tab.bounding_boxes(css(".rhythm header > svg path"))
  expect lines.size == 3 and lines[0].height > lines[2].height > lines[1].height
}

// A's ticks and lateness, and where the gate is.
fn sluice_a(tab: BrowserTab) -> (List<Bool>, Text, Text?) {
  ticks =
    List.filled_by(tab.count(css(".ticks input")), i => tab.is_checked("Sluice A swell {i + 1}"))
  (ticks, reading(tab, "Sluice A late by"), tab.attribute(css(".gate"), "d"))
}

test "a letter's ticks stay with their swells, and are saved, shared and undone with the coast" {
  set_time_limit(120s)
  tab = open_gated()
  (ticks, lateness, gate) = sluice_a(tab)
  expect ticks == [true, true] and lateness == "2.0 s"
  tab.type("Sluice A late by", "40")
  tab.click("Sluice A swell 2")
  tab.click("Add a third swell")
  tab.click("Remove swell 1")
  expected: (List<Bool>, Text, Text?) = ([false, true], "4.0 s", gate)
  expect sluice_a(tab) == expected
  tab.reload()
  expect sluice_a(tab) == expected

  expect sluice_a(open_page(address: address_in(share(tab)), browser: "friend")) == expected

  tab.click("Start this coast over")
  expect tab.count(css(".gate")) == 0 and tab.count(css(".sluice")) == 0
  tab.click("Undo")
  expect sluice_a(tab) == expected
}

test "a letter keeps its settings while it's off the cliff, and each is one step to undo" {
  tab = open_gated()
  tab.type("Sluice A late by", "73")
  tab.click("Sluice A swell 1")
  changed = sluice_a(tab)
  draw_sluice(tab, "B", 30)
  expect tab.texts(css(".sluice h2")) == ["Sluice B"] and tab.value("Sluice B late by") == "20"
  tab.reload()
  draw_sluice(tab, "A", 30)
  expect sluice_a(tab) == changed and changed.1 == "7.3 s"

  tab.click("Sluice A swell 2")
  tab.type("Sluice A late by", "0")
  tab.click("Undo")
  expect sluice_a(tab).0 == [false, false] and sluice_a(tab).1 == "7.3 s"
  tab.click("Undo")
  expect sluice_a(tab) == changed
}

test "a card names the voices in all of its bays, or says that they have none" {
  tab = open_twins()
  draw_sluice(tab, "B", 14)
  draw_sluice(tab, "B", 30)
  draw_sluice(tab, "A", 36)
  draw_sluice(tab, "B", 38)
  expect tab.texts(css(".sluice p")) == ["No voices yet", "Voices 1 and 2"]
}
