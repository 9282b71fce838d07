// Plays the twins with sluices in their tunnel. Voice 1 is in front of column 30, and 2 is behind.
import test_tabs { BrowserTab, css, wait }
import ../page_helpers { becalm, draw_sluice, open_gated, open_twins, stroke, table_column }

with test_tabs

fn cards(tab: BrowserTab) -> List<Text> { tab.texts(css(".sluice p")) }

// For each voice, whether it's hooting in each tenth of a second.
fn listen(tab: BrowserTab, seconds: Int) -> (List<Bool>, List<Bool>) {
  var first = List<Bool>(), second = List<Bool>()
  for _ in 0..seconds * 10 {
    wait(100ms)
    states = table_column(tab, "Now")
    first.push(states[0] == "Hooting")
    second.push(states[1] == "Hooting")
  }

  (first, second)
}

fn tenths(hoots: [Bool]) -> Int { hoots.count(is_hooting => is_hooting) }

// Each voice's pocket and note.
fn readings(tab: BrowserTab) -> List<Text> {
  (volumes, notes) = (table_column(tab, "Pocket"), table_column(tab, "Note"))
  List.filled_by(2, voice => "{volumes[voice]} {notes[voice]}")
}

test "the twins hoot together, until a sluice that's half a swell late makes them take turns" {
  set_time_limit(120s)
  tab = open_twins()
  together = listen(tab, 8)
  expect together.0 == together.1 and tenths(together.0) == 36 and cards(tab) == []

  draw_sluice(tab, "A", 30)
  expect cards(tab) == ["Voice 2"]
  tab.type("Sluice A late by", "40")
  wait(2s)
  expect readings(tab) == ["14.0 m³ A3", "18.0 m³ G3"]
  wait(4s)
  expect readings(tab) == ["18.0 m³ A3", "14.0 m³ A3"]
  (first, second) = listen(tab, 8)
  expect tenths(first) == 36 and tenths(second) == 36
  for i, is_hooting in first { expect not (is_hooting and second[i]) }
}

test "a bay only hears the swells that it has ticked" {
  set_time_limit(120s)
  tab = open_gated()
  tab.click("Sluice A swell 1")
  wait(1s)
  expect tenths(listen(tab, 8).0) == 36
  expect table_column(tab, "Now")[1] == "Waiting for a wave" and readings(tab)[1] == "16.0 m³ G3"

  tab.type("Swell 2 height", "60")
  wait(1s)
  hoots = listen(tab, 6).1
  expect hoots[..30] == hoots[30..]
  expect List.filled_by(30, i => hoots[i + 1] and not hoots[i]).count(is_start => is_start) == 1
}

test "a bay that's opened has the sea's water, and Undo drops it back at once, in silence" {
  set_time_limit(120s)
  tab = open_gated()
  tab.click("Sluice A swell 1")
  tab.click("Cave")
  tab.click("Small brush")
  stroke(tab, [(30, 5)])
  expect cards(tab) == ["Shuts nothing off"]
  (first, second) = listen(tab, 10)
  expect first == second and tenths(first[20..]) == 36 and readings(tab)[1] == "14.0 m³ A3"

  tab.click("Undo")
  for _ in 0..3 {
    expect table_column(tab, "Now")[1] == "Waiting for a wave" and readings(tab)[1] == "16.0 m³ G3"
    wait(100ms)
  }

  expect cards(tab) == ["Voice 2"]
  tab.click("Vent")
  stroke(tab, [(21, 26), (41, 26)])
  expect cards(tab) == ["Shuts nothing off"]
}

test "a sluice seals a chamber whose door is above the water" {
  tab = open_twins()
  becalm(tab, 220)
  expect table_column(tab, "Now") == ["Open to the sky", "Open to the sky"]
  draw_sluice(tab, "A", 30)
  expect table_column(tab, "Now") == ["Open to the sky", "Waiting for a wave"]
  expect readings(tab)[1] == "38.4 m³ C3"
}

test "a bay sounds as it did when a sluice in front of it lets no swell through" {
  set_time_limit(120s)
  tab = open_gated()
  before = listen(tab, 8).1
  draw_sluice(tab, "C", 14)
  for swell in [1, 2] { tab.click("Sluice C swell {swell}") }
  expect cards(tab) == ["Voice 2", "Voice 1"]
  expect listen(tab, 8).1 == before and tenths(before) == 36
  expect table_column(tab, "Now")[0] == "Waiting for a wave"
}

test "voice 2 goes to the sluice that the sea meets first, and in a tie to the earlier letter" {
  tab = open_twins()
  draw_sluice(tab, "C", 30)
  draw_sluice(tab, "A", 31)
  expect cards(tab) == ["Shuts nothing off", "Voice 2"]
  for _ in 0..2 { tab.click("Undo") }
  for row in [4, 5] {
    draw_sluice(tab, "A", 30)
    tab.click("B")
    stroke(tab, [(30, row)])
    expect cards(tab) == ["Voice 2", "Shuts nothing off"]
  }
}

test "a changed setting moves a bay no faster than 10 m a second" {
  tab = open_gated()
  tab.type("Swell 1 height", "200")
  tab.type("Sluice A late by", "0")
  wait(2s)
  expect readings(tab)[1].starts_with("12.0 m³")

  // It has to go from 7 m to 5 m, and the chamber has 4 m² of floor.
  tab.type("Sluice A late by", "40")
  for volume in ["12.0 m³", "16.0 m³", "20.0 m³"] {
    expect table_column(tab, "Pocket")[1] == volume
    wait(100ms)
  }
}

test "when Undo brings back a sluice and its settings together, its bay is at its level at once" {
  tab = open_gated()
  tab.click("Sluice A swell 1")
  tab.click("Start this coast over")

  // With its first settings, A's water is now at its crest.
  wait(4s)
  tab.click("Undo")
  for _ in 0..3 {
    expect table_column(tab, "Now")[1] == "Waiting for a wave" and readings(tab)[1] == "16.0 m³ G3"
    wait(100ms)
  }
}

test "a bay goes on sounding while it's being dug larger" {
  tab = open_gated()
  wait(2s)
  tab.click("Cave")
  stroke(tab, [(43, 15), (46, 15)])
  expect table_column(tab, "Now")[1] == "Hooting"
}
