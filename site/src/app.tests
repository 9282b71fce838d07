import test_tabs { BrowserTab, becomes_true, css, wait }
import ./page_helpers { becalm, carving, open_page, open_phone, point, stroke, table_column }
import ./rules/sketches { twins_code }

with test_tabs

test "the page opens on a carved cliff, with the water moving" {
  tab = open_page()
  expect tab.count(css(".pocket.vented")) == 3
  expect tab.count(css(".pocket.trapped")) == 1
  before = tab.attribute(css(".surface"), "d")
  wait(1s)
  expect tab.attribute(css(".surface"), "d") != before
}

test "sound waits to be asked for, and can be turned off and on again" {
  tab = open_page()
  for _ in 0..2 {
    tab.click("Listen")
    wait(500ms)
    tab.click("Mute")
  }

  expect tab.is_visible("Listen") and tab.count(css(".toast")) == 0
}

test "the sea moves in a hidden tab only while someone is listening" {
  is_listening = each(true, false)
  tab = open_page()
  if is_listening { tab.click("Listen") }
  tab.hide()
  before = tab.attribute(css(".surface"), "d")
  wait(1s)
  expect (tab.attribute(css(".surface"), "d") != before) == is_listening
}

// Any time that the sea loses is time for which notes were played over water that had stopped.
test "while someone is listening the sea keeps time, however seldom the page is drawn" {
  set_time_limit(120s)
  frame_rate: Int? = each(some(1), some(2), some(5), none)
  tab = open_page()
  tab.click("Listen")
  if frame_rate is some(rate) { tab.set_frame_rate(rate) } else { tab.hide() }

  // In a twelfth of its turn, the tide goes halfway from 5.75 m to 8.5 m.
  wait(10s)
  expect tab.texts(css("#tide-now")) == ["Tide 7.1 m and rising"]
}

test "each voice has a label, and those that are sounding show a note and a draft" {
  tab = open_page()
  wait(500ms)
  expect tab.texts(css(".number")) == ["1", "2", "3", "4", "5"]
  expect tab.texts(css(".sounding .number")) == ["3", "4", "5"]
  expect tab.count(css(".note")) == 3 and tab.count(css(".draft.hooting")) == 3
}

fn hint(tab: BrowserTab) -> Text {
  point(tab, 2, 34)
  tab.texts(css("#hint")).join("")
}

test "the hints lead from a bare cliff to a first note" {
  set_time_limit(120s)
  tab = open_page()
  tab.type("Coast", "Bare cliff")
  expect hint(tab).starts_with("Drag from the sea") and tab.is_visible("No voices yet")
  stroke(tab, [(8, 6), (25, 6)])
  expect hint(tab).starts_with("The sea has no air to squeeze")
  stroke(tab, [(25, 6), (25, 18)])
  expect tab.has_text(css("#hint"), "It's silent, since it has no vent to the sky.")
  expect hint(tab).starts_with("The sea can squeeze that air")
  tab.click("Vent")
  stroke(tab, [(25, 16), (25, 33)])
  wait(200ms)
  expect hint(tab).starts_with("Drag from a chamber") and tab.count(css(".sounding")) == 1
}

// Its one voice is awake from 2.5 m to 3.5 m.
const low_cave = "267r4o62r2o60r2v2o1905r"

test "the advice to drag the tide to a voice goes once it's been taken" {
  tab = open_page(address: "/#fog.800-850-120.50-70_10-43.{low_cave}")
  expect tab.has_text(css("#hint"), "The sea never stands where")
  for _ in 0..26 { tab.press_in(css("#plot"), "down") }
  wait(1s)
  expect tab.count(css(".sounding")) == 1 and tab.has_text(css("#hint"), "Drag through the rock")
}

test "a voice that the running tide misses gets advice at just the held heights that miss it too" {
  set_time_limit(120s)
  tab = open_page(address: "/#fog.420-420-120.30-20_20-20.{low_cave}")
  for _ in 0..14 {
    tab.press_in(css("#plot"), "down")
    wait(1s)
    is_heard = becomes_true(2s, () => tab.count(css(".sounding")) > 0)
    expect tab.has_text(css("#hint"), "The sea never stands where") != is_heard
  }
}

// Two shafts, 1 cell wide, rise to rows 11 and 15 from a hall in rows 8 and 9 that's 5 cells wide.
// A shaft in rows 6 and 7 joins that to a tunnel in row 5. The clifftop above is at row 28.
fn carve_twin_shafts(tab: BrowserTab) {
  tab.type("Coast", "Bare cliff")
  tab.click("Small brush")
  stroke(tab, [(9, 5), (22, 5), (22, 8), (20, 8), (24, 8), (24, 15), (24, 9), (20, 9), (20, 11)])
  tab.click("Vent")
  stroke(tab, [(20, 11), (20, 33), (24, 33), (24, 15)])
}

test "the table, the labels and the chart agree with sums done by hand as a pocket splits" {
  set_time_limit(120s)
  tab = open_page()
  carve_twin_shafts(tab)
  expect table_column(tab, "Awake from") == ["3.0 m to 6.0 m", "3.0 m to 8.0 m"]
  expect tab.texts(css(".tally")).join("") == "000000111122111100000000"

  // 13 cells are 6.5 m³. 3000 / √(6.5 × 18) is 277 Hz, and 3000 / √(6.5 × 14) is 314 Hz.
  becalm(tab, 450)
  expect table_column(tab, "Now") == ["Waiting for a wave", "Waiting for a wave"]
  expect table_column(tab, "Note") == ["C4", "D4"]
  expect table_column(tab, "Pocket") == ["6.5 m³", "6.5 m³"]
  expect table_column(tab, "Vent") == ["8.0 m", "6.0 m"]
  expect tab.count(css(".pocket")) == 1

  // The hall is under water. 3000 / √(0.8 × 18) is 791 Hz, and 3000 / √(2.8 × 14) is 479 Hz.
  tab.type("High water", "520")
  becalm(tab, 520)
  expect table_column(tab, "Note") == ["G5", "A4"] == tab.texts(css(".bar.now"))
  expect table_column(tab, "Pocket") == ["0.8 m³", "2.8 m³"]
  expect tab.count(css(".pocket")) == 2

  // The shorter shaft has drowned, and 3000 / √(1.5 × 14) is 655 Hz.
  tab.type("High water", "650")
  becalm(tab, 650)
  expect table_column(tab, "Now") == ["Drowned", "Waiting for a wave"]
  tab.press_in(css("#plot"), "down")
  wait(200ms)
  expect table_column(tab, "Now") == ["Drowned", "Breathing"] and tab.texts(css(".note")) == ["D5"]

  // It settles at 1.7 m³ and 615 Hz, and the minor scale has no D.
  tab.type("Tuning", "Dusk (minor pentatonic)")
  wait(300ms)
  expect tab.texts(css(".note")) == ["C5"] and table_column(tab, "Note") == ["–", "C5"]
  expect table_column(tab, "As the water rises")[0] == "G3 B♭3 C4 G5 E♭6"
}

// The heights of each match's bottom and top, in half meters on the cliff's own scale.
fn drawn_heights(tab: BrowserTab, selector: Str) -> List<(F64, F64)> {
  cliff = tab.bounding_box(css("#cliff"))
  (seabed, scale) = (cliff.y + cliff.height, 36.0 / cliff.height)
  tab.bounding_boxes(css(selector)).map(
    box => (((seabed - box.y - box.height) * scale).round(), ((seabed - box.y) * scale).round())
  )
}

test "the chart's bars and lines stand at their heights" {
  set_time_limit(120s)
  tab = open_page()
  carve_twin_shafts(tab)
  tab.type("Swell 2 height", "80")
  expect drawn_heights(tab, "#tide-reach") == [(9.0, 14.0)]
  expect drawn_heights(tab, "#swell-reach") == [(7.0, 16.0)]

  // Halfway up rows 6 to 11, the first voice has 9.75, 9.25, 7.75, 5.25, 0.75 and 0.25 m³.
  expect tab.texts(css(".rank:first-child .bar")) == ["A3", "D4", "G5", "E6"]
  expect table_column(tab, "As the water rises")[0] == "A3 D4 G5 E6"
  expect drawn_heights(tab, ".rank:first-child .bar")
    == [(6.0, 9.0), (9.0, 10.0), (10.0, 11.0), (11.0, 12.0)]
  becalm(tab, 500)
  expect drawn_heights(tab, "#waterline") == [(10.0, 10.0)]
  expect drawn_heights(tab, ".pocket") == [(10.0, 12.0), (10.0, 16.0)]
}

test "a drag ends the same, whatever a stray finger does in the middle of it" {
  set_time_limit(120s)
  target = css(each("#plot", "#cliff"))
  tab = open_page()
  var endings = List<((Text?, Text?), Text?)>()
  for stray in ["none", "lifted", "canceled"] {
    tab.point_at(target, 200.0, 125.0)
    tab.pointer_down()
    if stray != "none" { tab.finger_down(target, 250.0, 200.0) }
    if stray == "lifted" { tab.finger_up() }
    if stray == "canceled" { tab.cancel_touch() }
    tab.point_at(target, 200.0, 300.0)
    tab.pointer_up()
    is_held = tab.is_visible("Let the tide run")
    endings.push((carving(tab), if is_held { tab.texts(css("#tide-now"))[0] } else { none }))
    expect endings.last() == endings[0]
    tab.click(if is_held { "Let the tide run" } else { "Undo" })
  }
}

test "the page fits a phone" {
  tab = open_page()
  tab.resize(360, 740)
  expect not tab.overflows_horizontally(css("html"))
}

test "on a phone the cliff's words can be read, and the tuning has room for its name" {
  tab = open_phone(each(320, 360, 430, 600), "/")
  tab.type("Coast", "Three Sisters")
  wait(500ms)

  // A line of 11 px type is 12 px high, and the longest tuning needs 220 px with its arrow.
  words = tab.bounding_boxes(css(".number, .note, .plate text"))
  expect words.size == 9 and words.all(box => box.height >= 12.0)
  expect tab.bounding_box("Tuning").width >= 220.0 and not tab.overflows_horizontally(css("html"))
}

test "on a phone an unsteady finger places a sluice" {
  tab = open_phone(360, "/#{twins_code}")
  tab.tap("Sluice")
  tab.tap("B")
  tab.finger_down(css("#cliff"), 305.0, 250.0)
  expect tab.attribute(css(".sights"), "d") == "M305 0V360M0 255H640"
  for (x, y) in [(318.0, 290.0), (296.0, 312.0), (310.0, 350.0)] {
    tab.finger_move(css("#cliff"), x, y)
  }

  tab.finger_up()
  expect tab.texts(css(".sluice h2")) == ["Sluice B"] and tab.texts(css(".sluice p")) == ["Voice 2"]
}

test "random use doesn't break the page" {
  set_time_limit(240s)
  tab = open_page()
  tab.set_frame_rate(2)
  if each(false, true) { tab.type("Coast", "Three Sisters") }
  tab.run_random_steps(40)
}

test "a pit in a tunnel's floor is drawn as a pool, and a closed one isn't" {
  tab = open_page()
  tab.type("Coast", "Bare cliff")
  tab.click("Small brush")
  stroke(tab, [(9, 8), (20, 8), (20, 7)])
  stroke(tab, [(30, 7)])
  expect tab.attribute(css(".pools"), "d") == "M196 279h18v12H196z"
  expect tab.attribute(css(".trapped"), "d") == "M296 279h18v12H296z"

  // The sea is drawn as far as the tunnel's end.
  expect (tab.attribute(css("#tidal-0 path"), "d") else "").contains("M-4 269h218v12")
}

test "Small speaker can be tapped in any window, and doesn't crowd the title" {
  set_time_limit(120s)
  tab = open_phone(320, "/#{twins_code}")
  for i, width in [320, 390, 560, 800, 1060, 1400] {
    tab.resize(width, 500)
    tab.tap("Small speaker")
    expect tab.is_checked("Small speaker") == (i % 2 == 0)
    expect tab.bounding_box(css(".listen label")).height >= 24.0
    expect not tab.overflows_horizontally(css("html")) and not tab.overflows_horizontally(css("h1"))
  }
}
