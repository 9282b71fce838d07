import test_tabs { BrowserTab, css, wait }
import ../page_helpers {
  becalm, carve_twin_shafts, draw_sluice, open_gated, open_page, stroke, table_column, tide_now,
}

with test_tabs

test "dragging on the chart holds the tide there until it's let go" {
  tab = open_page()
  box = tab.bounding_box(css("#plot"))
  cliff = tab.bounding_box(css("#cliff"))
  expect (box.y, box.height) == (cliff.y, cliff.height)

  tab.point_at(css("#plot"), 100.0, box.height / 2.0)
  tab.pointer_down()
  expect tide_now(tab) == "Tide held at 9.0 m"
  tab.point_at(css("#plot"), 100.0, box.height * 0.75)
  tab.pointer_up()
  tab.point_at(css("#plot"), 100.0, box.height / 2.0)
  wait(1s)
  expect tide_now(tab) == "Tide held at 4.5 m"

  tab.click("Let the tide run")
  expect tide_now(tab) == "Tide 4.5 m and rising"
  wait(1s)
  expect tide_now(tab) == "Tide 4.6 m and rising"
}

test "the arrow keys move the tide, as far as its limit" {
  tab = open_page()
  tab.press_in(css("#plot"), "down")
  expect tide_now(tab) == "Tide held at 5.6 m"
  for _ in 0..30 { tab.press("up") }
  expect tide_now(tab) == "Tide held at 11.0 m"
}

test "a bay's voice has its letter, and its column's mark and lit bar follow its own water" {
  set_time_limit(120s)
  tab = open_gated()
  tab.type("Sluice A late by", "40")
  wait(1900ms)

  // The sea is just under 6.5 m and the bay just over 5.5 m, on a chart that's 18 m high.
  plot = tab.bounding_box(css("#plot"))
  marks = tab.bounding_boxes(css(".level"))
  expect marks.map(
    box => ((plot.y + plot.height - box.y - box.height) / plot.height * 180.0).round()
  ) == [65.0, 55.0]
  lit = tab.bounding_boxes(css(".bar.now"))
  for i, mark in marks {
    expect lit[i].y <= mark.y + mark.height <= lit[i].y + lit[i].height
  }

  expect tab.texts(css(".bar.now")) == ["A3", "G3"]
  expect tab.texts(css(".rank .letter")) == ["A"] == tab.texts(css(".rank:last-child b .letter"))
  expect tab.texts(css("tbody .letter")) == ["A"] == tab.texts(css("tbody tr:last-child .letter"))

  draw_sluice(tab, "C", 14)
  expect tab.texts(css(".rank b .letter")) == ["C", "A"] == tab.texts(css("tbody .letter"))
}

test "on a crowded chart, a column still has its letter at its head" {
  set_time_limit(120s)
  tab = open_gated()
  tab.click("Vent")
  for column in 44..=62 by 2 { stroke(tab, [(column, 33), (column, 18)]) }
  tab.click("Cave")
  stroke(tab, [(42, 17), (62, 17)])
  expect tab.count(css(".rank")) == 12 and tab.bounding_boxes(css(".rank"))[0].width < 20.0
  letters = tab.bounding_boxes(css(".rank b .letter"))
  expect letters.size == 11 and letters.all(box => box.width >= 9.0)
}

test "the pocket counts are for all water at one height, whatever the bays are doing" {
  set_time_limit(120s)
  tab = open_gated()
  tab.type("Sluice A late by", "40")
  wait(2s)
  expect tab.texts(css(".tally")).join("") == "111111222222222222220000"
  expect table_column(tab, "Awake from") == ["3.0 m to 10.0 m", "2.0 m to 10.0 m"]
}

test "the figure is called the tide, and no line runs over the heights" {
  set_time_limit(120s)
  tab = open_page()
  becalm(tab, 600)
  expect tide_now(tab) == "Tide standing at 6.0 m"
  for line in tab.bounding_boxes(css("#waterline, #tide-reach")) {
    expect tab.bounding_boxes(css(".mark")).all(label => label.x + label.width <= line.x)
  }
}

test "over still water, Gannet Head's lit bars have the table's notes" {
  set_time_limit(120s)
  (height, is_small_speaker, expected) =
    each((700, false, "A3 E5 A3 C3"), (740, false, "A3 E6 A3 D3"), (740, true, "A4 E7 A4 D4"))

  tab = open_page()
  if is_small_speaker { tab.click("Small speaker") }
  becalm(tab, height)
  expect table_column(tab, "Note")[1..].join(" ") == expected
  expect tab.texts(css(".rank:not(:first-child) .bar.now")).join(" ") == expected
}

test "at any height, every awake voice's lit bar has the table's note, sounding or not" {
  set_time_limit(240s)
  tab = open_page()
  tab.set_frame_rate(4)
  tab.type("Coast", each("Gannet Head", "Three Sisters"))
  tab.type("Tuning", "Wild (every semitone)")

  // On Three Sisters, swell 2 moves the sea and A, and leaves B and C still.
  for swell in [1, 3] { tab.type("Swell {swell} height", "0") }
  for swell_height in ["0", "30"] {
    tab.type("Swell 2 height", swell_height)
    for meters in [2.4, 3.9, 5.0, 6.3, 7.6] {
      tab.point_at(
        css("#plot"),
        100.0,
        tab.bounding_box(css("#plot")).height * (1.0 - meters / 18.0),
      )
      tab.pointer_down()
      tab.pointer_up()
      for pause in [250ms, 2s] {
        wait(pause)
        expect tab.texts(css(".bar.now")) == table_column(tab, "Note").filter(note => note != "–")
      }
    }
  }
}

// The heights of each match's bottom and top, in half meters on the cliff's own scale.
fn drawn_heights(tab: BrowserTab, selector: Str) -> List<(F64, F64)> {
  cliff = tab.bounding_box(css("#cliff"))
  (seabed, scale) = (cliff.y + cliff.height, 36.0 / cliff.height)
  tab.bounding_boxes(css(selector)).map(
    box => (((seabed - box.y - box.height) * scale).round(), ((seabed - box.y) * scale).round())
  )
}

test "the chart's bars and lines stand at their heights" {
  set_time_limit(120s)
  tab = open_page()
  carve_twin_shafts(tab)
  tab.type("Swell 2 height", "80")
  expect drawn_heights(tab, "#tide-reach") == [(9.0, 14.0)]
  expect drawn_heights(tab, "#swell-reach") == [(7.0, 16.0)]

  // Halfway up rows 6 to 11, the first voice has 9.75, 9.25, 7.75, 5.25, 0.75 and 0.25 m³.
  expect tab.texts(css(".rank:first-child .bar")) == ["A3", "D4", "G5", "E6"]
  expect table_column(tab, "As the water rises")[0] == "A3 D4 G5 E6"
  expect drawn_heights(tab, ".rank:first-child .bar")
    == [(6.0, 9.0), (9.0, 10.0), (10.0, 11.0), (11.0, 12.0)]
  becalm(tab, 500)
  expect drawn_heights(tab, "#waterline") == [(10.0, 10.0)]
  expect drawn_heights(tab, ".pocket") == [(10.0, 12.0), (10.0, 16.0)]
}
