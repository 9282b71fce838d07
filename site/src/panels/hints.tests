import test_tabs { BrowserTab, becomes_true, css, wait }
import ../coasts/presets { Preset }
import ../page_helpers { open_page, point, stroke }
import ../rules/bays { for_each_water }
import ../rules/letters { PerLetter }
import ../rules/sketches { at, gate, sketch, twins }

test "a pocket is described by its size and what it lacks" {
  dry = Organ(sketch("||.."))
  levels: Waters<Level> = for_each_water(_ => 0)
  expect describe(dry, at(13, 4), levels)
    == "A pocket of 1.0 m³. It's silent, since the sea isn't moving in it."
  expect describe(dry, at(12, 4), levels) is none
}

test "a voice that the sea never plays gets advice, until the tide goes low enough" {
  instrument = Organ(sketch("||..\n##..\n...."))
  var sea = Preset.bare.coast().sea
  expect (advise(instrument, sea, none) else "").starts_with("The sea never stands where")
  sea.tide.low = 430
  expect advise(instrument, sea, none) is none
}

test "a bay's pocket is described at its own water's level" {
  var carved = twins()
  gate(edit carved, 30, :a)
  levels = Waters<Level> { sea: 6_500_000, bays: PerLetter { a: 5_500_000, b: 0, c: 0 } }
  expect describe(Organ(carved), at(41, 11), levels)
    == "A pocket of 18.0 m³. It sounds whenever the water moves."
}

test "a bay's voice gets advice if only a swell that it doesn't tick would reach it" {
  var carved = twins(), sea = Preset.bare.coast().sea
  gate(edit carved, 14, :a)
  sea.tide = Tide { low: 1050, high: 1050, period: 60 }
  expect advise(Organ(carved), sea, none) is none
  sea.swells[0].ticks.set(:a, false)
  expect (advise(Organ(carved), sea, none) else "").starts_with("The sea never stands where")
}

fn hint(tab: BrowserTab) -> Text {
  point(tab, 2, 34)
  tab.texts(css("#hint")).join("")
}

test "the hints lead from a bare cliff to a first note" with test_tabs {
  set_time_limit(120s)
  tab = open_page()
  tab.type("Coast", "Bare cliff")
  expect hint(tab).starts_with("Drag from the sea") and tab.is_visible("No voices yet")
  stroke(tab, [(8, 6), (25, 6)])
  expect hint(tab).starts_with("The sea has no air to squeeze")
  stroke(tab, [(25, 6), (25, 18)])
  expect tab.has_text(css("#hint"), "It's silent, since it has no vent to the sky.")
  expect hint(tab).starts_with("The sea can squeeze that air")
  tab.click("Vent")
  stroke(tab, [(25, 16), (25, 33)])
  wait(200ms)
  expect hint(tab).starts_with("Drag from a chamber") and tab.count(css(".sounding")) == 1
}

// Its one voice is awake from 2.5 m to 3.5 m.
const low_cave = "267r4o62r2o60r2v2o1905r"

test "the advice to drag the tide to a voice goes once it's been taken" with test_tabs {
  tab = open_page(address: "/#fog.800-850-120.50-70_10-43.{low_cave}")
  expect tab.has_text(css("#hint"), "The sea never stands where")
  for _ in 0..26 { tab.press_in(css("#plot"), "down") }
  wait(1s)
  expect tab.count(css(".sounding")) == 1 and tab.has_text(css("#hint"), "Drag through the rock")
}

test "a voice that the running tide misses gets advice at just the held heights that miss it too"
    with test_tabs {
  set_time_limit(120s)
  tab = open_page(address: "/#fog.420-420-120.30-20_20-20.{low_cave}")
  for _ in 0..14 {
    tab.press_in(css("#plot"), "down")
    wait(1s)
    is_heard = becomes_true(2s, () => tab.count(css(".sounding")) > 0)
    expect tab.has_text(css("#hint"), "The sea never stands where") != is_heard
  }
}
