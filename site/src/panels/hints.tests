import ../coasts/presets { Preset }
import ../rules/bays { for_each_water }
import ../rules/sketches { at, gate, sketch, twins }

test "a pocket is described by its size and what it lacks" {
  dry = Organ(sketch("||.."))
  levels: Waters<Level> = for_each_water(_ => 0)
  expect describe(dry, at(13, 4), levels)
    == "A pocket of 1.0 m³. It's silent, since the sea isn't moving in it."
  expect describe(dry, at(12, 4), levels) is none
}

test "a voice that the sea never plays gets advice, until the tide goes low enough" {
  instrument = Organ(sketch("||..\n##..\n...."))
  var sea = Preset.bare.coast().sea
  expect (advise(instrument, sea, none) else "").starts_with("The sea never stands where")
  sea.tide.low = 430
  expect advise(instrument, sea, none) is none
}

test "a bay's pocket is described at its own water's level" {
  var carved = twins()
  gate(edit carved, 30, :a)
  levels = Waters<Level> { sea: 6_500_000, a: 5_500_000, b: 0, c: 0 }
  expect describe(Organ(carved), at(41, 11), levels)
    == "A pocket of 18.0 m³. It sounds whenever the water moves."
}

test "a bay's voice gets advice if only a swell that it doesn't tick would reach it" {
  var carved = twins(), sea = Preset.bare.coast().sea
  gate(edit carved, 14, :a)
  sea.tide = Tide { low: 1050, high: 1050, period: 60 }
  expect advise(Organ(carved), sea, none) is none
  sea.swells[0].ticks[0] = false
  expect (advise(Organ(carved), sea, none) else "").starts_with("The sea never stands where")
}
