import ../coasts/presets { Preset }
import ../rules/sketches { at, sketch }

test "a pocket is described by its size and what it lacks" {
  dry = Organ(sketch("||.."))
  expect describe(dry, at(13, 4), 0)
    == "A pocket of 1.0 m³. It's silent, since the sea isn't moving in it."
  expect describe(dry, at(12, 4), 0) is none
}

test "a voice that the sea never plays gets advice, until the tide goes low enough" {
  instrument = Organ(sketch("||..\n##..\n...."))
  var sea = Preset.bare.coast().sea
  expect (advise(instrument, sea, none) else "").starts_with("The sea never stands where")
  sea.tide.low = 430
  expect advise(instrument, sea, none) is none
}
