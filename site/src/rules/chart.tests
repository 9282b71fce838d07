import ../coasts/presets { Preset }
import ./sketches { sketch }
import ./tones { Surge, tones_of }

fn states(picture: Str, voice: Size, levels: [Level]) -> List<State> {
  instrument = Organ(sketch(picture))
  levels.map(level => state_of(instrument, instrument.voices[voice], level))
}

test "a voice is open, then awake, and then drowned" {
  expect states("||..\n##..\n....", 0, [2_250_000, 2_750_000, 3_750_000])
    == [:open, :awake(1_500_000, 2), :drowned]
}

test "a voice sleeps if the sea can't reach it, or covers its vent's far end" {
  expect states("||..", 0, [1_000_000]) == [:unreached]
  expect states("#||.\n||#.\n###.\n....", 0, [3_750_000]) == [:blocked]
}

test "the chart has just the voices and notes that are heard at each height" {
  made = each(Preset.gannet_head, :giants_stairs, :cathedral).coast()
  instrument = Organ(made.cliff)
  for mouth in instrument.voices {
    bars = bars_of(instrument, mouth, made.tuning)
    for band in 0..band_count {
      surge = Surge { from: band * 500_000, to: band * 500_000 + 250_000, milliseconds: 500 }
      heard =
        tones_of(instrument.pockets(band), surge, made.tuning).filter(tone => tone.mouth == mouth)
      expect bars.filter(bar => bar.lowest <= band <= bar.highest).map(bar => bar.note)
        == heard.map(tone => tone.note)
    }
  }
}
