import ../coasts/presets { Preset }
import ./sketches { honeycomb, sketch, sluiced, warren }

fn states(picture: Str, voice: Size, levels: [Level]) -> List<State> {
  instrument = Organ(sketch(picture))
  levels.map(level => state_of(instrument, instrument.voices[voice], level))
}

test "a voice is open, then awake, and then drowned" {
  expect states("||..\n##..\n....", 0, [2_250_000, 2_750_000, 3_750_000])
    == [:open, :awake(1_500_000, 2), :drowned]
}

test "a voice sleeps if the sea can't reach it, or covers its vent's far end" {
  expect states("||..", 0, [1_000_000]) == [:unreached]
  expect states("#||.\n||#.\n###.\n....", 0, [3_750_000]) == [:blocked]
}

test "of two mouths of one crack, only the nearer to the air sings until their pocket splits" {
  cave = """
    |||||
    ##.#.
    ##...
    .....
    """
  levels: List<Level> = [2_750_000, 3_250_000]
  expect states(cave, 0, levels) == [:awake(1_750_000, 3), :awake(250_000, 3)]
  expect states(cave, 1, levels) == [:joined, :awake(250_000, 5)]
}

fn compare_with_tones(instrument: Organ, voicing: Voicing) {
  for mouth in instrument.voices {
    bars = bars_of(instrument, mouth, voicing)
    for band in 0..band_count {
      surge = Surge { from: band * 500_000, to: band * 500_000 + 250_000, milliseconds: 500 }

      // The other waters are far away, and still.
      away: Level = (band + 12) % band_count * 500_000
      still = Surge { from: away, to: away, milliseconds: 500 }
      surges = for_each_water(it => if it == instrument.source_of(mouth) { surge } else { still })
      sealed = instrument.pockets_at(for_each_water(it => band_of(surges.of(it).to)))
      sung = tones_of(sealed, surges, voicing).filter(tone => tone.mouth == mouth)
      expect bars.filter(bar => bar.lowest <= band <= bar.highest).map(bar => bar.note)
        == sung.map(tone => tone.note)
    }
  }
}

test "the chart has just the voices and notes that are heard at each height" {
  made = each(Preset.gannet_head, :giants_stairs, :cathedral, :three_sisters).coast()
  compare_with_tones(Organ(made.cliff), Voicing {
    tuning: made.tuning,
    is_small_speaker: each(false, true),
  })
}

test "the chart of a generated cliff has just what's heard too" (seed: u32, voicing: Voicing) {
  compare_with_tones(Organ(honeycomb(seed)), voicing)
  compare_with_tones(Organ(warren(seed)), voicing)
}

test "so has the chart of a cliff with bays" (seed: u32, voicing: Voicing) {
  compare_with_tones(Organ(sluiced(warren(seed), seed)), voicing)
}
