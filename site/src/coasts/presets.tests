import ../rules/organ { Organ }
import ../rules/sea { Waves }
import ../rules/tones { tones_of }
import ../rules/vents { Mouth }
import ../rules/water { bands_of }

expect Preset.all.map(preset => Organ(preset.coast().cliff).voices.size) == [5, 7, 5, 3, 0]

test "every voice of every coast hoots within one tide" {
  made = each(Preset.gannet_head, :giants_stairs, :cathedral, :three_sisters).coast()
  instrument = Organ(made.cliff)
  var waves = Waves(made.sea), heard = Set<Mouth>()
  for _ in 0..made.sea.tide.period * 10 {
    surges = waves.advance(made.sea, none, 100)
    for tone in tones_of(instrument.pockets_at(bands_of(waves.levels)), surges, made.tuning) {
      if tone.manner == :hooting { heard.add(tone.mouth) }
    }
  }

  expect heard == Set.of(instrument.voices)
}

test "the Three Sisters have a letter each, and answer each other for at least half of the time" {
  made = Preset.three_sisters.coast()
  instrument = Organ(made.cliff)
  expect instrument.voices.map(mouth => instrument.source_of(mouth))
    == [:bay(:a), :bay(:b), :bay(:c)]

  var waves = Waves(made.sea), several = 0, answering = 0
  for _ in 0..made.sea.tide.period * 50 {
    surges = waves.advance(made.sea, none, 20)
    sounding = tones_of(instrument.pockets_at(bands_of(waves.levels)), surges, made.tuning)
    if sounding.size > 1 { several += 1 }
    if Set.of(sounding.map(tone => tone.manner)).size == 2 { answering += 1 }
  }

  expect several > made.sea.tide.period * 25 and 2 * answering >= several
}
