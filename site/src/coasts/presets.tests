import ../rules/lineup { Lineup }
import ../rules/organ { Organ }
import ../rules/pitch { Tuning, Voicing }
import ../rules/sea { Waves }
import ../rules/tones { Tone, tones_of }
import ../rules/vents { Mouth }
import ../rules/water { bands_of }

expect Preset.all.map(preset => Organ(preset.coast().cliff).voices.size) == [5, 7, 5, 3, 0]

test "every voice of every coast hoots within one tide" {
  made = each(Preset.gannet_head, :giants_stairs, :cathedral, :three_sisters).coast()
  instrument = Organ(made.cliff)
  voicing = Voicing { tuning: made.tuning }
  var waves = Waves(made.sea), heard = Set<Mouth>()
  for _ in 0..made.sea.tide.period * 10 {
    surges = waves.advance(made.sea, Lineup(), none, 100)
    for tone in tones_of(instrument.pockets_at(bands_of(waves.levels)), surges, voicing) {
      if tone.manner == :hooting { heard.add(tone.mouth) }
    }
  }

  expect heard == Set.of(instrument.voices)
}

test "the Three Sisters have a letter each, and answer each other for at least half of the time" {
  made = Preset.three_sisters.coast()
  instrument = Organ(made.cliff)
  voicing = Voicing { tuning: made.tuning }
  expect instrument.voices.map(mouth => instrument.source_of(mouth))
    == [:bay(:a), :bay(:b), :bay(:c)]

  var waves = Waves(made.sea), several = 0, answering = 0
  for _ in 0..made.sea.tide.period * 50 {
    surges = waves.advance(made.sea, Lineup(), none, 20)
    sounding = tones_of(instrument.pockets_at(bands_of(waves.levels)), surges, voicing)
    if sounding.size > 1 { several += 1 }
    if Set.of(sounding.map(tone => tone.manner)).size == 2 { answering += 1 }
  }

  expect several > made.sea.tide.period * 25 and 2 * answering >= several
}

test "over a whole tide, Small speaker raises every note an octave, and changes nothing else" {
  made = each(Preset.gannet_head, :giants_stairs, :cathedral, :three_sisters).coast()
  tuning = each(Tuning.fair, :dusk, :fog, :wild)
  instrument = Organ(made.cliff)
  var waves = Waves(made.sea), compared = 0
  for _ in 0..made.sea.tide.period * 2 {
    surges = waves.advance(made.sea, Lineup(), none, 500)
    sealed = instrument.pockets_at(bands_of(waves.levels))
    off = tones_of(sealed, surges, Voicing { tuning })
    on = tones_of(sealed, surges, Voicing { tuning, is_small_speaker: true })
    expect on.size == off.size
    for i, tone in on {
      expect tone.note >= 48 and tone == Tone { ..off[i], note: off[i].note + 12 }
    }

    compared += on.size
  }

  expect compared > 0
}
