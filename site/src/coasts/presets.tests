import ../rules/organ { Organ }
import ../rules/sea { Waves }
import ../rules/tones { tones_of }
import ../rules/vents { Mouth }
import ../rules/water { bands_of }

expect Preset.all.map(preset => Organ(preset.coast().cliff).voices.size) == [5, 7, 5, 0]

test "every voice of every coast hoots within one tide" {
  made = each(Preset.gannet_head, :giants_stairs, :cathedral).coast()
  instrument = Organ(made.cliff)
  var waves = Waves(made.sea), heard = Set<Mouth>()
  for _ in 0..made.sea.tide.period * 10 {
    surges = waves.advance(made.sea, none, 100)
    for tone in tones_of(instrument.pockets_at(bands_of(waves.levels)), surges, made.tuning) {
      if tone.manner == :hooting { heard.add(tone.mouth) }
    }
  }

  expect heard == Set.of(instrument.voices)
}
