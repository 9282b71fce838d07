// 3000 / √(10 × 10) is 300 Hz, which is between D4 and E♭4.
expect name_of(note_for(10_000_000, 8, :wild)) == "D4"
expect name_of(note_for(10_000_000, 8, :dusk)) == "C4"

test "four times the air, or four times the neck, is an octave lower" {
  expect name_of(note_for(40_000_000, 8, :fair)) == "D3"
  expect name_of(note_for(10_000_000, 38, :fair)) == "D3"
}

test "the tiniest and hugest pockets stay within hearing" {
  expect name_of(note_for(1, 1, :wild)) == "E6"
  expect name_of(note_for(700_000_000, 900, :fog)) == "C2"
}

expect hertz(69) == 440.0 and hertz(57) == 220.0

fn scale(tuning: Tuning) -> Text {
  octave: List<Note> = [60, 61, 62, 63, 64, 65, 66, 67, 68, 69, 70, 71]
  octave.filter(note => tuning.has(note)).map(name_of).join(" ")
}

test scale {
  :fair => "C4 D4 E4 G4 A4"
  :dusk => "C4 E♭4 F4 G4 B♭4"
  :fog  => "C4 D4 E♭4 G4 A♭4"
  :wild => "C4 D♭4 D4 E♭4 E4 F4 G♭4 G4 A♭4 A4 B♭4 B4"
}

// The notes as a pocket shrinks from C2 to E4, with one for each that it has on a large speaker.
fn climb_on_a_small_speaker(tuning: Tuning) -> Text {
  var names = List<Text>()
  for note in 36..=64 {
    if not tuning.has(note) { continue }
    volume = largest_loads[note] / 10
    expect played_note(volume, 8, Voicing { tuning }) == note
    names.push(name_of(played_note(volume, 8, Voicing { tuning, is_small_speaker: true })))
  }

  names.join(" ")
}

test climb_on_a_small_speaker {
  :fair => "C3 D3 E3 G3 A3 C4 D4 E4 G4 A4 C5 D5 E5"
  :dusk => "C3 E♭3 F3 G3 B♭3 C4 E♭4 F4 G4 B♭4 C5 E♭5"
  :fog  => "C3 D3 E♭3 G3 A♭3 C4 D4 E♭4 G4 A♭4 C5 D5 E♭5"
  :wild => "C3 D♭3 D3 E♭3 E3 F3 G♭3 G3 A♭3 A3 B♭3 B3 {scale(:wild)} C5 D♭5 D5 E♭5 E5"
}

test "on a small speaker, the tiniest pocket has E7 and the hugest has C3" {
  voicing = Voicing { tuning: :wild, is_small_speaker: true }
  expect name_of(played_note(1, 1, voicing)) == "E7"
  expect name_of(played_note(700_000_000, 900, voicing)) == "C3"
}
