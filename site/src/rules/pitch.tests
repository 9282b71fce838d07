// 3000 / √(10 × 10) is 300 Hz, which is between D4 and E♭4.
expect name_of(note_for(10_000_000, 8, :wild)) == "D4"
expect name_of(note_for(10_000_000, 8, :dusk)) == "C4"

test "four times the air, or four times the neck, is an octave lower" {
  expect name_of(note_for(40_000_000, 8, :fair)) == "D3"
  expect name_of(note_for(10_000_000, 38, :fair)) == "D3"
}

test "the tiniest and hugest pockets stay within hearing" {
  expect name_of(note_for(1, 1, :wild)) == "E6"
  expect name_of(note_for(700_000_000, 900, :fog)) == "C2"
}

expect hertz(69) == 440.0 and hertz(57) == 220.0

fn scale(tuning: Tuning) -> Text {
  octave: List<Note> = [60, 61, 62, 63, 64, 65, 66, 67, 68, 69, 70, 71]
  octave.filter(note => tuning.has(note)).map(name_of).join(" ")
}

test scale {
  :fair => "C4 D4 E4 G4 A4"
  :dusk => "C4 E♭4 F4 G4 B♭4"
  :fog  => "C4 D4 E♭4 G4 A♭4"
  :wild => "C4 D♭4 D4 E♭4 E4 F4 G♭4 G4 A♭4 A4 B♭4 B4"
}
