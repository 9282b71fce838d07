// The note that a pocket sounds through a vent.

// Notes have their MIDI numbers, from C2 to E6.
const lowest_note = 36
const highest_note = 88
pub type Note = Int where lowest_note <= it <= highest_note

// `steps` has a 1 for each note of the octave that's in the scale, starting from C.
pub table Tuning | label: Str                | steps: Str {
  fair           | "Fair (major pentatonic)" | "101010010100"
  dusk           | "Dusk (minor pentatonic)" | "100101010010"
  fog            | "Fog (hirajoshi)"         | "101100011000"
  wild           | "Wild (every semitone)"   | "111111111111"
}

pub fn Tuning.has(self, note: Note) -> Bool { @steps[note % 12] == '1' }

const names = ["C", "D♭", "D", "E♭", "E", "F", "G♭", "G", "A♭", "A", "B♭", "B"]

const frequencies =
  List.filled_by(highest_note + 1, note => 440.0 * (F64(Int(note) - 69) / 12.0).exp2())

pub fn name_of(note: Note) -> Text { "{names[note % 12]}{note / 12 - 1}" }
pub fn hertz(note: Note) -> F64 { frequencies[note] }

// A pocket rings as a bottle does, at 3000 / √(volume × neck) Hz, with the volume in cubic meters.
// This is that formula turned round: for each note, the largest product that still reaches it.
const largest_loads =
  frequencies.map(frequency => (9e12 / (frequency * frequency)).to_int_clamped(0, Int.max_value()))

// The air just beyond each end of a vent moves with it, and so counts as part of the neck.
const end_correction = 2

// The highest note of the scale that the pocket reaches. Volumes are in milliliters.
pub fn note_for(volume: Int, vent_length: Size, tuning: Tuning) -> Note {
  claim tuning.has(result)

  note_under(volume * (vent_length + end_correction), tuning)
}

fn note_under(load: Int, tuning: Tuning) -> Note {
  claim tuning.has(result) and (result == lowest_note or load <= largest_loads[result])
  claim every note: Note {
    if note > result and tuning.has(note) { load > largest_loads[note] }
  }

  for note in reverse lowest_note..=highest_note {
    if tuning.has(note) and load <= largest_loads[note] { return note }
  }

  lowest_note
}

// With the same vent, a larger pocket never sounds higher.
pub proof fn larger_is_never_higher(small: Int, large: Int, vent_length: Size, tuning: Tuning) {
  require small <= large
  claim note_for(large, vent_length, tuning) <= note_for(small, vent_length, tuning)
}

pub proof fn longer_is_never_higher(volume: Size, short: Size, long: Size, tuning: Tuning) {
  require short <= long
  claim note_for(volume, long, tuning) <= note_for(volume, short, tuning)
}

// A lower note is really played at a lower frequency.
claim every low: Note {
  every high: Note { (low < high) == (hertz(low) < hertz(high)) }
}
