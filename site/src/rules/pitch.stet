// The note that a pocket sounds through a vent.

// Notes have their MIDI numbers. A pocket's natural note is from C2 to E6, and Small speaker takes
// that up to E7.
const octave = 12
const lowest_note = 36
pub const highest_natural_note = 88
const highest_note = highest_natural_note + octave
pub type Note = Int where lowest_note <= it <= highest_note

// `steps` has a 1 for each note of the octave that's in the scale, starting from C.
pub table Tuning | label: Str                | steps: Str {
  fair           | "Fair (major pentatonic)" | "101010010100"
  dusk           | "Dusk (minor pentatonic)" | "100101010010"
  fog            | "Fog (hirajoshi)"         | "101100011000"
  wild           | "Wild (every semitone)"   | "111111111111"
}

pub fn Tuning.has(self, note: Note) -> Bool { @steps[note % 12] == '1' }

const names = ["C", "D♭", "D", "E♭", "E", "F", "G♭", "G", "A♭", "A", "B♭", "B"]

const frequencies =
  List.filled_by(highest_note + 1, note => 440.0 * (F64(Int(note) - 69) / 12.0).exp2())

pub fn name_of(note: Note) -> Text { "{names[note % 12]}{note / 12 - 1}" }
pub fn hertz(note: Note) -> F64 { frequencies[note] }

// A pocket sounds as a bottle does, at 3000 / √(volume × neck) Hz, with the volume in cubic meters.
// This is that formula turned round: for each note, the largest product that still reaches it.
const largest_loads =
  frequencies.map(frequency => (9e12 / (frequency * frequency)).to_int_clamped(0, Int.max_value()))

// The air just beyond each end of a vent moves with it, and so counts as part of the neck.
const end_correction = 2

// The highest note of the scale that the pocket reaches. Volumes are in milliliters.
fn note_for(volume: Int, vent_length: Size, tuning: Tuning) -> Note {
  claim tuning.has(result) and result <= highest_natural_note

  note_under(volume * (vent_length + end_correction), tuning)
}

fn note_under(load: Int, tuning: Tuning) -> Note {
  claim tuning.has(result) and (result == lowest_note or load <= largest_loads[result])
  claim result <= highest_natural_note
  claim every note: Note {
    if result < note <= highest_natural_note and tuning.has(note) { load > largest_loads[note] }
  }

  for note in reverse lowest_note..=highest_natural_note {
    if tuning.has(note) and load <= largest_loads[note] { return note }
  }

  lowest_note
}

// All that decides a note, apart from the pocket and its vent.
pub data Voicing { tuning: Tuning, is_small_speaker: Bool = false }

pub fn played_note(volume: Int, vent_length: Size, voicing: Voicing) -> Note {
  claim voicing.tuning.has(result)
  claim if voicing.is_small_speaker {
    hertz(result) > 130.8
  } else {
    result == note_for(volume, vent_length, voicing.tuning)
  }

  note = note_for(volume, vent_length, voicing.tuning)
  if voicing.is_small_speaker { note + octave } else { note }
}

// With Small speaker on, every note is exactly an octave above its note with the switch off.
pub proof fn small_speaker_is_an_octave_up(volume: Int, vent_length: Size, tuning: Tuning) {
  spec off = played_note(volume, vent_length, Voicing { tuning, is_small_speaker: false })
  spec on = played_note(volume, vent_length, Voicing { tuning, is_small_speaker: true })
  claim on == off + 12
  claim 36 <= off <= 88 and 48 <= on <= 100
}

// With the same vent, a larger pocket never sounds higher.
pub proof fn larger_is_never_higher(small: Int, large: Int, vent_length: Size, voicing: Voicing) {
  require small <= large
  claim played_note(large, vent_length, voicing) <= played_note(small, vent_length, voicing)
}

pub proof fn longer_is_never_higher(volume: Size, short: Size, long: Size, voicing: Voicing) {
  require short <= long
  claim played_note(volume, long, voicing) <= played_note(volume, short, voicing)
}

// A lower note is really played at a lower frequency.
claim every low: Note {
  every high: Note { (low < high) == (hertz(low) < hertz(high)) }
}
