import ../rules/pitch { Note }
import ../rules/tones { Manner }

pub fn tone(
  note: Note,
  manner: Manner = :hooting,
  column: Int = 36,
  flow: Int = 2_000_000,
) -> Tone {
  Tone { mouth: Mouth { inside: column, outside: column + 64 }, note, manner, flow }
}

// Xorshift never leaves zero, so this gives one steady value, which has no pitch.
pub const no_noise = Noise { state: 0 }

// Plays a pipe with no hiss, and times the wave that's under way after so many seconds. The result
// is a note's number, with a fraction.
pub fn pitch_after(edit playing: Pipe, seconds: F64, rate: F64) -> F64 {
  var time = 0.0, last = 0.0, began = 0.0
  while time < 1.0 {
    sample = playing.next(0.0, 1.0 / rate)
    if last < 0.0 <= sample {
      crossing = time - sample / (sample - last) / rate
      if crossing > seconds { return 69.0 - 12.0 * (440.0 * (crossing - began)).log2() }
      began = crossing
    }

    (time, last) = (time + 1.0 / rate, sample)
  }

  panic("the pipe is silent")
}

test "a new pipe starts on its note" {
  for note in 36..=100 {
    var playing = Pipe(tone(note))
    expect (pitch_after(edit playing, 0.02, 48_000.0) - F64(note)).abs() < 0.01
  }
}

test "after a tenth of a second, even the longest slide is within a tenth of a semitone" {
  (from, to) = each((100, 48), (36, 100), (88, 36), (36, 88), (79, 62), (62, 79), (37, 36))
  rate = each(22_050.0, 48_000.0, 96_000.0)
  var playing = Pipe(tone(from))
  playing.blow(tone(to))
  expect (pitch_after(edit playing, 0.1, rate) - F64(to)).abs() < 0.1
}

// This needs Small speaker to go off just as the tiniest pocket joins the hugest.
test "a slide from the top of one range to the foot of the other takes a hundredth more" {
  var playing = Pipe(tone(100))
  playing.blow(tone(36))
  expect (pitch_after(edit playing, 0.11, each(22_050.0, 48_000.0, 96_000.0)) - 36.0).abs() < 0.1
}

test "a slide isn't a jump" {
  var playing = Pipe(tone(72))
  playing.blow(tone(84))
  expect 73.0 < pitch_after(edit playing, 0.01, 48_000.0) < 83.0
}

test "a breath's rush of air is at its note" {
  note: Note = each(36, 60, 88, 99, 100)
  rate = each(16_000.0, 24_000.0)
  breath = tone(note, manner: :breathing)

  // Each note is tried in place of the hiss, to see which the pipe lets through best.
  energies = List.filled_by(65, step => {
    var playing = Pipe(breath), energy = 0.0
    for frame in 0..12_000 {
      sample = playing.next((tau * hertz(36 + step) * F64(frame) / rate).sin(), 1.0 / rate)
      energy += sample * sample
    }

    energy
  })

  expect energies.all(energy => energy <= energies[note - 36])
}

test "no note runs away, even at a telephone's sample rate" {
  rate = each(8000.0, 16_000.0, 48_000.0)
  for note in 36..=100 {
    var playing = Pipe(tone(note)), noise = Noise()
    for _ in 0..4000 { expect playing.next(noise.next(), 1.0 / rate).abs() < 4.0 }
  }
}
