// Voices that share a note.
import math { tau }
import ../rules/pitch { Note, hertz }
import ../rules/tones { Manner, Tone }
import ./synth { Synth, amount_of, cue, rate, tone }

const a3 = 57
const c4 = 60
const d4 = 62

// What one vent plays. `line` has each note or rest, in order, with the millisecond that it begins.
data Part {
  column: Int,
  line: List<(Int, Note?)>,
  flow: Int = 2_000_000,
  manner: Manner = :hooting,
}

fn Part.tone_at(self, time: Int) -> Tone? {
  (_, note) = try @line.last_where(((start, _)) => start <= time)
  tone(try note, manner: @manner, column: @column, flow: @flow)
}

// Returns left and right samples in turn.
fn perform(parts: [Part], milliseconds: Int) -> List<F32> {
  var player = Synth(F64(rate)), sound = List<F32>()
  var block = List.filled(2 * rate / 1000, F32(0.0))
  for time in 0..milliseconds {
    player.follow(cue(parts.filter_map(part => part.tone_at(time))))
    player.fill(edit block)
    sound.extend(block)
  }

  sound
}

// How much of a note a phone plays, in the tenth of a second from this millisecond. The ends are
// faded, so that the answer doesn't depend on where they cut the wave.
fn mixed_amount(note: Note, sound: [F32], from: Int) -> F64 {
  (first, frames) = (from * rate / 1000, rate / 10)
  var real = 0.0, imaginary = 0.0
  for frame in 0..frames {
    fade = 1.0 - (tau * F64(frame) / F64(frames)).cos()
    sample = fade * (F64(sound[2 * (first + frame)]) + F64(sound[2 * (first + frame) + 1]))
    angle = tau * hertz(note) * F64(frame) / F64(rate)
    real += sample * angle.cos()
    imaginary += sample * angle.sin()
  }

  real.hypot(imaginary) / F64(frames)
}

fn expect_as_strong(note: Note, parts: [Part], fewer: [Part], from: Int) {
  (together, apart) = (perform(parts, from + 300), perform(fewer, from + 300))
  for time in from..from + 300 by 100 {
    expect mixed_amount(note, together, time) >= mixed_amount(note, apart, time) > 0.0
  }
}

test "two vents on one note are as strong as either alone" {
  (near, far, delay) = each((26, 30, 25), (26, 30, 100), (26, 30, 125), (22, 54, 125))
  parts = [Part { column: near, line: [(0, a3)] }, Part { column: far, line: [(delay, a3)] }]
  for part in parts { expect_as_strong(a3, parts, [part], delay + 200) }
}

test "a vent alone is stronger on its own side" {
  (column, side) = each((22, 0), (54, 1))
  sound = perform([Part { column, line: [(0, a3)] }], 500)
  expect amount_of(a3, sound, channel: side) > amount_of(a3, sound, channel: 1 - side)
}

test "voices that slide up and down to a held note are as strong as any of them alone" {
  up = 300 + 3 * each(0..8)
  down = up + 500 + each(0, 12)
  parts = [
    Part { column: 26, line: [(0, c4)] },
    Part { column: 30, line: [(0, a3), (up, c4)] },
    Part { column: 34, line: [(0, d4), (down, c4)] },
  ]

  for part in parts[..2] { expect_as_strong(c4, parts, [part], up + 200) }
  for part in parts { expect_as_strong(c4, parts, [part], down + 200) }
}
