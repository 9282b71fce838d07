// Voices that share a note.
import math { tau }
import random
import ../rules/pitch { Note, hertz }
import ../rules/tones { Manner, Tone }
import ./pipe { tone }
import ./synth { Synth, amount_of, cue, dry_synth, rate }

const a3 = 57
const c4 = 60
const d4 = 62

// What one vent plays. `line` has each note or rest, in order, with the millisecond that it begins.
data Part {
  column: Int,
  line: List<(Int, Note?)>,
  flow: Int = 2_000_000,
  manner: Manner = :hooting,
}

fn Part.tone_at(self, time: Int) -> Tone? {
  (_, note) = try @line.last_where(((start, _)) => start <= time)
  tone(try note, manner: @manner, column: @column, flow: @flow)
}

// Returns left and right samples in turn.
fn perform(parts: [Part], milliseconds: Int, is_dry: Bool = false) -> List<F32> {
  var player = if is_dry { dry_synth() } else { Synth(F64(rate)) }, sound = List<F32>()
  var block = List.filled(2 * rate / 1000, F32(0.0))
  for time in 0..milliseconds {
    player.follow(cue(parts.filter_map(part => part.tone_at(time))))
    player.fill(edit block)
    sound.extend(block)
  }

  sound
}

// How much of a note a phone plays, in the tenth of a second from this millisecond. The ends are
// faded, so that the answer doesn't depend on where they cut the wave.
fn mixed_amount(note: Note, sound: [F32], from: Int) -> F64 {
  (first, frames) = (from * rate / 1000, rate / 10)
  var real = 0.0, imaginary = 0.0
  for frame in 0..frames {
    fade = 1.0 - (tau * F64(frame) / F64(frames)).cos()
    sample = fade * (F64(sound[2 * (first + frame)]) + F64(sound[2 * (first + frame) + 1]))
    angle = tau * hertz(note) * F64(frame) / F64(rate)
    real += sample * angle.cos()
    imaginary += sample * angle.sin()
  }

  real.hypot(imaginary) / F64(frames)
}

fn expect_as_strong(note: Note, parts: [Part], fewer: [Part], from: Int, is_dry: Bool = false) {
  together = perform(parts, from + 300, is_dry: is_dry)
  apart = perform(fewer, from + 300, is_dry: is_dry)
  for time in from..from + 300 by 100 {
    expect mixed_amount(note, together, time) >= mixed_amount(note, apart, time) > 0.0
  }
}

test "two vents on one note are as strong as either alone" {
  (near, far, delay) = each((26, 30, 25), (26, 30, 100), (26, 30, 125), (22, 54, 125))
  parts = [Part { column: near, line: [(0, a3)] }, Part { column: far, line: [(delay, a3)] }]
  for part in parts { expect_as_strong(a3, parts, [part], delay + 200) }
}

test "a vent alone is stronger on its own side" {
  (column, side) = each((22, 0), (54, 1))
  sound = perform([Part { column, line: [(0, a3)] }], 500)
  expect amount_of(a3, sound, channel: side) > amount_of(a3, sound, channel: 1 - side)
}

test "voices that slide up and down to a held note are as strong as any of them alone" {
  up = 300 + 3 * each(0..8)
  down = up + 500 + each(0, 12)
  parts = [
    Part { column: 26, line: [(0, c4)] },
    Part { column: 30, line: [(0, a3), (up, c4)] },
    Part { column: 34, line: [(0, d4), (down, c4)] },
  ]

  for part in parts[..2] { expect_as_strong(c4, parts, [part], up + 200) }
  for part in parts { expect_as_strong(c4, parts, [part], down + 200) }
}

// Two to five hooting voices, from the gentlest to a gale. They come, go and slide among three
// notes at any moment, often in the middle of a slide, and are all heading for `note` by 400 ms.
fn gather_on(note: Note, seed: u32) -> List<Part> {
  var generator = random.new(seed), columns = List.filled_by(64, column => Int(column))
  generator.shuffle(edit columns)
  choices: List<Note?> = [none, note, 36 + generator.below(65), 36 + generator.below(65)]
  columns[..2 + generator.below(4)].map(column => {
    times = List.filled_by(4, _ => 100 + generator.below(300)).sorted()
    line = ([0] + times[..3]).map(time => (time, choices[generator.below(4)]))
    Part { column, line: line + [(times[3], note)], flow: 250_000 << generator.below(9) }
  })
}

test "however voices come to a note, it's as strong as from one alone, or without one" (
  note: Note,
  seed: u32,
) {
  set_time_limit(120s)
  parts = gather_on(note, seed)
  from = 200 + (parts.map(part => part.line[4].0).max() else 0)
  for part in parts {
    expect_as_strong(note, parts, [part], from, is_dry: true)
    expect_as_strong(note, parts, parts.filter(it => it.column != part.column), from, is_dry: true)
  }
}

// A click is a corner in the wave, which is far sharper than any bend of this note or its
// overtones.
fn expect_no_click(parts: [Part], milliseconds: Int) {
  sound = perform(parts, milliseconds, is_dry: true)
  highest = parts.flat_map(part => part.line.filter_map(((_, note)) => note)).max() else a3
  peak = sound.map(sample => F64(sample).abs()).max() else 0.0
  limit = peak * (6.0 * (tau * hertz(highest) / F64(rate)).pow(2.0) + 0.002)
  for at in 4..sound.size {
    expect F64(sound[at] - 2.0 * sound[at - 2] + sound[at - 4]).abs() < limit
  }
}

test "nothing clicks as voices join a note, and leave it" (note: Note, seed: u32) {
  parts = gather_on(note, seed)
  expect_no_click(parts, 600)
}

test "when the first of two voices stops, the other goes on at the note with no click" {
  first = Part { column: 26, line: [(0, a3), (600, none)] }
  second = Part { column: 30, line: [(each(25, 100, 125), a3)] }
  expect_no_click([first, second], 1800)
  sound = perform([first, second], 1800, is_dry: true)
  alone = perform([second], 1800, is_dry: true)
  for time in 600..1800 by 100 {
    expect mixed_amount(a3, sound, time) >= mixed_amount(a3, alone, time)
  }

  expect mixed_amount(a3, sound, 1700) < 1.01 * mixed_amount(a3, alone, 1700)
}

// The breath is measured late, since starting a dry synthesizer's pipe makes it ring for a moment.
test "a voice that only breathes doesn't weaken a hoot on its note" {
  hoot = Part { column: 34, line: [(0, a3)], flow: 8_000_000 }
  breath = Part { column: 12, line: [(100, a3)], flow: 240_000, manner: :breathing }
  expect_as_strong(a3, [hoot, breath], [hoot], 800, is_dry: true)
}

test "whichever voices hoot or breathe on a note, it's no weaker for having one more" (
  note: Note,
  seed: u32,
) {
  set_time_limit(120s)
  var generator = random.new(seed), parts = gather_on(note, seed)
  for edit part in parts { part.manner = Manner.all[generator.below(2)] }
  expect_as_strong(note, parts, parts[..parts.size - 1], 1000, is_dry: true)
  expect_no_click(parts, 600)
}

test "the gentlest hoot doesn't weaken fifteen gales, which are at the limit of the sound" {
  set_time_limit(120s)
  (note, first, last) = (each(36, 57, 88, 100), each(1, 28, 48), each(0, 63))
  gales = List.filled_by(15, i => Part { column: first + i, line: [(i, note)], flow: 64_000_000 })
  gentle = Part { column: last, line: [(125, note)], flow: 250_000 }
  expect_as_strong(note, gales + [gentle], gales, 325, is_dry: true)
}
