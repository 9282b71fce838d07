// Which voices are awake at each height, and why the others aren't.
import ./bays { Waters, for_each_water }
import ./organ { Organ }
import ./pitch { Note, Voicing, played_note }
import ./pockets { Pocket }
import ./tones { Surge, Tone, tones_of }
import ./vents { Mouth }
import ./water { Band, Level, band_count, band_of, cell_height }

// An awake voice sounds whenever its own water moves.
pub table State                         | label: Str {
  awake(volume: Int, vent_length: Size) | "Waiting for a wave"
  unreached                             | "Out of the sea's reach"
  drowned                               | "Drowned"
  open                                  | "Open to the sky"
  joined                                | "Using another vent"
  blocked                               | "Vent sealed off"
}

fn has_mouth(pocket: Pocket, mouth: Mouth) -> Bool { pocket.vents.any(vent => vent.mouth == mouth) }

// `level` is that of the voice's own water.
pub fn state_of(instrument: Organ, mouth: Mouth, level: Level) -> State {
  claim (result is :awake(_, _)) == instrument.pockets(band_of(level))
    .any(pocket => pocket.surface > 0 and has_mouth(pocket, mouth))
  claim every pocket in instrument.pockets(band_of(level)) {
    every vent in pocket.vents {
      if pocket.surface > 0 and vent.mouth == mouth {
        result == :awake(pocket.volume(level), vent.route.size)
      }
    }
  }

  for pocket in instrument.pockets(band_of(level)) {
    if pocket.surface > 0 and pocket.vents.first_where(vent => vent.mouth == mouth) is some(vent) {
      return :awake(pocket.volume(level), vent.route.size)
    }
  }

  why_asleep(instrument, mouth, band_of(level))
}

fn why_asleep(instrument: Organ, mouth: Mouth, band: Band) -> State {
  if not [mouth.inside, mouth.outside].all(cell => instrument.shore.is_air(cell, band)) {
    return :drowned
  }

  pocket =
    instrument.pockets(band).first_where(pocket => pocket.cells.has(mouth.inside)) else return :open
  if has_mouth(pocket, mouth) {
    :unreached
  } else if pocket.vents.is_empty() {
    :blocked
  } else {
    :joined
  }
}

// A run of bands in which a voice is awake, and has one note halfway up each of them.
pub data Bar { lowest: Band, highest: Band, note: Note }

// The voice's note with the water at this level, or none if it's asleep.
pub spec fn note_at(instrument: Organ, mouth: Mouth, level: Level, voicing: Voicing) -> Note? {
  :awake(volume, vent_length) = state_of(instrument, mouth, level) else return none
  played_note(volume, vent_length, voicing)
}

fn halfway_up(band: Band) -> Level {
  claim band_of(result) == band

  band * cell_height + cell_height / 2
}

spec fn are_in_order(bars: [Bar]) -> Bool {
  (every bar in bars { bar.lowest <= bar.highest })
    and every i in 1..bars.size { bars[i - 1].highest < bars[i].lowest }
}

pub fn bars_of(instrument: Organ, mouth: Mouth, voicing: Voicing) -> List<Bar> {
  // A bar has the voice's note in each of its bands, and a band with a note has just one bar.
  claim every bar in result {
    every band: Band {
      if bar.lowest <= band <= bar.highest {
        note_at(instrument, mouth, halfway_up(band), voicing) == bar.note
      }
    }
  }

  claim every band: Band {
    note_at(instrument, mouth, halfway_up(band), voicing) is none
      or any bar in result { bar.lowest <= band <= bar.highest }
  }

  claim are_in_order(result)

  var bars = List<Bar>()
  for band in 0..band_count {
    invariant every done in 0..band {
      note_at(instrument, mouth, halfway_up(done), voicing) is none
        or any bar in bars { bar.lowest <= done <= bar.highest }
    }

    :awake(volume, vent_length) = state_of(instrument, mouth, halfway_up(band)) else continue
    note = played_note(volume, vent_length, voicing)
    if bars.last() is some(below) and below.highest == band - 1 and below.note == note {
      bars[bars.size - 1].highest = band
    } else {
      bars.push(Bar { lowest: band, highest: band, note })
    }
  }

  bars
}

// The pockets once each water has made its move.
fn sealed_after(instrument: Organ, surges: Waters<Surge>) -> List<Pocket> {
  instrument.pockets_at(for_each_water(source => band_of(surges.of(source).to)))
}

// Whatever is heard has a bar at its own water's height, and halfway up the band it has that bar's
// note.
pub proof fn heard_is_charted(
  instrument: Organ,
  tone: Tone,
  surges: Waters<Surge>,
  voicing: Voicing,
) {
  spec surge = surges.of(instrument.source_of(tone.mouth))
  spec band = band_of(surge.to)

  require tones_of(sealed_after(instrument, surges), surges, voicing).has(tone)

  claim note_at(instrument, tone.mouth, surge.to, voicing) == tone.note
  claim any bar in bars_of(instrument, tone.mouth, voicing) {
    bar.lowest <= band <= bar.highest and (surge.to != halfway_up(band) or bar.note == tone.note)
  }

  spec sealed = sealed_after(instrument, surges)
  prove any pocket in sealed { pocket.surface > 0 and has_mouth(pocket, tone.mouth) }
  prove every pocket in sealed {
    every vent in pocket.vents {
      if vent.mouth == tone.mouth {
        pocket.source == instrument.source_of(tone.mouth) and instrument.pockets(band).has(pocket)
      }
    }
  }

  prove any pocket in instrument.pockets(band) {
    pocket.surface > 0 and has_mouth(pocket, tone.mouth)
  }

  prove state_of(instrument, tone.mouth, halfway_up(band)) is :awake(_, _)
}

// A voice that has a bar is heard whenever its own water moves within one of that bar's bands.
pub proof fn charted_is_heard(
  instrument: Organ,
  mouth: Mouth,
  bar: Bar,
  surges: Waters<Surge>,
  voicing: Voicing,
) {
  spec surge = surges.of(instrument.source_of(mouth))
  spec band = band_of(surge.to)

  require bars_of(instrument, mouth, voicing).has(bar) and bar.lowest <= band <= bar.highest
  require surge.from != surge.to and band_of(surge.from) == band

  claim any tone in tones_of(sealed_after(instrument, surges), surges, voicing) {
    tone.mouth == mouth
  }

  prove any pocket in instrument.pockets(band) { pocket.surface > 0 and has_mouth(pocket, mouth) }
  prove every pocket in instrument.pockets(band) {
    pocket.surface == 0 or pocket.volume(surge.from) != pocket.volume(surge.to)
  }
}
