// Which voices are awake at each height, and why the others aren't.
import ./organ { Organ }
import ./pitch { Note, Tuning, note_for }
import ./pockets { Pocket }
import ./vents { Mouth }
import ./water { Band, Level, band_count, band_of, cell_height }

// An awake voice sounds whenever the sea moves.
pub table State                         | label: Str {
  awake(volume: Int, vent_length: Size) | "Waiting for a wave"
  unreached                             | "Out of the sea's reach"
  drowned                               | "Drowned"
  open                                  | "Open to the sky"
  joined                                | "Using another vent"
  blocked                               | "Vent sealed off"
}

fn has_mouth(pocket: Pocket, mouth: Mouth) -> Bool { pocket.vents.any(vent => vent.mouth == mouth) }

pub fn state_of(instrument: Organ, mouth: Mouth, level: Level) -> State {
  claim (result is :awake(_, _)) == instrument.pockets(band_of(level))
    .any(pocket => pocket.surface > 0 and has_mouth(pocket, mouth))

  for pocket in instrument.pockets(band_of(level)) {
    if pocket.surface > 0 and pocket.vents.first_where(vent => vent.mouth == mouth) is some(vent) {
      return :awake(pocket.volume(level), vent.route.size)
    }
  }

  why_asleep(instrument, mouth, band_of(level))
}

fn why_asleep(instrument: Organ, mouth: Mouth, band: Band) -> State {
  if not [mouth.inside, mouth.outside].all(cell => instrument.shore.is_air(cell, band)) {
    return :drowned
  }

  pocket =
    instrument.pockets(band).first_where(pocket => pocket.cells.has(mouth.inside)) else return :open
  if has_mouth(pocket, mouth) {
    :unreached
  } else if pocket.vents.is_empty() {
    :blocked
  } else {
    :joined
  }
}

// A run of bands in which a voice is awake, and has one note halfway up each of them.
pub data Bar { lowest: Band, highest: Band, note: Note }

pub fn bars_of(instrument: Organ, mouth: Mouth, tuning: Tuning) -> List<Bar> {
  var bars = List<Bar>()
  for band in 0..band_count {
    :awake(volume, vent_length) =
      state_of(instrument, mouth, band * cell_height + cell_height / 2) else continue
    note = note_for(volume, vent_length, tuning)
    if bars.last() is some(below) and below.highest == band - 1 and below.note == note {
      bars[bars.size - 1].highest = band
    } else {
      bars.push(Bar { lowest: band, highest: band, note })
    }
  }

  bars
}
