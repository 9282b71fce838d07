// What sounds when the water moves.
import ./bays { Waters }
import ./pitch { Note, Voicing, played_note }
import ./pockets { Pocket, cubic_meter, has_vent, is_open_in }
import ./vents { Mouth, Vent }
import ./water { Level, Shore }

// One move of one water's surface.
pub data Surge { from: Level, to: Level, milliseconds: Int } where milliseconds > 0

pub type Manner = hooting | breathing

// `flow` is the air that's passing through the vent, in milliliters a second.
pub data Tone { mouth: Mouth, note: Note, manner: Manner, flow: Int }

// Air that's pushed out more gently than this only breathes, as all air that's drawn in does.
const hooting_flow = cubic_meter / 4

spec fn is_sung_by(tone: Tone, pocket: Pocket, surge: Surge, voicing: Voicing) -> Bool {
  pocket.volume(surge.from) != pocket.volume(surge.to)
    and (tone.manner == :breathing or pocket.volume(surge.to) < pocket.volume(surge.from))
    and any vent in pocket.vents {
      tone.mouth == vent.mouth
        and tone.note == played_note(pocket.volume(surge.to), vent.route.size, voicing)
    }
}

spec fn is_moved(pocket: Pocket, surges: Waters<Surge>) -> Bool {
  spec own = surges.of(pocket.source)
  pocket.volume(own.from) != pocket.volume(own.to)
}

pub fn tones_of(sealed: [Pocket], surges: Waters<Surge>, voicing: Voicing) -> List<Tone> {
  // A pocket sounds only when its own water is changing its volume and it has a vent.
  claim every tone in result {
    any pocket in sealed { is_sung_by(tone, pocket, surges.of(pocket.source), voicing) }
  }

  // And then it does sound, through each of its vents.
  claim every pocket in sealed {
    if is_moved(pocket, surges) {
      every vent in pocket.vents {
        any tone in result { tone.mouth == vent.mouth }
      }
    }
  }

  claim result.size
    == sealed.sum(pocket => if is_moved(pocket, surges) { pocket.vents.size } else { 0 })

  // Calm water makes no note, whatever the other waters do, and nor do caves that it can't get
  // into.
  claim if every pocket in sealed {
    pocket.surface == 0 or surges.of(pocket.source).from == surges.of(pocket.source).to
  } {
    result.is_empty()
  }

  // Every note is in the tuning, and with Small speaker on, none is below C3.
  claim every tone in result {
    voicing.tuning.has(tone.note) and (tone.note >= 48 or not voicing.is_small_speaker)
  }

  var tones = List<Tone>()
  for pocket in sealed {
    surge = surges.of(pocket.source)
    if pocket.volume(surge.from) == pocket.volume(surge.to) { continue }
    for vent in pocket.vents { tones.push(tone_through(vent, pocket, surge, voicing)) }
  }

  tones
}

fn tone_through(vent: Vent, pocket: Pocket, surge: Surge, voicing: Voicing) -> Tone {
  outflow = pocket.surface * (surge.to - surge.from) * 1000 / surge.milliseconds / pocket.vents.size
  Tone {
    mouth: vent.mouth,
    note: played_note(pocket.volume(surge.to), vent.route.size, voicing),
    manner: if outflow >= hooting_flow { :hooting } else { :breathing },
    flow: outflow.abs(),
  }
}

// Small speaker changes a vent's note, and not whether it hoots or breathes, or how hard.
pub proof fn only_the_note_is_voiced(
  vent: Vent,
  pocket: Pocket,
  surge: Surge,
  one: Voicing,
  other: Voicing,
) {
  require tone_through(vent, pocket, surge, one) returns _
  require tone_through(vent, pocket, surge, other) returns _

  spec first = tone_through(vent, pocket, surge, one)
  spec second = tone_through(vent, pocket, surge, other)
  claim first.mouth == second.mouth and first.manner == second.manner and first.flow == second.flow
}

// From 0 for no air to nearly 1 for a gale.
pub fn Tone.strength(self) -> F64 { F64(@flow) / F64(@flow + cubic_meter) }

// A pocket and one of its vents, with the water at some level.
pub spec data Sounding { pocket: Pocket, vent: Vent, level: Level }

// One voice's larger pocket sounds higher only as a finger hole does. When the pocket is smaller
// its water stands higher, and has closed the larger one's way out, which leaves a longer way.
pub proof fn higher_only_by_a_finger_hole(
  shore: Shore,
  large: Sounding,
  small: Sounding,
  voicing: Voicing,
) {
  require has_vent(shore, large.pocket, large.vent) and has_vent(shore, small.pocket, small.vent)
  require large.vent.mouth == small.vent.mouth

  spec more = large.pocket.volume(large.level)
  spec less = small.pocket.volume(small.level)
  claim if more >= less
      and played_note(more, large.vent.route.size, voicing)
        > played_note(less, small.vent.route.size, voicing) {
    small.pocket.band > large.pocket.band
      and not is_open_in(shore, small.pocket.band, large.vent)
      and small.vent.route.size > large.vent.route.size
  }

  if large.vent.route.size < small.vent.route.size {
    pockets.only_rising_water_lengthens(shore, large.pocket, large.vent, small.pocket, small.vent)
  }
}
