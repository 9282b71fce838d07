// The air in the vents, the spray above them, and each voice's label.
import ../rules/pitch { name_of }
import ../rules/tones { Tone }
import ../rules/vents { Mouth, Vent }
import ../state/playback
import ../state/workshop
import ./shapes { Point, center_of }
import ./voices

// With more voices than this, the spray and the labels would only hide the cliff.
const most_shown = 24

pub view Blowholes() {
  live is_crowded = workshop.instrument.voices.size > most_shown

  <svg viewBox="0 0 {shapes.width} {shapes.height}" aria-hidden="true">
    for i, vent in playback.sealed.flat_map(pocket => pocket.vents) key i {
      if playback.tone_at(vent.mouth) is some(tone) {
        <Draft vent={vent} tone={tone} has_spray={not @is_crowded}/>
      }
    }
    if not @is_crowded {
      for voice, mouth in workshop.instrument.voices key voice {
        <Label voice={voice} mouth={mouth}/>
      }
    }
  </svg>
}

view Draft(vent: Vent, tone: Tone, has_spray: Bool) {
  live last = vent.route[vent.route.size - 1]
  live hue = voices.hue(workshop.instrument.voice_at(vent.mouth))

  <g class="draft" style.--hue={@hue} class.hooting={tone.manner == :hooting}>
    <path
      d={shapes.thread([vent.mouth.inside] + vent.route + [vent.outlet])}
      stroke-opacity={tone.strength()}
      stroke-dashoffset={-50.0 * air_moved(tone)}
    />
    if has_spray {
      <Spray from={center_of(@last)} toward={center_of(vent.outlet)} tone={tone}/>
    }
  </g>
}

// The air moves as far as its water does, so it runs backward when that falls.
fn air_moved(tone: Tone) -> F64 { F64(playback.level_at(tone.mouth)) / 1e6 }

const puff_count = 9

view Spray(from: Point, toward: Point, tone: Tone) {
  live degrees = (toward.y - from.y).atan2(toward.x - from.x).to_degrees()
  live force = tone.strength() * if tone.manner == :hooting { 1.0 } else { 0.35 }

  <g transform="translate({from.text()}) rotate({@degrees})">
    for puff in 0..puff_count {
      age = (air_moved(tone) + F64(puff) / F64(puff_count)) % 1.0
      <circle
        cx={6.0 + 52.0 * age * tone.strength()}
        cy={7.0 * age * (F64(puff) * 2.4).sin()}
        r={1.8 + 9.0 * age * tone.strength()}
        fill-opacity={0.65 * @force * (1.0 - age)}
      />
    }
  </g>
}

// Shows the voice's number, and its note while it sounds.
view Label(voice: Size, mouth: Mouth) {
  live note = playback.tone_at(mouth)?.note

  <g
    class="label"
    class.sounding={@note is not none}
    style.--hue={voices.hue(voice)}
    transform="translate({center_of(mouth.outside).text()})"
  >
    <circle cy="-3" r="5.5"/>
    <text y="-0.5" class="number">{voices.number(voice)}</text>
    if @note is some(note) { <text x="8" y="-1" class="note">{name_of(note)}</text> }
  </g>
}
