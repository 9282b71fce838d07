// The controls for the swells, the tide and each letter's sluices.
import icons { Icon }
import widgets/range_slider { Range }
import ../picture/shapes { Point }
import ../picture/voices
import ../rules/letters { Letter }
import ../rules/lineup { Lineup }
import ../rules/sea { Swell, Tide, Waves, centimeter, most_swells }
import ../state/playback
import ../state/workshop
import ./letter_badge { LetterBadge }
import ./slider { Grip, Slider }
import ./units { meters, seconds }

pub view SeaPanel() {
  <section class="sea" aria-label="The sea">
    for index, swell in workshop.sea.swells key index { <SwellCard index={index} swell={swell}/> }
    if workshop.sea.swells.size < most_swells {
      <button class="add" on.click={workshop.add_swell()}>
        <Icon name={icons.plus}/>"Add a third swell"
      </button>
    }
    <TideCard/>
    for letter in workshop.letters { <SluiceCard letter={letter}/> }
  </section>
}

view SwellCard(index: Size, swell: Swell) {
  live name = "Swell {index + 1}"

  <div class="rhythm">
    <header>
      <h2>{@name}</h2>
      <svg viewBox="-4 -14 128 28" aria-hidden="true">
        <path d={coming_waves(index, swell)}/>
        <circle cy={lift(playback.waves, workshop.lineup, index, swell, 0.0)} r="2.5"/>
      </svg>
      if workshop.sea.swells.size == most_swells {
        <button
          class="ghost icon small"
          aria-label="Remove swell {index + 1}"
          on.click={workshop.remove_swell(index)}
        >
          <Icon name={icons.x}/>
        </button>
      }
    </header>
    <label>
      "Height"
      <Slider
        control={:swell_height(index)}
        aria-label="{@name} height"
        min="0"
        max={sea.highest_swell}
        step="10"
        setting={swell.height}
        on.slide={workshop.set_swell(index, Swell { ..swell, height: value })}
      />
      <span class="reading">{meters(swell.height * centimeter)}</span>
    </label>
    <label>
      "Every"
      <Slider
        control={:swell_period(index)}
        aria-label="{@name} period"
        min={sea.quickest_swell}
        max={sea.slowest_swell}
        setting={swell.period}
        on.slide={workshop.set_swell(index, Swell { ..swell, period: value })}
      />
      <span class="reading">{seconds(swell.period)}</span>
    </label>
  </div>
}

fn lift(waves: Waves, lineup: Lineup, index: Size, swell: Swell, ahead: F64) -> F64 {
  -0.11 * waves.lift_in(lineup, index, swell, ahead) / F64(centimeter)
}

// The next 16 seconds of one swell.
fn coming_waves(index: Size, swell: Swell) -> Text {
  (waves, lineup) = (playback.waves, workshop.lineup)
  shapes.polyline(List.filled_by(81, step => Point {
    x: F64(step) * 1.5,
    y: lift(waves, lineup, index, swell, F64(step) / 5.0),
  }))
}

view TideCard() {
  live tide = workshop.sea.tide
  live range = Range { low: @tide.low, high: @tide.high }
  var shown = @range

  <div class="rhythm">
    <header>
      <h2>"Tide"</h2>
      <span class="reading">
        "{meters(@tide.low * centimeter)} to {meters(@tide.high * centimeter)}"
      </span>
    </header>
    <Grip
      control={:tide_range}
      setting={@range}
      shown={edit @shown}
      on.slide={workshop.set_tide(Tide { ..@tide, low: value.low, high: value.high })}
    >
      <range_slider.Slider
        aria-label="Tide range"
        low_label="Low water"
        high_label="High water"
        min={sea.lowest_tide}
        max={sea.highest_tide}
        step={10}
        value={edit @shown}
      />
    </Grip>
    <label>
      "Every"
      <Slider
        control={:tide_period}
        aria-label="Tide period"
        min={sea.quickest_tide}
        max={sea.slowest_tide}
        step="30"
        setting={@tide.period}
        on.slide={workshop.set_tide(Tide { ..@tide, period: value })}
      />
      <span class="reading">"{(F64(@tide.period) / 60.0).to_fixed(1)} min"</span>
    </label>
  </div>
}

view SluiceCard(letter: Letter) {
  live name = "Sluice {letter.label}"
  live lateness = workshop.sea.lateness.of(letter)
  live shut_off = describe_bays(letter)

  <div class="sluice" role="group" aria-label={@name}>
    <header>
      <h2>"Sluice " <LetterBadge letter={letter}/></h2>
      <p>{@shut_off}</p>
    </header>
    <div class="ticks">
      for index, swell in workshop.sea.swells key index {
        <label>
          <input
            type="checkbox"
            aria-label="{@name} swell {index + 1}"
            checked={swell.ticks.of(letter)}
            on.change={workshop.set_tick(letter, index, checked)}
          />
          "Swell {index + 1}"
        </label>
      }
    </div>
    <label>
      "Late by"
      <Slider
        control={:lateness(letter)}
        aria-label="{@name} late by"
        aria-valuetext={seconds(@lateness)}
        min="0"
        max={sea.most_lateness}
        setting={@lateness}
        on.slide={workshop.set_lateness(letter, value)}
      />
      <span class="reading">{seconds(@lateness)}</span>
    </label>
  </div>
}

fn describe_bays(letter: Letter) -> Text {
  if not workshop.bay_letters.has(letter) { return "Shuts nothing off" }
  var numbers = List<Text>()
  for voice, mouth in workshop.instrument.voices {
    if workshop.instrument.source_of(mouth) == :bay(letter) { numbers.push(voices.number(voice)) }
  }

  last = numbers.pop() else return "No voices yet"
  if numbers.is_empty() { "Voice {last}" } else { "Voices {numbers.join(", ")} and {last}" }
}
