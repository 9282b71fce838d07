// The title, the choice of coast and tuning, and the sound.
import icons { Icon }
import ../coasts/places { Place }
import ../rules/pitch { Tuning }
import ../state/links
import ../state/listening
import ../state/shelf
import ../state/small_speaker
import ../state/workshop
import ./slider { Slider }

pub view Masthead() {
  <header>
    <hgroup>
      <h1>"Blowhole Organ Coast"</h1>
      <p>"Carve the cliff, and the sea will play it."</p>
    </hgroup>
    <div class="choices">
      <CoastMenu/>
      <select
        id="tuning"
        aria-label="Tuning"
        value={workshop.tuning}
        on.change={workshop.set_tuning(value)}
      >
        for tuning in Tuning.all { <option value={tuning.name}>{tuning.label}</option> }
      </select>
      <button class="ghost" on.click={links.share()}><Icon name={icons.link}/>"Share"</button>
    </div>
    <Listen/>
  </header>
}

view CoastMenu() {
  <select
    id="coast"
    aria-label="Coast"
    value={workshop.place.key()}
    on.change={workshop.open(Place.from_key(value) else panic("each option is a place"))}
  >
    for place in shelf.menu key place.key() { <option value={place.key()}>{place.label()}</option> }
  </select>
}

view Listen() {
  <div class="listen">
    <div class="volume">
      <Slider
        control={:volume}
        aria-label="Volume"
        min="0"
        max="100"
        setting={listening.volume}
        on.slide={listening.set_volume(value)}
      />
    </div>
    <button class.primary={not listening.is_on} on.click={listening.toggle()}>
      if listening.is_on {
        <Icon name={icons.volume_x}/>"Mute"
      } else {
        <Icon name={icons.volume_2}/>"Listen"
      }
    </button>
    <label>
      <input
        type="checkbox"
        role="switch"
        checked={small_speaker.is_on}
        on.change={small_speaker.set(checked)}
      />
      "Small speaker"
    </label>
  </div>
}
