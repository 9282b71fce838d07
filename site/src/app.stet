import icons { Icon }
import widgets/shortcuts
import widgets/toasts
import widgets/tooltips
import ./panels/sea_panel { SeaPanel }
import ./panels/tide_chart { TideChart }
import ./panels/toolbar { Toolbar }
import ./picture/cutaway { Cutaway }
import ./state/speaker

view Page() {
  var listener = shortcuts.Listener()

  <main
    class="dark"
    on.keydown={
      if @listener.press(event, toolbar.commands) is some(wanted) { toolbar.perform(wanted) }
    }
  >
    <header class="masthead">
      <hgroup>
        <h1>"Blowhole Organ Coast"</h1>
        <p>"Carve the cliff, and the sea will play it."</p>
      </hgroup>
      <Listen/>
    </header>
    <div class="stage">
      <Cutaway/>
      <Toolbar/>
      <TideChart/>
    </div>
    <SeaPanel/>
    <toasts.ToastList/>
    <tooltips.Tooltips/>
  </main>
}

view Listen() {
  <div class="listen">
    <input
      type="range"
      aria-label="Volume"
      min="0"
      max="100"
      value={speaker.volume}
      on.input={speaker.set_volume(value)}
    />
    <button class.primary={not speaker.is_listening} on.click={speaker.toggle()}>
      if speaker.is_listening {
        <Icon name={icons.volume_x}/>"Mute"
      } else {
        <Icon name={icons.volume_2}/>"Listen"
      }
    </button>
  </div>
}
