import widgets/shortcuts
import widgets/toasts
import widgets/tooltips
import ./panels/guide { Guide }
import ./panels/masthead { Masthead }
import ./panels/sea_panel { SeaPanel }
import ./panels/tide_chart { TideChart }
import ./panels/toolbar { Toolbar }
import ./panels/voice_table { VoiceTable }
import ./picture/cutaway { Cutaway }

view Page() {
  var listener = shortcuts.Listener()

  <main
    class="dark"
    on.keydown={
      if @listener.press(event, toolbar.commands) is some(wanted) { toolbar.perform(wanted) }
    }
  >
    <Masthead/>
    <div class="stage">
      <Cutaway/>
      <Toolbar/>
      <TideChart/>
    </div>
    <SeaPanel/>
    <VoiceTable/>
    <Guide/>
    <toasts.ToastList/>
    <tooltips.Tooltips/>
  </main>
}
