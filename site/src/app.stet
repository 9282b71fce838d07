import widgets/dialog
import widgets/shortcuts
import widgets/toasts
import widgets/tooltips
import ./panels/guide { Guide }
import ./panels/masthead { Masthead }
import ./panels/sea_panel { SeaPanel }
import ./panels/tide_chart { TideChart }
import ./panels/toolbar { Toolbar }
import ./panels/voice_table { VoiceTable }
import ./picture/cutaway { Cutaway }
import ./state/shelf
import ./state/workshop

// A removal can't be undone, so it's only made when the listener has agreed to it.
claim before shelf.remove(_) { dialog.confirm returned true }

view Page() {
  var listener = shortcuts.Listener()

  <main
    class="dark"
    on.keydown={
      if @listener.press(event, toolbar.commands) is some(wanted) { toolbar.perform(wanted) }
    }
  >
    <Masthead/>
    <div class="stage">
      <Cutaway/>
      <Toolbar/>
      <TideChart/>
    </div>
    // The key ends a drag on a slider when its coast goes.
    <SeaPanel key={workshop.listing}/>
    <VoiceTable/>
    <Guide/>
    <dialog.ConfirmDialog/>
    <toasts.ToastList/>
    <tooltips.Tooltips/>
  </main>
}
