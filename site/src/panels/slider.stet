// Sliders that a finger can scroll from. The browser's own jump to a finger as soon as it lands.
import ../state/workshop
import ./press { Press }

pub view Slider(setting: Int, on.slide: Int, edits_coast: Bool = true, ...input) {
  var shown = setting

  <Grip setting={setting} shown={edit @shown} edits_coast={edits_coast} on.slide={on.slide(value)}>
    <input type="range" value={edit @shown} .../>
  </Grip>
}

// Goes round a slider that's tied to `shown`, and passes on just the moves that are meant. It keeps
// the slider at `setting` otherwise.
pub view Grip<T: Copy + Owned + Equal>(
  setting: T,
  edit shown: T,
  on.slide: T,
  edits_coast: Bool = true,
  children: view(),
) {
  var press: Press? = none

  // Where the slider would have gone for a touch that may yet scroll.
  var waiting: T? = none

  // The browser can go on sliding for a touch that's scrolling, until the finger lifts.
  var is_dropped = false

  task follow_setting {
    restart on setting

    @shown = setting
  }

  fn begin(event: PointerEvent) {
    if event.button != 0 or @press is not none { return }
    (@press, @is_dropped) = (Press(event), false)
  }

  fn follow(event: PointerEvent) {
    if edit @press is some(held) and held.pointer == event.id { held.follow(event) }
    if @press?.may_scroll == false { stop_waiting() }
  }

  fn slide() {
    if @press?.may_scroll == true {
      @waiting = @shown
    } else if not @is_dropped {
      return on.slide(@shown)
    }

    @shown = setting
  }

  fn stop_waiting() {
    if @waiting.take() is some(wanted) { on.slide(wanted) }
  }

  // A slider sends no change event for a move that had to wait, or if its touch is interrupted.
  fn finish() {
    stop_waiting()
    @press = none
    if edits_coast { workshop.settle() }
  }

  fn drop_press() { (@press, @waiting, @is_dropped) = (none, none, true) }

  <div
    class="grip"
    on.pointerdown={begin(event)}
    on.pointermove={follow(event)}
    on.input={slide()}
    on.pointerup={if @press?.pointer == event.id { finish() }}
    on.pointercancel={
      if @press is some(press) and press.pointer == event.id {
        if press.may_scroll { drop_press() } else { finish() }
      }
    }
    on.touchend={@is_dropped = false}
    on.touchcancel={@is_dropped = false}
  >
    children()
  </div>
}
