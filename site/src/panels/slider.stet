// Sliders that a finger can scroll from, and whose drags Undo can drop. Left to itself, the
// browser's slider jumps to a finger as soon as it lands.
import ../state/drags
import ../state/workshop
import ./press { Press }

pub view Slider(setting: Int, on.slide: Int, edits_coast: Bool = true, ...input) {
  var shown = setting

  <Grip setting={setting} shown={edit @shown} edits_coast={edits_coast} on.slide={on.slide(value)}>
    <input type="range" value={edit @shown} .../>
  </Grip>
}

// Goes round a slider that's tied to `shown`, and passes on just the moves that are meant. It keeps
// the slider at `setting` otherwise.
pub view Grip<T: Copy + Owned + Equal>(
  setting: T,
  edit shown: T,
  on.slide: T,
  edits_coast: Bool = true,
  children: view(),
) {
  var press: Press? = none

  // Where the slider would have gone for a touch that may yet scroll.
  var waiting: T? = none

  // Until the pointer lifts, the browser goes on sliding after an Undo, or on a slanting scroll.
  var is_dropped = false

  task follow_setting {
    restart on setting

    @shown = setting
  }

  task drop_on_undo {
    run while edits_coast and @press is not none and not @is_dropped

    await drags.wait_for_cancel()
    drop_moves()
  }

  fn begin(event: PointerEvent) {
    if event.button != 0 or @press is not none { return }
    (@press, @is_dropped) = (Press(event), false)
  }

  fn follow(event: PointerEvent) {
    if edit @press is some(held) and held.pointer == event.id { held.follow(event) }
    if @press?.may_scroll == false { stop_waiting() }
  }

  fn slide() {
    if not @is_dropped {
      if @press?.may_scroll != true { return on.slide(@shown) }
      @waiting = @shown
    }

    @shown = setting
  }

  fn stop_waiting() {
    if @waiting.take() is some(wanted) { on.slide(wanted) }
  }

  // A slider sends no change event for a move that had to wait, or if its touch is interrupted.
  fn finish() {
    stop_waiting()
    (@press, @is_dropped) = (none, false)
    if edits_coast { workshop.settle() }
  }

  fn drop_moves() { (@waiting, @is_dropped) = (none, true) }

  fn lose(event: PointerEvent) {
    if @press?.pointer != event.id { return }
    if @press?.may_scroll == false { return finish() }
    @press = none
    drop_moves()
  }

  // A touch that the browser has taken gets no pointerup.
  fn end_touch() {
    if @press is none { @is_dropped = false }
  }

  <div
    class="grip"
    on.pointerdown={begin(event)}
    on.pointermove={follow(event)}
    on.input={slide()}
    on.pointerup={if @press?.pointer == event.id { finish() }}
    on.pointercancel={lose(event)}
    on.touchend={end_touch()}
    on.touchcancel={end_touch()}
  >
    children()
  </div>
}
