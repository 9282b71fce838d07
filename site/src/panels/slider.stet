// Sliders that a finger can scroll from, and whose drags Undo can drop. Left to itself, the
// browser's slider jumps to a finger as soon as it lands.
import ../state/controls { Control }

pub view Slider(control: Control, setting: Int, on.slide: Int, ...input) {
  var shown = setting

  <Grip control={control} setting={setting} shown={edit @shown} on.slide={on.slide(value)}>
    <input type="range" value={edit @shown} .../>
  </Grip>
}

// Goes round a slider that's tied to `shown`, and passes on just the moves that are meant. It keeps
// the slider at `setting` otherwise.
pub view Grip<T: Copy + Owned + Equal>(
  control: Control,
  setting: T,
  edit shown: T,
  on.slide: T,
  children: view(),
) {
  // Where the slider would have gone for the latest finger, while that was undecided.
  var held_back: T? = none

  task follow_setting {
    restart on setting

    @shown = setting
  }

  // A slider that goes in the middle of a drag never hears its pointer lift.
  task forget_when_gone {
    on_exit(() => controls.forget(control))
    await until false
  }

  fn slide() {
    match controls.gesture_on(control) {
      :idle | :working(_) => return on.slide(@shown)
      :undecided(_) => @held_back = @shown

      // The browser goes on sliding after an Undo, or on a slanting scroll.
      :dropped(_, _) | :scrolling => {}
    }

    @shown = setting
  }

  fn catch_up() {
    if @held_back.take() is some(wanted) { on.slide(wanted) }
  }

  // A slider sends no change event for a move that was held back, or if its touch is interrupted.
  fn lift(event: PointerEvent) {
    ended = controls.lift(control, event)
    if ended is :undecided(_) { catch_up() }
    if ended is not :idle { controls.settle(control) }
  }

  fn lose(event: PointerEvent) {
    if controls.lose(control, event) is :working(_) | :dropped(_, false) {
      controls.settle(control)
    }
  }

  <div
    class="grip"
    on.pointerdown={if controls.press(control, event) { @held_back = none }}
    on.pointermove={if controls.move(control, event) { catch_up() }}
    on.input={slide()}
    on.change={controls.settle(control)}
    on.pointerup={lift(event)}
    on.pointercancel={lose(event)}
    on.touchend={controls.end_touch(control)}
    on.touchcancel={controls.end_touch(control)}
  >
    children()
  </div>
}
