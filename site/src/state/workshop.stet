// The coast that's being made, and its history.
import extra/undo
import ../coasts/presets { Preset }
import ../rules/cliff { Ground }
import ../rules/coast { Coast }
import ../rules/grid { Cell }
import ../rules/organ { Organ }

// `current` runs ahead of `settled` during a gesture, which then becomes one step to undo.
var settled = Preset.gannet_head.coast()
pub var current = @settled
var history = undo.History<Coast>.new(max_steps: 200)

pub live carved = @current.cliff
pub live sea = @current.sea
pub live tuning = @current.tuning
pub live instrument = Organ(@carved)

pub live can_undo = @history.can_undo()
pub live can_redo = @history.can_redo()

pub fn carve(from: Cell, to: Cell, width: Int, ground: Ground) {
  @current.cliff.carve_line(from, to, width, ground)
}

pub fn settle() {
  if @current == @settled { return }
  @history.record(@settled)
  keep()
}

pub fn abandon() { @current = @settled }

pub fn step_back() {
  abandon()
  if @history.undo(edit @current) { keep() }
}

pub fn step_forward() {
  abandon()
  if @history.redo(edit @current) { keep() }
}

fn keep() { @settled = @current }
