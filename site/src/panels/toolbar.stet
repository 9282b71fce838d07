// The tools, and the keys that go with them.
import icons { Icon }
import widgets/shortcuts { Command }
import ../rules/letters { Letter }
import ../state/chisel { Brush, Tool }
import ../state/controls
import ../state/listening
import ../state/playback
import ../state/workshop
import ./hints
import ./remove_button { RemoveButton }

pub type Action = choose(Tool) | choose_sluice(Letter) | undo | redo | cancel | listen

// As a constant, this would stop the proof in app.stet, which can't tell that its keys are valid.
pub live commands: List<Command<Action>> = [
  Command { id: Action.listen, label: "Listen or mute", keys: "m" },
  Command { id: Action.choose(:cave), label: "Dig caves", keys: "c" },
  Command { id: Action.choose(:vent), label: "Cut vents", keys: "v" },
  Command { id: Action.choose(:fill), label: "Fill with rock", keys: "f" },
  Command { id: Action.choose(:sluice), label: "Draw sluices", keys: "s" },
  Command { id: Action.choose_sluice(:a), label: "Draw sluice A", keys: "1" },
  Command { id: Action.choose_sluice(:b), label: "Draw sluice B", keys: "2" },
  Command { id: Action.choose_sluice(:c), label: "Draw sluice C", keys: "3" },
  Command { id: Action.cancel, label: "Drop the stroke you're making", keys: "escape" },
  Command { id: Action.undo, label: "Undo", keys: "mod+z" },
  Command { id: Action.redo, label: "Redo", keys: "mod+shift+z" },
]

pub fn perform(wanted: Action) {
  match wanted {
    :choose(tool) => chisel.choose_tool(tool)
    :choose_sluice(letter) => chisel.choose_sluice(letter)
    :undo => if not controls.drop_all() { workshop.step_back() }
    :redo => if not controls.drop_all() { workshop.step_forward() }
    :cancel => controls.drop(:cliff)
    :listen => listening.toggle()
  }
}

pub view Toolbar() {
  live advice = hints.advise(workshop.instrument, workshop.sea, playback.held)
  live pointed_at = if chisel.cursor is some(cell) {
    hints.describe(workshop.instrument, cell, playback.levels)
  } else {
    none
  }

  <div class="toolbar">
    <div class="segmented" role="group" aria-label="Tool">
      for tool in Tool.all {
        <button aria-pressed={chisel.tool == tool} on.click={chisel.choose_tool(tool)}>
          match tool {
            :cave => <Icon name={icons.pickaxe}/>
            :vent => <Icon name={icons.wind}/>
            :fill => <Icon name={icons.brick_wall}/>
            :sluice => <Icon name={icons.fence}/>
          }
          {tool.label}
        </button>
      }
    </div>
    if chisel.tool == :sluice { <Letters/> } else { <Brushes/> }
    <div>
      <button
        class="ghost icon"
        aria-label="Undo"
        data-tip="Undo"
        disabled={not workshop.can_undo}
        on.click={perform(:undo)}
      >
        <Icon name={icons.undo_2}/>
      </button>
      <button
        class="ghost icon"
        aria-label="Redo"
        data-tip="Redo"
        disabled={not workshop.can_redo}
        on.click={perform(:redo)}
      >
        <Icon name={icons.redo_2}/>
      </button>
      <button
        class="ghost icon"
        aria-label="Start this coast over"
        data-tip="Start this coast over"
        disabled={not workshop.is_changed}
        on.click={workshop.start_over()}
      >
        <Icon name={icons.rotate_ccw}/>
      </button>
    </div>
    if workshop.place is :shared(_) {
      <RemoveButton key={workshop.listing} listing={workshop.listing}/>
    }
    <p id="hint">{@pointed_at else @advice else chisel.tool.hint}</p>
  </div>
}

view Brushes() {
  <div class="segmented" role="group" aria-label="Brush">
    for brush in Brush.all {
      <button
        aria-label={brush.label}
        data-tip={brush.label}
        aria-pressed={chisel.width == brush.width}
        disabled={chisel.tool == :vent}
        on.click={chisel.choose_brush(brush)}
      >
        <span class="dab" style.width="{3 + brush.width * 3}px"></span>
      </button>
    }
  </div>
}

view Letters() {
  <div class="segmented" role="group" aria-label="Letter">
    for letter in Letter.all {
      <button aria-pressed={chisel.letter == letter} on.click={chisel.choose_sluice(letter)}>
        {letter.label}
      </button>
    }
  </div>
}
