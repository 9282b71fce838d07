// The coast that's being made, and its history.
import extra/undo
import ../coasts/places { Place, home }
import ../coasts/shelving { Listing }
import ../rules/cliff { Ground }
import ../rules/coast { Coast }
import ../rules/grid { Cell }
import ../rules/letters { Letter }
import ../rules/lineup { Lineup }
import ../rules/organ { Organ }
import ../rules/pitch { Tuning }
import ../rules/sea { Lateness, Swell, Tide, most_swells }
import ./shelf

pub var listing = shelf.last_open()
pub live place = @listing.place

// The lineup isn't saved, but Undo has to bring it back with its coast.
data Step { coast: Coast, lineup: Lineup = Lineup() }

// `current` runs ahead of `settled` during a gesture, which then becomes one step to undo.
var settled = Step { coast: shelf.load(@place) }
var current = @settled
var history = undo.History<Step>.new(max_steps: 200)

pub live coast = @current.coast
pub live lineup = @current.lineup
pub live carved = @current.coast.cliff
pub live sea = @current.coast.sea
pub live tuning = @current.coast.tuning
pub live instrument = Organ(@carved)
pub live letters = Letter.all.filter(letter => @carved.has_sluice(letter))
pub live bay_letters = Letter.all.filter(letter => @instrument.shore.has_bay(letter))

live original = shelf.original(@place)
pub live is_changed = @settled.coast != @original
pub live can_undo = @history.can_undo()
pub live can_redo = @history.can_redo()

pub fn carve(from: Cell, to: Cell, width: Int, ground: Ground) {
  @current.coast.cliff.carve_line(from, to, width, ground)
}

pub fn set_swell(index: Size, swell: Swell) { @current.coast.sea.swells[index] = swell }
pub fn set_tide(tide: Tide) { @current.coast.sea.tide = tide }

pub fn set_tick(letter: Letter, index: Size, is_ticked: Bool) {
  @current.coast.sea.swells[index].ticks.set(letter, is_ticked)
  settle()
}

pub fn set_lateness(letter: Letter, lateness: Lateness) {
  @current.coast.sea.lateness.set(letter, lateness)
}

pub fn add_swell() {
  if @sea.swells.size < most_swells {
    @current.coast.sea.swells.push(Swell { height: 40, period: 29 })
  }

  settle()
}

pub fn remove_swell(index: Size) {
  if @sea.swells.size == most_swells {
    _ = @current.coast.sea.swells.remove(index)
    @current.lineup = @lineup.without(index)
  }

  settle()
}

pub fn set_tuning(chosen: Tuning) {
  @current.coast.tuning = chosen
  settle()
}

pub fn start_over() {
  @current = Step { coast: @original }
  settle()
}

pub fn settle() {
  if @current.coast == @settled.coast { return }
  @history.record(@settled)
  @settled = @current
  shelf.save(@listing, @settled.coast)
}

// Shows the settled coast, and so drops any gesture's changes.
pub fn abandon() { @current = @settled }

pub fn step_back() {
  if @history.undo(edit @settled) { shelf.save(@listing, @settled.coast) }
  abandon()
}

pub fn step_forward() {
  if @history.redo(edit @settled) { shelf.save(@listing, @settled.coast) }
  abandon()
}

pub fn open(chosen: Place) { move_to(shelf.note_open(chosen)) }

fn move_to(next: Listing) {
  if next == @listing { return }
  @listing = next
  begin_at(Step { coast: shelf.load(@place) })
}

pub fn remove(unwanted: Listing) {
  shelf.remove(unwanted)
  open(home)
}

// The history is dropped, or Undo would put one coast or one tab's work in place of another.
fn begin_at(step: Step) {
  @settled = step
  abandon()
  @history.clear()
}

live saved_code = shelf.saved_code(@place)
live is_removed = not shelf.has(@listing)

task follow_other_tabs {
  restart on @saved_code, @is_removed

  // This saves nothing, since tabs that all saved at once could undo the other's next change.
  if @is_removed { return move_to(shelf.listing(home)) }
  saved = shelf.load(@place)
  if saved == @settled.coast { return }
  begin_at(Step {
    coast: saved,
    lineup: @lineup.following(@settled.coast.sea.swells, saved.sea.swells),
  })
}
