// The tool in the listener's hand, and the stroke that it's making.
import ../rules/cliff { Ground, Letter }
import ../rules/grid { Cell }
import ./workshop

pub table Tool | label: Str | hint: Str {
  cave         | "Cave"     | "Drag through the rock to dig. Bigger chambers sing deeper."
  vent         | "Vent"     | "Drag from a chamber to the sky to give it a voice. Longer vents sing deeper."
  fill         | "Fill"     | "Drag to put the rock back. A wall that hangs from the roof splits a pocket."
  sluice       | "Sluice"   | "Drag from rock to rock across a passage. The caves behind it get their own beat."
}

// Widths are in cells.
pub table Brush | label: Str     | width: Int {
  small         | "Small brush"  | 1
  medium        | "Medium brush" | 3
  large         | "Large brush"  | 5
}

pub var tool = Tool.cave
pub var brush = Brush.medium
pub var letter = Letter.a
pub var cursor: Cell? = none

// Only one pointer carves at a time, or a second finger would draw lines across to the first.
var carving_pointer: Int? = none

pub live width = if @tool is :vent | :sluice { 1 } else { @brush.width }

live ground: Ground = match @tool {
  :cave => :open
  :vent => :vent
  :fill => :rock
  :sluice => :sluice(@letter)
}

pub fn choose_tool(chosen: Tool) { @tool = chosen }
pub fn choose_brush(chosen: Brush) { @brush = chosen }

pub fn choose_sluice(chosen: Letter) {
  @tool = :sluice
  @letter = chosen
}

pub fn press(pointer: Int, cell: Cell) {
  if is_another_carving(pointer) { return }
  @carving_pointer = pointer
  @cursor = cell
  cut_to(cell)
}

pub fn move(pointer: Int, cell: Cell) {
  if is_another_carving(pointer) { return }
  if @carving_pointer is none { @cursor = cell } else if @cursor != cell { cut_to(cell) }
}

// If the pointer comes back still carving, it starts afresh where it comes in.
pub fn leave(pointer: Int) {
  if not is_another_carving(pointer) { @cursor = none }
}

pub fn lift(pointer: Int) {
  if @carving_pointer != pointer { return }
  @carving_pointer = none
  workshop.settle()
}

// The browser has taken this pointer away, as it does for a pinch or a palm.
pub fn lose(pointer: Int) {
  if @carving_pointer == pointer { cancel() }
}

// Takes back the stroke that's under way. Returns false if there's none.
pub fn cancel() -> ignorable Bool {
  if @carving_pointer is none { return false }
  @carving_pointer = none
  workshop.abandon()
  true
}

// Another tab can remove the coast in the middle of a stroke, which mustn't go on in the next one.
task drop_stroke {
  restart on workshop.listing

  cancel()
}

// The keyboard's way to move, and to carve. If no cursor is showing, this only shows it.
pub fn step(from: Cell, to: Cell, is_cutting: Bool) {
  was_showing = @cursor is not none
  @cursor = to
  if not (is_cutting and was_showing) { return }
  workshop.carve(from, to, @width, @ground)
  workshop.settle()
}

fn is_another_carving(pointer: Int) -> Bool { @carving_pointer is some(other) and other != pointer }

fn cut_to(cell: Cell) {
  workshop.carve(@cursor else cell, cell, @width, @ground)
  @cursor = cell
}
