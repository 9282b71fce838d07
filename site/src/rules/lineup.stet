// Which swell is which, as swells come and go.
import ./sea { Swell, most_swells }

// A swell's place on the cards changes when one before it is removed, but it keeps its slot in the
// moving sea. With two swells, the last slot is spare.
pub type Slot = Int where 0 <= it < most_swells

pub type Lineup { slots: [Slot; most_swells] = [0, 1, 2] }
  claim @slots.all_distinct(slot => slot)

pub fn Lineup.new() -> Lineup { Lineup {} }

pub fn Lineup.slot_of(self, index: Size) -> Slot { @slots[index] }

// The lineup once this one of three swells has been removed.
pub fn Lineup.without(self, index: Size) -> Lineup {
  [first, second, third] = @slots
  match index {
    0 => Lineup { slots: [second, third, first] }
    1 => Lineup { slots: [first, third, second] }
    else => self
  }
}

// The lineup once a third swell has been put in at this place.
fn Lineup.including(self, index: Size) -> Lineup {
  claim result.without(index) == self

  [first, second, spare] = @slots
  match index {
    0 => Lineup { slots: [spare, first, second] }
    1 => Lineup { slots: [first, spare, second] }
    else => self
  }
}

// Follows another tab's change, which only the swells' settings tell of.
pub fn Lineup.following(self, before: [Swell], after: [Swell]) -> Lineup {
  if after.size < before.size { return @without(odd_one_out(before, after)) }
  if after.size > before.size { return @including(odd_one_out(after, before)) }
  self
}

// If no earlier swell accounts for the difference, it's taken to be the last.
fn odd_one_out(more: [Swell], fewer: [Swell]) -> Size {
  for index in reverse 0..more.size {
    if more[..index] + more[index + 1..] == fewer { return index }
  }

  fewer.size
}
