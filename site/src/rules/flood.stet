// The flood fill that finds the sea, the sky, each pocket and each vent.
import ./grid { Cell, cell_count, neighbors, touches }

// Each cell but the first is one step from an earlier one, so the first leads to them all.
pub spec fn is_connected(cells: [Cell], can_step: pure fn(Cell, Cell) -> Bool) -> Bool {
  every i in 1..cells.size {
    any j in 0..i { touches(cells[j], cells[i]) and can_step(cells[j], cells[i]) }
  }
}

// Every cell that's one step from these has been taken.
spec fn has_spread(cells: [Cell], is_taken: [Bool], can_step: pure fn(Cell, Cell) -> Bool) -> Bool {
  is_taken.size == cell_count and every from in cells {
    every to: Cell {
      if touches(from, to) and can_step(from, to) { is_taken[to] }
    }
  }
}

// Takes the seed and every free cell that it leads to, and returns them, nearest first.
pub fn flood(
  edit is_taken: List<Bool>,
  seed: Cell,
  can_step: pure fn(Cell, Cell) -> Bool,
) -> List<Cell> {
  require is_taken.size == cell_count and not is_taken[seed]
  claim is_taken.size == cell_count
  claim result.size > 0 and result[0] == seed and is_connected(result, can_step)
  claim every cell: Cell { is_taken[cell] == (old is_taken[cell] or result.has(cell)) }
  claim result.all_distinct(cell => cell) and every cell in result { not (old is_taken)[cell] }
  claim every from in result {
    every to: Cell {
      if touches(from, to) and can_step(from, to) { is_taken[to] }
    }
  }

  var found: List<Cell> = [seed], done = 0
  is_taken[seed] = true
  while done < found.size {
    // The cells before `done` lead nowhere new. Without this, the proof takes a long search.
    invariant done <= found.size and has_spread(found[..done], is_taken, can_step)

    from = found[done]
    for side, to in neighbors(from) {
      invariant done < found.size
        and found[done] == from
        and has_spread(found[..done], is_taken, can_step)
      invariant every seen in neighbors(from)[..side] { is_taken[seen] or not can_step(from, seen) }

      if not is_taken[to] and can_step(from, to) {
        is_taken[to] = true
        found.push(to)
      }
    }

    done += 1
  }

  found
}
