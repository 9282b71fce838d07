// Why the search in `shortest_way` finds the shortest way.
part of vents

spec fn Way.end(self) -> Cell { @route.last() else @mouth.outside }

// The length of the route by which the search came to a cell. Only the mouths have no entry.
spec fn depth(depths: SpecMap<Cell, Int>, cell: Cell) -> Int { depths.get(cell) else 1 }

// The waiting ways are in order of length, and each is `reach` cells long or one more.
spec fn is_queue(ways: [Way], seen: Set<Cell>, depths: SpecMap<Cell, Int>, reach: Int) -> Bool {
  (every way in ways {
    seen.has(way.end())
      and depth(depths, way.end()) == way.route.size
      and reach <= way.route.size <= reach + 1
  })
    and every j in 0..ways.size {
      every i in 0..j { ways[i].route.size <= ways[j].route.size }
    }
}

// The search has gone on from this cell to all of the sky that's beside it.
spec fn is_explored(
  sky: Set<Cell>,
  seen: Set<Cell>,
  depths: SpecMap<Cell, Int>,
  cell: Cell,
) -> Bool {
  every next: Cell {
    if touches(cell, next) and sky.has(next) {
      seen.has(next) and depth(depths, next) <= depth(depths, cell) + 1
    }
  }
}

spec fn is_waiting(ways: [Way], cell: Cell) -> Bool {
  any way in ways { way.end() == cell }
}

spec fn are_unbroken(carved: Cliff, sky: Set<Cell>, mouths: [Mouth], ways: [Way]) -> Bool {
  every way in ways {
    mouths.has(way.mouth) and is_unbroken(carved, sky, way.mouth, way.route)
  }
}

// The search has seen the mouths, and nothing but cracks, and has gone at most a step past `reach`.
spec fn has_spread_from(
  carved: Cliff,
  mouths: [Mouth],
  seen: Set<Cell>,
  depths: SpecMap<Cell, Int>,
  reach: Int,
) -> Bool {
  (every mouth in mouths {
    seen.has(mouth.outside) and depth(depths, mouth.outside) == 1
  })
    and every cell in seen {
      carved.at(cell) == :vent and depth(depths, cell) <= reach + 1
    }
}

// A way out that was shorter than `reach` would have been explored to its end, and its outlet seen.
proof fn none_is_shorter(
  carved: Cliff,
  sky: Set<Cell>,
  mouths: [Mouth],
  seen: Set<Cell>,
  depths: SpecMap<Cell, Int>,
  reach: Int,
) {
  require has_spread_from(carved, mouths, seen, depths, reach)
  require every cell in seen {
    depth(depths, cell) >= reach or is_explored(sky, seen, depths, cell)
  }

  claim every mouth in mouths { has_no_shorter_way(carved, sky, mouth, reach) }

  prove every other: Vent {
    if mouths.has(other.mouth) and is_way_out(carved, sky, other) { reach <= other.route.size }
  } by {
    prove every i in 0..min(other.route.size, reach) {
      seen.has(other.route[i]) and depth(depths, other.route[i]) <= i + 1
    }
  }
}
