// Finds the vents that lead from a pocket to the open air.
import ./cliff { Cliff }
import ./flood { flood }
import ./grid { Cell, cell_count, neighbors, touches }

part proofs/vents

// Where a vent leaves a cave: the last cell of the one, and the first of the other.
pub data Mouth { inside: Cell, outside: Cell }

// `route` is the shortest way from the mouth to the open air, and its size is the vent's length.
// `outlet` is the open cell that it comes out in.
pub data Vent { mouth: Mouth, route: List<Cell>, outlet: Cell }

// A route that hasn't reached the open air yet.
data Way { mouth: Mouth, route: List<Cell> }

// The route starts at the mouth, and is all cracks that the sky gets into, each beside the last.
pub spec fn is_unbroken(carved: Cliff, sky: Set<Cell>, mouth: Mouth, route: [Cell]) -> Bool {
  route.size > 0
    and route[0] == mouth.outside
    and (every cell in route { carved.at(cell) == :vent and sky.has(cell) })
    and every i in 1..route.size { touches(route[i - 1], route[i]) }
}

// An unbroken crack that ends at the open air.
pub spec fn is_way_out(carved: Cliff, sky: Set<Cell>, vent: Vent) -> Bool {
  is_unbroken(carved, sky, vent.mouth, vent.route)
    and touches(vent.route[vent.route.size - 1], vent.outlet)
    and carved.at(vent.outlet) == :open
    and sky.has(vent.outlet)
}

// Every way out from this mouth is at least so long.
pub spec fn has_no_shorter_way(carved: Cliff, sky: Set<Cell>, mouth: Mouth, length: Int) -> Bool {
  every other: Vent {
    if other.mouth == mouth and is_way_out(carved, sky, other) { length <= other.route.size }
  }
}

// Whatever way out the pocket has, one of these vents is at least as short.
pub spec fn misses_no_way(carved: Cliff, sky: Set<Cell>, pocket: [Cell], found: [Vent]) -> Bool {
  every other: Vent {
    if joins(other.mouth, pocket, sky) and is_way_out(carved, sky, other) {
      any vent in found { vent.route.size <= other.route.size }
    }
  }
}

// Each separate crack is one vent, even if it meets the pocket in several places.
pub fn find_vents(carved: Cliff, sky: Set<Cell>, pocket: [Cell]) -> List<Vent> {
  proved require every cell: Cell {
    if sky.has(cell) { carved.at(cell).holds_air() }
  }

  proved require every mouth: Mouth {
    if joins(mouth, pocket, sky) { carved.at(mouth.outside) == :vent }
  }

  claim every vent in result { joins(vent.mouth, pocket, sky) }
  claim every vent in result { is_way_out(carved, sky, vent) }
  claim every vent in result { has_no_shorter_way(carved, sky, vent.mouth, vent.route.size) }
  claim result.all_distinct(vent => vent.mouth)
  claim misses_no_way(carved, sky, pocket, result)

  mouths = find_mouths(sky, pocket)
  if mouths.is_empty() { return [] }
  var found = List<Vent>(), is_taken = List.filled(cell_count, false)
  for at, mouth in mouths {
    invariant every vent in found { is_taken[vent.mouth.outside] }
    invariant every done in mouths[..at] { is_taken[done.outside] }
    invariant every other in mouths {
      if is_taken[other.outside] {
        any vent in found { has_no_shorter_way(carved, sky, other, vent.route.size) }
      }
    }

    if is_taken[mouth.outside] { continue }
    crack = flood(edit is_taken, mouth.outside, (_, to) => carved.at(to) == :vent and sky.has(to))
    found.push(shortest_way(carved, sky, mouths.filter(other => crack.has(other.outside))))
  }

  found
}

spec fn joins(mouth: Mouth, pocket: [Cell], sky: Set<Cell>) -> Bool {
  pocket.has(mouth.inside) and touches(mouth.inside, mouth.outside) and sky.has(mouth.outside)
}

// The highest come first and win any tie, so that a vent keeps its mouth as the water rises.
fn find_mouths(sky: Set<Cell>, pocket: [Cell]) -> List<Mouth> {
  claim every mouth in result { joins(mouth, pocket, sky) }
  claim every mouth: Mouth {
    if joins(mouth, pocket, sky) { result.has(mouth) }
  }

  var mouths = List<Mouth>()
  for at, inside in pocket {
    for side, outside in neighbors(inside) {
      invariant every mouth: Mouth {
        if joins(mouth, pocket[..at], sky) { mouths.has(mouth) }
      }

      invariant every cell in neighbors(inside)[..side] {
        if sky.has(cell) { mouths.has(Mouth { inside, outside: cell }) }
      }

      if sky.has(outside) { mouths.push(Mouth { inside, outside }) }
    }
  }

  mouths.sorted_by(mouth => (-mouth.outside, -mouth.inside))
}

// A breadth-first search from all of one crack's mouths at once.
fn shortest_way(carved: Cliff, sky: Set<Cell>, mouths: [Mouth]) -> Vent {
  proved require every cell: Cell {
    if sky.has(cell) { carved.at(cell).holds_air() }
  }

  proved require every mouth in mouths {
    carved.at(mouth.outside) == :vent and sky.has(mouth.outside)
  }

  claim mouths.has(result.mouth)
  claim is_way_out(carved, sky, result)
  claim every mouth in mouths { has_no_shorter_way(carved, sky, mouth, result.route.size) }

  var ways = mouths.map(mouth => Way { mouth, route: [mouth.outside] })
  var seen = Set.of(mouths.map(mouth => mouth.outside))

  // For the proof: how far along each cell was found, and the length of the way that's in hand.
  spec var depths = SpecMap<Cell, Int>()
  spec var reach = 1
  while not ways.is_empty() {
    invariant are_unbroken(carved, sky, mouths, ways) and is_queue(ways, seen, depths, reach)
    invariant every cell in seen {
      is_explored(sky, seen, depths, cell) or is_waiting(ways, cell)
    }

    way = ways.remove(0)
    spec reach = way.route.size
    for side, next in neighbors(way.route[way.route.size - 1]) {
      invariant are_unbroken(carved, sky, mouths, ways) and is_queue(ways, seen, depths, reach)
      invariant has_spread_from(carved, mouths, seen, depths, reach)
      invariant seen.has(way.end()) and depth(depths, way.end()) == reach
      invariant every cell in seen {
        is_explored(sky, seen, depths, cell) or is_waiting(ways, cell) or cell == way.end()
      }

      invariant every cell in neighbors(way.end())[..side] { seen.has(cell) or not sky.has(cell) }

      if not sky.has(next) or seen.has(next) { continue }
      if carved.at(next) == :open {
        proof none_is_shorter(carved, sky, mouths, seen, depths, reach)
        return Vent { mouth: way.mouth, route: way.route, outlet: next }
      }

      seen.add(next)
      spec depths = depths.with_entry(next, reach + 1)
      ways.push(Way { mouth: way.mouth, route: way.route + [next] })
    }
  }

  panic("the sky only gets into a crack from the open air")
}
