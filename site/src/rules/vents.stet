// Finds the vents that lead from a pocket to the open air.
import ./cliff { Cliff }
import ./flood { flood }
import ./grid { Cell, cell_count, neighbors, touches }

// Where a vent leaves a cave: the last cell of the one, and the first of the other.
pub data Mouth { inside: Cell, outside: Cell }

// `route` is the shortest way from the mouth to the open air, and its size is the vent's length.
// `outlet` is the open cell that it comes out in.
pub data Vent { mouth: Mouth, route: List<Cell>, outlet: Cell }

// A route that hasn't reached the open air yet.
data Way { mouth: Mouth, route: List<Cell> }

// Each separate crack is one vent, even if it meets the pocket in several places.
pub fn find_vents(carved: Cliff, sky: Set<Cell>, pocket: [Cell]) -> List<Vent> {
  claim every vent in result { joins(vent.mouth, pocket, sky) }

  mouths = find_mouths(sky, pocket)
  if mouths.is_empty() { return [] }
  var found = List<Vent>(), is_taken = List.filled(cell_count, false)
  for mouth in mouths {
    if is_taken[mouth.outside] { continue }
    crack = flood(edit is_taken, mouth.outside, (_, to) => carved.at(to) == :vent and sky.has(to))
    found.push(shortest_way(carved, sky, mouths.filter(other => crack.has(other.outside))))
  }

  found
}

spec fn joins(mouth: Mouth, pocket: [Cell], sky: Set<Cell>) -> Bool {
  pocket.has(mouth.inside) and touches(mouth.inside, mouth.outside) and sky.has(mouth.outside)
}

// The highest come first and win any tie, so that a vent keeps its mouth as the water rises.
fn find_mouths(sky: Set<Cell>, pocket: [Cell]) -> List<Mouth> {
  claim every mouth in result { joins(mouth, pocket, sky) }

  var mouths = List<Mouth>()
  for inside in pocket {
    for outside in neighbors(inside) {
      if sky.has(outside) { mouths.push(Mouth { inside, outside }) }
    }
  }

  mouths.sorted_by(mouth => (-mouth.outside, -mouth.inside))
}

// A breadth-first search from all of one crack's mouths at once.
fn shortest_way(carved: Cliff, sky: Set<Cell>, mouths: [Mouth]) -> Vent {
  claim mouths.has(result.mouth)

  var ways = mouths.map(mouth => Way { mouth, route: [mouth.outside] })
  var seen = Set.of(mouths.map(mouth => mouth.outside))
  while not ways.is_empty() {
    invariant every way in ways { mouths.has(way.mouth) }

    way = ways.remove(0)
    for next in neighbors(way.route[way.route.size - 1]) {
      if not sky.has(next) or seen.has(next) { continue }
      if carved.at(next) == :open {
        return Vent { mouth: way.mouth, route: way.route, outlet: next }
      }

      seen.add(next)
      ways.push(Way { mouth: way.mouth, route: way.route + [next] })
    }
  }

  panic("the sky only gets into a crack from the open air")
}
