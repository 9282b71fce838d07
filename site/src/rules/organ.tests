// Compares the organ with a slow, plain model, which shares none of its searches.
import random
import ./cliff { Ground }
import ./sketches { at }

// Generated caves are dug in this corner, at the foot of the cliff's face.
const model_columns = 20
const model_rows = 14

// Spreads marks to the cells beside them until nothing changes.
fn spread(start: (Int, Int), can_step: fn((Int, Int), (Int, Int)) -> Bool) -> Set<(Int, Int)> {
  var marked = Set.of([start])
  loop {
    before = marked.keys()
    for (x, y) in before {
      for next in [(x + 1, y), (x - 1, y), (x, y + 1), (x, y - 1)] {
        is_inside = 0 <= next.0 < model_columns and 0 <= next.1 < model_rows
        if is_inside and not marked.has(next) and can_step((x, y), next) { marked.add(next) }
      }
    }

    if marked.size == before.size { return marked }
  }
}

fn ground(carved: Cliff, place: (Int, Int)) -> Ground { carved.at(at(place.0, place.1)) }

fn sea_up_to(carved: Cliff, row: Int) -> Set<(Int, Int)> {
  spread((0, 0), (_, to) => to.1 <= row and ground(carved, to) != :rock)
}

// Each pocket's cells, how many of them the surface is in, and whether it has a vent.
fn model(carved: Cliff, band: Band) -> List<(List<Int>, Int, Bool)> {
  seas = List.filled_by(model_rows, row => sea_up_to(carved, row))
  water = Set.of(
    seas[model_rows - 1].keys().filter(place => place.1 < band or not seas[place.1].has(place))
  )
  air = Set.of(
    spread((0, 0), (_, _) => true)
      .keys()
      .filter(place => ground(carved, place) != :rock and not water.has(place))
  )
  open_air = spread((0, model_rows - 1), (_, to) => air.has(to) and ground(carved, to) == :open)
  sky = spread(
    (0, model_rows - 1),
    (_, to) => open_air.has(to) or (air.has(to) and ground(carved, to) == :vent),
  )

  var found = List<(List<Int>, Int, Bool)>()
  for seed in air {
    if sky.has(seed) or found.any(pocket => pocket.0.has(at(seed.0, seed.1))) { continue }
    pocket = spread(seed, (_, to) => air.has(to) and not sky.has(to)).keys()
    found.push(
      (
        pocket.map(place => Int(at(place.0, place.1))).sorted(),
        pocket.count(place => place.1 == band and seas[band].has(place)),
        spread(seed, (_, to) => air.has(to)).has((0, model_rows - 1)),
      )
    )
  }

  found.sorted()
}

test "pockets, their water and their vents match the model" (seed: u32) {
  var generator = random.new(seed), carved = Cliff()
  grounds: List<Ground> = [:rock, :rock, :rock, :open, :open, :open, :vent, :vent]
  for column in 11..19 {
    for row in 1..11 {
      carved.carve(at(column, row), grounds[generator.below(grounds.size)])
    }
  }

  band: Band = 2 + generator.below(9)
  found = Organ(carved).pockets(band).map(pocket => {
    (pocket.cells.map(cell => Int(cell)).sorted(), Int(pocket.surface), not pocket.vents.is_empty())
  })

  expect found.sorted() == model(carved, band)
}
