import ./grid { cell_at, column_of }
import ./sketches { at, drag, gate, honeycomb, sketch, sluiced, twins, warren }

// Whose water is in each of the twins' chambers.
fn chambers(carved: Cliff) -> (Source, Source) {
  sources = find_sources(carved)
  (sources[at(21, 10)], sources[at(41, 10)])
}

test "a sluice makes a bay of what's behind it, whatever sluices are on the way" {
  var carved = twins()
  expect chambers(carved) == (:sea, :sea)
  gate(edit carved, 30, :a)
  expect chambers(carved) == (:sea, :bay(:a))
  gate(edit carved, 14, :c)
  expect chambers(carved) == (:bay(:c), :bay(:a))
}

test "a sluice shuts nothing off if there's a gap in it, or a vent that goes round it" {
  var carved = twins()
  gate(edit carved, 30, :a)
  if each(true, false) {
    carved.carve(at(30, 5), :open)
  } else {
    drag(edit carved, [(21, 26), (41, 26)], 1, :vent)
  }

  expect chambers(carved) == (:sea, :sea)
}

test "a bay can have an opening at 12 m, but not under it" {
  (row, source) = each((24, Source.bay(:b)), (23, Source.sea))
  var carved = twins()
  gate(edit carved, 14, :b)
  drag(edit carved, [(21, row), (5, row)], 1, :vent)
  expect chambers(carved) == (source, source)
}

test "a cave that the sea can't reach is no bay, even on top of a sluice that it can" {
  var carved = twins()
  drag(edit carved, [(30, 5), (30, 25)], 1, :open)
  carved.carve(at(30, 23), :sluice(:a))
  expect find_sources(carved).all(source => source == :sea)
}

test "the nearest sluice is the one with the shortest swim, and not the straightest line" {
  // A is two columns from the sea, but the swim to it goes the long way round.
  picture = """
    ##.A..
    ##.##.
    ....C.
    """
  expect find_sources(sketch(picture))[at(16, 5)] == :bay(:c)
}

test "of two sluices that are as near, the earlier letter wins, whichever is on top" {
  (lower, upper) = each((Letter.a, Letter.b), (Letter.b, Letter.a))
  var carved = twins()
  carved.carve(at(30, 4), :sluice(lower))
  carved.carve(at(30, 5), :sluice(upper))
  expect chambers(carved) == (:sea, :bay(:a))
}

test "with C in one column and A in the next, the bay is C's" {
  (rows_of_c, rows_of_a) = each(((4, 5), (4, 5)), ((4, 5), (4, 4)), ((4, 4), (5, 5)))
  var carved = twins()
  drag(edit carved, [(30, rows_of_c.0), (30, rows_of_c.1)], 1, :sluice(:c))
  drag(edit carved, [(31, rows_of_a.0), (31, rows_of_a.1)], 1, :sluice(:a))
  expect chambers(carved) == (:sea, :bay(:c))
}

test "sluices that touch side by side each keep their own bay" {
  sources = find_sources(sketch("..B..\n..B##\n..A.."))
  expect (sources[at(14, 6)], sources[at(14, 4)]) == (:bay(:b), :bay(:a))
}

// The rest is a slow, plain model of the rule, which shares none of the searches.
const far = 9999

fn beside(cell: Cell) -> List<Cell> {
  (x, y) = (column_of(cell), row_of(cell))
  [cell_at(x + 1, y), cell_at(x - 1, y), cell_at(x, y + 1), cell_at(x, y - 1)].filter_map(it => it)
}

// Lowers each of these cells' numbers to `step` more than a neighbor's, until nothing changes.
fn relax(edit numbers: List<Int>, cells: [Cell], step: Int) {
  var is_changing = true
  while is_changing {
    is_changing = false
    for cell in cells {
      for next in beside(cell) {
        if numbers[next] + step >= numbers[cell] { continue }
        numbers[cell] = numbers[next] + step
        is_changing = true
      }
    }
  }
}

fn plain_letter(carved: Cliff, swims: [Int], cell: Cell) -> Int {
  :sluice(own) = carved.at(cell) else panic("that's not a sluice")
  before = beside(cell).filter(next => swims[next] == swims[cell] - 1)
  if before.any(next => carved.at(next) is not :sluice(_)) { return Int(own) }
  before.map(next => plain_letter(carved, swims, next)).min()
    else panic("the swim came from nowhere")
}

fn model(carved: Cliff) -> List<Source> {
  dug = List<Cell>
    .filled_by(cell_count, it => it)
    .filter(it => is_land(it) and carved.at(it) != :rock)
  var swims =
    List<Int>.filled_by(cell_count, it => if not is_land(it) and row_of(it) < 24 { 0 } else { far })
  relax(edit swims, dug.filter(cell => row_of(cell) < 24), 1)

  // Each stretch ends up named by its lowest cell.
  hollows = dug.filter(cell => carved.at(cell) is :open | :vent)
  var names = List<Int>.filled(cell_count, far)
  for cell in hollows { names[cell] = cell }
  relax(edit names, hollows, 0)

  var sources = List.filled(cell_count, Source.sea)
  for name in hollows.filter(cell => names[cell] == cell) {
    stretch = hollows.filter(cell => names[cell] == name)
    around = stretch.flat_map(beside)
    if stretch.all(cell => swims[cell] == far) or around.any(cell => swims[cell] == 0) { continue }
    gates = around.filter(cell => carved.at(cell) is :sluice(_) and swims[cell] < far)
    (_, letter) = gates.map(cell => (swims[cell], plain_letter(carved, swims, cell))).sorted()[0]
    for cell in stretch { sources[cell] = :bay(Letter.all[letter]) }
  }

  sources
}

test "a generated cliff's bays match the model, and it has none without sluices" (seed: u32) {
  for bare in [honeycomb(seed), warren(seed)] {
    expect find_sources(bare).all(source => source == :sea)
    carved = sluiced(bare, seed)
    expect find_sources(carved) == model(carved)
  }
}

test "the generated cliffs do have bays of several letters" {
  is_warren = each(true, false)
  cliffs = List.filled_by(20, n => {
    sluiced(if is_warren { warren(u32(n)) } else { honeycomb(u32(n)) }, u32(n))
  })

  expect cliffs.count(carved => Set.of(find_sources(carved)).size > 2) >= 3
}
