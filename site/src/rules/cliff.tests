import ./sketches { at, sketch }

fn count_dug(carved: Cliff) -> Int {
  Cliff().cells.count(ground => ground == :rock) - carved.cells.count(ground => ground == :rock)
}

test "brushes are round" {
  for (width, area) in [(1, 1), (3, 5), (5, 21)] {
    var carved = Cliff()
    carved.carve_round(at(30, 10), width, :open)
    expect count_dug(carved) == area
  }
}

test "a brush at the edge of the grid doesn't wrap round" {
  var carved = Cliff()
  carved.carve_round(at(63, 0), 3, :open)
  expect count_dug(carved) == 3
}

test "a vent that's drawn through a cave and out to sea only cuts the rock" {
  var carved = sketch("##..#")
  carved.carve_line(at(15, 4), at(5, 4), 1, :vent)
  expect carved == sketch("||..|")
}

test "filling puts the cliff back, and builds nothing beyond it" {
  var carved = sketch("..||.")
  carved.carve_line(at(0, 4), at(20, 4), 5, :rock)
  expect carved == Cliff()
}

expect line(at(0, 0), at(4, 1)) == [at(0, 0), at(1, 0), at(2, 0), at(2, 1), at(3, 1), at(4, 1)]
expect line(at(3, 3), at(3, 3)) == [at(3, 3)]

test "a sluice only changes caves and other sluices" {
  var carved = sketch(".#|B.#")
  carved.carve_line(at(5, 4), at(20, 4), 1, :sluice(:a))
  expect carved == sketch("A#|AA#") and carved.at(at(14, 4)) == :sluice(:a)
}

test "Cave reopens a sluice, Fill makes it rock, and Vent leaves it alone" {
  (ground, picture) = each((Ground.open, "."), (Ground.rock, "#"), (Ground.vent, "C"))
  var carved = sketch("C")
  carved.carve(at(11, 4), ground)
  expect carved == sketch(picture)
}
