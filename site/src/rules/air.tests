import ./sketches { at, sketch }

fn sizes(picture: Str, band: Band) -> List<Int> {
  divide(Shore(sketch(picture)), band).pockets.map(pocket => Int(pocket.size))
}

test "a cave is sealed when its door goes under, splits at a hanging wall, and then drowns" {
  cave = """
    ##.####
    ##.#..#
    ##....#
    ......#
    """
  expect sizes(cave, 4) == []
  expect sizes(cave, 5) == [8]
  expect sizes(cave, 6) == [2, 2]
  expect sizes(cave, 7) == [1]
  expect sizes(cave, 8) == []
}

test "a vent between two caves makes them one pocket" { expect sizes("##..||..", 0) == [6] }

test "a vent to the sky is part of the sky, and its cave isn't" {
  found = divide(Shore(sketch("||..")), 0)
  expect found.sky.has(at(12, 4))
  expect found.pockets == [[at(13, 4), at(14, 4)]]
}

test "a sluice holds no air, and lets none by" {
  expect sizes("..A...", 0) == [3] and sizes("||B..", 0) == [2]
  expect not divide(Shore(sketch("..A...")), 0).sky.has(at(13, 4))
}
