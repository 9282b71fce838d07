import ./sketches { at, sketch }

fn vent_lengths(picture: Str, band: Band) -> List<List<Int>> {
  find_pockets(Shore(sketch(picture)), band)
    .map(pocket => pocket.vents.map(vent => Int(vent.route.size)))
}

test "rising water takes up a pocket's air" {
  [pocket] = find_pockets(Shore(sketch("##..#\n##...\n.....")), 5) else panic("not one pocket")
  expect pocket.surface == 3
  expect pocket.volume(2_500_000) == 2_500_000
  expect pocket.volume(2_600_000) == 2_200_000
}

test "separate cracks are separate vents, and each stops when the sea covers it" {
  cave = """
    |||.
    ##..
    ||..
    ##..
    ....
    """
  expect vent_lengths(cave, 6) == [[3, 2]]
  expect vent_lengths(cave, 7) == [[3]]
}

test "a wide crack is one vent, as long as its shortest way" {
  expect vent_lengths("|||.\n||..\n##..\n....", 5) == [[2]]
}

test "a crack that ends in the rock isn't a vent" {
  expect vent_lengths("#||.\n##..\n....", 5) == [[]]
}

test "a crack into another cave is a vent only until that cave is sealed too" {
  caves = """
    #.||.
    ..##.
    ..##.
    .....
    """
  expect vent_lengths(caves, 6) == [[2]]
  expect vent_lengths(caves, 7) == [[]]
}

test "a vent's route goes from the cave to the open air" {
  [pocket] = find_pockets(Shore(sketch("||#\n#|.\n##.\n...")), 5) else panic("not one pocket")
  expect pocket.vents.map(vent => vent.route) == [[at(12, 6), at(12, 7), at(11, 7)]]
  expect pocket.vents[0].outlet == at(10, 7)
}
