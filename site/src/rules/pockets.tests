import ./cliff { Cliff }
import ./sketches { at, drag, sketch }

fn vent_lengths(picture: Str, band: Band) -> List<List<Int>> {
  find_pockets(Shore(sketch(picture)), band)
    .map(pocket => pocket.vents.map(vent => Int(vent.route.size)))
}

test "rising water takes up a pocket's air" {
  [pocket] = find_pockets(Shore(sketch("##..#\n##...\n.....")), 5) else panic("not one pocket")
  expect pocket.surface == 3
  expect pocket.volume(2_500_000) == 2_500_000
  expect pocket.volume(2_600_000) == 2_200_000
}

test "separate cracks are separate vents, and each stops when the sea covers it" {
  cave = """
    |||.
    ##..
    ||..
    ##..
    ....
    """
  expect vent_lengths(cave, 6) == [[3, 2]]
  expect vent_lengths(cave, 7) == [[3]]
}

test "a wide crack is one vent, as long as its shortest way" {
  expect vent_lengths("|||.\n||..\n##..\n....", 5) == [[2]]
}

test "a crack that ends in the rock isn't a vent" {
  expect vent_lengths("#||.\n##..\n....", 5) == [[]]
}

test "a crack into another cave is a vent only until that cave is sealed too" {
  caves = """
    #.||.
    ..##.
    ..##.
    .....
    """
  expect vent_lengths(caves, 6) == [[2]]
  expect vent_lengths(caves, 7) == [[]]
}

test "a vent's route goes from the cave to the open air" {
  [pocket] = find_pockets(Shore(sketch("||#\n#|.\n##.\n...")), 5) else panic("not one pocket")
  expect pocket.vents.map(vent => vent.route) == [[at(12, 6), at(12, 7), at(11, 7)]]
  expect pocket.vents[0].outlet == at(10, 7)
}

test "a crack is two vents once the sea covers the place where its arms join" {
  // The arms go up on each side of a chamber, whose shaft stands on the bend between them.
  var carved = Cliff()
  drag(edit carved, [(22, 5), (22, 12), (21, 12), (23, 12)], 1, :open)
  drag(edit carved, [(20, 33), (20, 4), (8, 4), (24, 4), (24, 33)], 1, :vent)
  shore = Shore(carved)
  expect find_pockets(shore, 4).map(pocket => pocket.vents.size) == [1]
  expect find_pockets(shore, 5).map(pocket => pocket.vents.size) == [2]
}
