test "every square has a cell and a name of its own" {
  for id in all_squares { expect square_at(cell_of(id)) == id }
  expect Set.of(all_squares.map(name_of)).size == 96
}

test "squares are named for where they were" {
  expect [name_of(0), name_of(13), name_of(71)] == ["A1", "B2", "L6"]
  expect [name_of(72), name_of(83), name_of(84)] == ["Lid 1", "Lid 12", "Base 1"]
}

test "the drum has two ends, two hoops and a rusty foot" {
  sizes = Zone.all.map(zone => all_squares.count(id => zone_of(id) == zone))
  expect sizes == [12, 12, 24, 40, 8]
}

test "the wall doesn't wrap round, and doesn't touch the ends" {
  expect are_neighbors(0, 1) and are_neighbors(0, 12)
  expect not are_neighbors(11, 12) and not are_neighbors(0, 13)
  expect not are_neighbors(61, 72)
  expect square_at(lid_corner) is none
}
