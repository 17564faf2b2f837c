import ./drum

fn new_sheet() -> List<Square> {
  drum.all_squares.map(id => Square(drum.zone_of(id).thickness))
}

test "a firebox wears faster than the rest, and seams and busy years speed up both" {
  expect yearly_loss(:stove, 3, 0, :steady) == 130
  expect yearly_loss(:stove, 4, 0, :steady) == 15
  expect yearly_loss(:stove, 3, 5, :steady) == 156
  expect yearly_loss(:stove, 4, 5, :busy) == 36
}

test "the first hole is in whichever square runs out first" {
  firebox = Part { id: 72, slot: 0, thickness: 1200 }
  expect years_to_first_hole(:stove, [firebox], 0) == 7
  expect years_to_first_hole(:stove, [firebox, Part { id: 0, slot: 9, thickness: 350 }], 0) == 4
  expect years_to_first_hole(:stove, [], 0) is none
}

test "the thickest squares come first" {
  expect thickest_first(new_sheet(), [70, 1, 12, 0, 80]) == [80, 12, 0, 1, 70]
}

test "squares that touch only at a corner are separate pieces" {
  expect count_pieces(new_sheet(), []) == 0
  expect count_pieces(new_sheet(), [0, 2, 1, 13]) == 1
  expect count_pieces(new_sheet(), [0, 13, 72]) == 3
}

test "a cut doesn't heal when both sides are back in stock" {
  var sheet = new_sheet()
  for id in [1, 2] { sheet[id] = sheet[id].fitted(0, id, 1994).cut_out(1997) }
  expect count_pieces(sheet, [1, 2]) == 1
  expect count_pieces(sheet, [0, 1, 2, 3]) == 3
}
