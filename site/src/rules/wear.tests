import random
import ./drum

fn new_sheet() -> List<Square> {
  drum.all_squares.map(id => Square(drum.zone_of(id).thickness))
}

test "a firebox wears faster than the rest, and seams and busy years speed up both" {
  expect yearly_loss(:stove, 3, 0, :steady) == 130
  expect yearly_loss(:stove, 4, 0, :steady) == 15
  expect yearly_loss(:stove, 3, 5, :steady) == 156
  expect yearly_loss(:stove, 4, 5, :busy) == 36
}

// What an object's slots lose in a steady year, as so many microns for so many squares.
fn losses(kind: Kind) -> List<(Int, Int)> {
  List
    .filled_by(kind.size, slot => yearly_loss(kind, slot, 0, :steady))
    .group_by(loss => loss)
    .map((loss, slots) => (Int(loss), Int(slots.size)))
}

// A saved game is replayed with these figures, so a change to one can cut it short.
test losses {
  :stove  => [(130, 4), (15, 16)]
  :trunk  => [(60, 3), (5, 15)]
  :can    => [(90, 3), (10, 12)]
  :tray   => [(80, 2), (10, 10)]
  :sign   => [(60, 2), (10, 8)]
  :pan    => [(120, 2), (20, 4)]
  :lorry  => [(90, 2), (10, 4)]
  :hinges => [(95, 2), (20, 2)]
  :lamp   => [(90, 1), (15, 3)]
  :plane  => [(110, 1), (20, 2)]
}

test "the first hole is in whichever square runs out first" {
  firebox = Part { id: 72, slot: 0, thickness: 1200 }
  expect years_to_first_hole(:stove, [firebox], 0, :steady) == 7
  expect years_to_first_hole(:stove, [firebox], 0, :busy) == 4
  expect years_to_first_hole(:stove, [firebox, Part { id: 0, slot: 9, thickness: 350 }], 0, :steady)
    == 4
  expect years_to_first_hole(:stove, [], 0, :steady) is none
}

test "the thickest squares come first" {
  expect thickest_first(new_sheet(), [70, 1, 12, 0, 80]) == [80, 12, 0, 1, 70]
}

test "squares that touch only at a corner are separate pieces" {
  expect count_pieces(new_sheet(), []) == 0
  expect count_pieces(new_sheet(), [0, 2, 1, 13]) == 1
  expect count_pieces(new_sheet(), [0, 13, 72]) == 3
}

test "a cut doesn't heal when both sides are back in stock" {
  var sheet = new_sheet()
  for id in [1, 2] { sheet[id] = sheet[id].fitted(0, id, 1994).cut_out(1997) }
  expect count_pieces(sheet, [1, 2]) == 1
  expect count_pieces(sheet, [0, 1, 2, 3]) == 3
}

test "a square isn't joined to the hole that was cut away from it" {
  var sheet = new_sheet()
  sheet[0] = sheet[0].fitted(0, 0, 1994).worn_by(500).cut_out(1997)
  sheet[1] = sheet[1].fitted(0, 1, 1994).cut_out(1997)
  expect not are_joined(sheet, 0, 1)
}

// Numbers the squares, and gives each the lowest number that it touches, until none changes.
fn plain_pieces(ids: [SquareId], pasts: [Int]) -> Int {
  var labels = List.filled_by(ids.size, at => at), has_changed = true
  while has_changed {
    has_changed = false
    for a, one in ids.map(drum.cell_of) {
      for b, other in ids.map(drum.cell_of) {
        touch = (one.row - other.row).abs() + (one.column - other.column).abs() == 1
        if touch and pasts[a] == pasts[b] and labels[b] < labels[a] {
          labels[a] = labels[b]
          has_changed = true
        }
      }
    }
  }

  Set.of(labels).size
}

// The squares come from one side of the wall and the lid, so that many of them touch.
test "pieces are counted as a plain model counts them" (seed: u32) {
  var rng = random.new(seed), sheet = new_sheet()
  ids = rng.sample(drum.all_squares.filter(id => drum.cell_of(id).column < 3), rng.below(21))
  pasts = ids.map(_ => max(0, rng.below(6) - 2))

  // Past 0 is new steel. Past 2 shares its years with past 1, and past 3 shares its object.
  for at, id in ids {
    if pasts[at] == 0 { continue }
    object: Size = if pasts[at] == 2 { 1 } else { 0 }
    sheet[id] = sheet[id].fitted(object, at, 1994).cut_out(if pasts[at] == 3 { 1999 } else { 1997 })
  }

  expect count_pieces(sheet, ids) == plain_pieces(ids, pasts)
}
