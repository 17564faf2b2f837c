// The drum as it was on the day that it was opened. Its wall is unrolled into a sheet, its lid and
// base lie below that, and all three are ruled into squares about a hand wide.

pub const wall_columns = 12
pub const wall_rows = 6
pub const square_count = 96

pub const wall_squares = wall_columns * wall_rows
pub const squares_in_an_end = 12

pub type SquareId = Int where 0 <= it < square_count

// A thickness, in thousandths of a millimetre. Nothing on the drum is thicker than its ends.
pub type Microns = Int where 0 <= it <= 1200

pub const all_squares: List<SquareId> = List.filled_by(square_count, id => SquareId(id))

pub table Zone | label: Str     | thickness: Microns {
  lid          | "lid"          | 1200
  base         | "base"         | 1200
  hoop         | "rolling hoop" | 1000
  wall         | "wall"         | 800
  rust         | "rusty foot"   | 550
}

// A position on the bench, counted in squares from the top left corner of the wall.
pub data Cell { column: Int, row: Int }

pub const lid_corner = Cell { column: 0, row: 7 }
pub const base_corner = Cell { column: 8, row: 7 }

// An end is round, so it's four squares each way without the corners.
const end_shape: List<(Int, Int)> = [
  (1, 0), (2, 0), (0, 1), (1, 1), (2, 1), (3, 1), (0, 2), (1, 2), (2, 2), (3, 2), (1, 3), (2, 3),
]

pub fn cell_of(id: SquareId) -> Cell {
  if id < wall_squares {
    return Cell { column: id % wall_columns, row: id / wall_columns }
  }

  corner = if zone_of(id) == :lid { lid_corner } else { base_corner }
  (across, down) = end_shape[(id - wall_squares) % squares_in_an_end]
  Cell { column: corner.column + across, row: corner.row + down }
}

const squares_by_cell: Map<Cell, SquareId> = Map.of(all_squares, id => (cell_of(id), id))

pub fn square_at(cell: Cell) -> SquareId? { squares_by_cell.get(cell) }

pub table zone_of(id: SquareId) -> Zone {
  12..=23 or 48..=59 => :hoop
  64..=71            => :rust
  72..=83            => :lid
  84..=95            => :base
  else               => :wall
}

pub fn column_letter(column: Int) -> Text { "{Char(u8(65 + column))}" }

// Squares of the wall are named as on a map, and those of the ends are numbered.
pub fn name_of(id: SquareId) -> Text {
  match zone_of(id) {
    :lid => "Lid {id - wall_squares + 1}"
    :base => "Base {id - wall_squares - squares_in_an_end + 1}"
    :hoop | :wall | :rust => "{column_letter(id % wall_columns)}{id / wall_columns + 1}"
  }
}

pub fn Cell.steps_to(self, other: Cell) -> Int {
  (@column - other.column).abs() + (@row - other.row).abs()
}

pub fn are_neighbors(a: SquareId, b: SquareId) -> Bool { cell_of(a).steps_to(cell_of(b)) == 1 }
