// Choosing squares. Chalk only ever goes on stock, and never on more squares than the job takes.
import ./drum { Cell, SquareId, all_squares, cell_of }
import ./ledger { Ledger }
import ./wear

pub fn stock(ledger: Ledger) -> List<SquareId> {
  all_squares.filter(id => ledger.squares[id].place == :stock)
}

// A drag from one square to the opposite corner of a rectangle.
pub data Stroke { start: SquareId, corner: Cell }

fn Stroke.covers(self, id: SquareId) -> Bool {
  (from, cell) = (cell_of(@start), cell_of(id))
  min(from.column, @corner.column) <= cell.column <= max(from.column, @corner.column)
    and min(from.row, @corner.row) <= cell.row <= max(from.row, @corner.row)
}

// A stroke that starts on chalk rubs it out. Any other adds chalk, working outward from its start.
pub fn after_stroke(
  ledger: Ledger,
  chalked: [SquareId],
  stroke: Stroke,
  wanted: Size,
) -> List<SquareId> {
  if chalked.has(stroke.start) { return chalked.filter(id => not stroke.covers(id)) }
  added = stock(ledger)
    .filter(id => stroke.covers(id) and not chalked.has(id))
    .sorted_by(id => cell_of(id).steps_to(cell_of(stroke.start)))
  (chalked.list() + added).first_items(wanted).list()
}

pub type Preference = thick | thin

// How many microns it's worth giving up to avoid a seam.
const worth_of_a_seam = 220

// Adds to the chalk until there's enough of it, or the stock runs out.
pub fn filled(
  ledger: Ledger,
  chalked: [SquareId],
  wanted: Size,
  preference: Preference,
) -> List<SquareId> {
  var chosen = chalked.list()
  while chosen.size < wanted {
    free = stock(ledger).filter(id => not chosen.has(id))
    best = free.min_by(id => rank(ledger, chosen, id, preference)) else break
    chosen.push(best)
  }

  chosen
}

// The lowest rank is the best. Of two equally good squares, that's the one that makes a neater
// shape.
fn rank(ledger: Ledger, chosen: [SquareId], id: SquareId, preference: Preference) -> (Int, Int) {
  thickness: Int = ledger.squares[id].thickness
  joins = chosen.count(other => wear.are_joined(ledger.squares, id, other))
  cost = if preference == :thin { thickness } else { -thickness }
  (if joins == 0 { cost + worth_of_a_seam } else { cost }, -joins)
}
