// What would come of the squares that are chalked for a caller.
import ./drum { SquareId }
import ./ledger { Ledger }
import ./square { ObjectId }
import ./wear { Part }
import ./workshop { Move, Visit }

pub fn move_for(visit: Visit, chalked: [SquareId]) -> Move? {
  match visit.stage {
    :asking => :make(visit.need, chalked.list())
    :worn(object) => :patch(object, chalked.list())
    :finished(_) | :sent_home(_) | :taken_apart(_) => none
  }
}

// The caller's object, with as much of the work done as there's chalk for.
pub fn preview(book: Ledger, visit: Visit, chalked: [SquareId]) -> List<Part> {
  var unused = wear.thickest_first(book.squares, chalked).reversed()
  var parts = List<Part>()
  present = if visit.object() is some(object) { book.parts(object) } else { List<Part>() }
  for slot in 0..visit.need.kind.size {
    is_sound = present.get(slot) is some(part) and not book.squares[part.id].is_worn_through()
    if not is_sound and unused.pop() is some(id) {
      parts.push(Part { id, slot, thickness: book.squares[id].thickness })
    } else if present.get(slot) is some(part) {
      parts.push(part)
    }
  }

  parts
}

// `first_hole` is a year, and supposes steady use.
pub data Forecast { seams: Size, first_hole: Int }

pub fn forecast_for(book: Ledger, object: ObjectId) -> Forecast? {
  seams = book.seams(object)
  years = try wear.years_to_first_hole(book.objects[object].need.kind, book.parts(object), seams)
  Forecast { seams, first_hole: book.year + years }
}

// The job is tried on a copy of the ledger, so the forecast is of the very thing that would be
// made.
pub fn forecast(book: Ledger, visit: Visit, chalked: [SquareId]) -> Forecast? {
  if chalked.size != visit.squares_wanted(book) { return none }
  var trial = copy book
  if move_for(visit, chalked) is some(move) {
    workshop.play(edit trial, move) catch _ { return none }
  }

  forecast_for(trial, try workshop.latest_object(trial, visit.need))
}
