// What would come of the squares that are chalked for a caller.
import ./biography { Relative, has_owners, is_tidy, listed }
import ./drum { SquareId }
import ./ledger { Ledger }
import ./square { ObjectId }
import ./wear { Part }
import ./workshop { Move, Visit }

pub fn move_for(visit: Visit, chalked: [SquareId]) -> Move? {
  match visit.stage {
    :asking => :make(visit.need, chalked.list())
    :worn(object) => :patch(object, chalked.list())
    :finished(_) | :sent_home(_) | :taken_apart(_) | :handed_on(_) => none
  }
}

spec fn is_brought(ledger: Ledger, visit: Visit, id: SquareId) -> Bool {
  visit.object() is some(object) and ledger.squares[id].is_in(object)
}

spec fn shows(parts: [Part], id: SquareId) -> Bool {
  any part in parts { part.id == id }
}

// The caller's object, with as much of the work done as there's chalk for.
pub fn preview(ledger: Ledger, visit: Visit, chalked: [SquareId]) -> List<Part> {
  claim every part in result { chalked.has(part.id) or is_brought(ledger, visit, part.id) }

  // Nothing is left out but a hole, or chalk that there's no room for.
  spec is_own = visit.is_about_own_object(ledger)
  claim every id: SquareId {
    if is_own
        and is_brought(ledger, visit, id)
        and (chalked.is_empty() or ledger.squares[id].thickness > 300) {
      shows(result, id)
    }
  }

  claim if is_own and chalked.size <= visit.squares_wanted(ledger) {
    every id in chalked { shows(result, id) }
  }

  var unused = wear.thickest_first(ledger.squares, chalked).reversed()
  var parts = List<Part>()
  present = if visit.object() is some(object) { ledger.parts(object) } else { List<Part>() }
  for slot in 0..visit.need.kind.size {
    invariant every id in unused { chalked.has(id) }
    invariant every id in chalked { unused.has(id) or shows(parts, id) }
    invariant every at, part in present {
      if at < slot and (chalked.is_empty() or part.thickness > 300) { shows(parts, part.id) }
    }

    invariant unused.size <= max(
      0,
      chalked.size
        - if present.is_empty() {
          slot
        } else {
          present[..min(slot, present.size)].count(part => part.thickness <= 300)
        },
    )

    is_sound = present.get(slot) is some(part) and not ledger.squares[part.id].is_worn_through()
    if not is_sound and unused.pop() is some(id) {
      parts.push(Part { id, slot, thickness: ledger.squares[id].thickness })
    } else if present.get(slot) is some(part) {
      parts.push(part)
    }
  }

  parts
}

// What the metal on the counter has been, apart from the caller's object itself.
pub fn past(ledger: Ledger, visit: Visit, chalked: [SquareId]) -> List<Relative> {
  spec parts = preview(ledger, visit, chalked)
  claim is_tidy(result) and has_owners(ledger, result, parts.map(part => part.id))
  claim every other: ObjectId {
    listed(result, other)
      == if other == visit.object() {
        0
      } else {
        parts.count(part => ledger.squares[part.id].was_in(other))
      }
  }

  biography.past_of(ledger, preview(ledger, visit, chalked).map(part => part.id))
    .filter(relative => relative.object != visit.object())
}
