// Which screen is open, and what the biography is following.
import ./game
import ./rules/biography
import ./rules/drum { SquareId }
import ./rules/households { Need }
import ./rules/square { ObjectId, Year }

pub table Screen | label: Str {
  stall          | "Workshop"
  households     | "Households"
  biography      | "Biography"
  ledger         | "Ledger"
}

pub type Subject = square(SquareId) | object(ObjectId)

// Undo can unmake an object and give its number to another, so a pick doesn't keep the number. It
// keeps the need that the object was made for, which handing it on doesn't change.
type Pick = square(SquareId) | object(need: Need, made: Year)

pub var current = Screen.stall
var picked: Pick? = none

pub live subject: Subject? = match @picked {
  some(:square(id)) => Subject.square(id)
  some(:object(_, _)) => game.ledger.tenures
    .first_where(tenure => pick_of(tenure.object) == @picked)
    .map(tenure => Subject.object(tenure.object))
  none => none
}

fn pick_of(id: ObjectId) -> Pick {
  :object(biography.tenures_of(game.ledger, id)[0].need, game.ledger.objects[id].made)
}

pub live followed: List<SquareId> = match @subject {
  some(:square(id)) => [id]
  some(:object(id)) => biography.squares_of(game.ledger, id)
  none => []
}

pub fn open(screen: Screen) { @current = screen }

pub fn follow(chosen: Subject?) {
  @picked = match chosen {
    some(:square(id)) => Pick.square(id)
    some(:object(id)) => pick_of(id)
    none => none
  }

  @current = :biography
}
