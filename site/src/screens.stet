// Which screen is open, and what the biography is following.
import ./game
import ./rules/biography
import ./rules/drum { SquareId }
import ./rules/households { Need }
import ./rules/ledger { Tenure }
import ./rules/square { ObjectId, Year }

pub table Screen | label: Str {
  stall          | "Workshop"
  households     | "Households"
  biography      | "Biography"
  ledger         | "Ledger"
}

pub type Subject = square(SquareId) | object(ObjectId)

// Undo can unmake an object and give its number to another, so a pick doesn't keep the number.
type Pick = square(SquareId) | object(need: Need, made: Year)

pub var current = Screen.stall
var picked: Pick? = none

pub live subject: Subject? = match @picked {
  some(:square(id)) => Subject.square(id)
  some(:object(_, _)) => game.book.tenures
    .first_where(tenure => pick_of(tenure) == @picked)
    .map(tenure => Subject.object(tenure.object))
  none => none
}

fn pick_of(tenure: Tenure) -> Pick { :object(tenure.need, tenure.events[0].year) }

pub live followed: List<SquareId> = match @subject {
  some(:square(id)) => [id]
  some(:object(id)) => biography.lives_in(game.book, id).map(life => life.part.id)
  none => []
}

pub fn open(screen: Screen) { @current = screen }

pub fn follow(chosen: Subject?) {
  @picked = match chosen {
    some(:square(id)) => Pick.square(id)
    some(:object(id)) => pick_of(game.book.tenure_of(id))
    none => none
  }

  @current = :biography
}
