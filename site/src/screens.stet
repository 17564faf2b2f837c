// Which screen is open, and what the biography is following.
import ./game
import ./rules/biography
import ./rules/drum { SquareId }
import ./rules/households { Need }
import ./rules/ledger { Object }
import ./rules/square { ObjectId, Year }

pub table Screen | label: Str {
  stall          | "Workshop"
  households     | "Households"
  biography      | "Biography"
  ledger         | "Ledger"
}

pub type Subject = square(SquareId) | object(ObjectId)

// Undo can unmake an object and give its number to another, so a pick doesn't keep the number.
type Pick = square(SquareId) | object(need: Need, made: Year)

pub var current = Screen.stall
var picked: Pick? = none

pub live subject: Subject? = match @picked {
  some(:square(id)) => Subject.square(id)
  some(:object(_, _)) =>
    game.book.objects.find_where(object => pick_of(object) == @picked).map(id => Subject.object(id))
  none => none
}

fn pick_of(object: Object) -> Pick { :object(object.need, object.events[0].year) }

pub live followed: List<SquareId> = match @subject {
  some(:square(id)) => [id]
  some(:object(id)) => biography.lives_in(game.book, id).map(life => life.part.id)
  none => []
}

pub fn open(screen: Screen) { @current = screen }

pub fn follow(chosen: Subject?) {
  @picked = match chosen {
    some(:square(id)) => Pick.square(id)
    some(:object(id)) => pick_of(game.book.objects[id])
    none => none
  }

  @current = :biography
}
