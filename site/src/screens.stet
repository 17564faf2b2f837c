// Which screen is open, and what the biography is following.
import ./game
import ./rules/biography
import ./rules/drum { SquareId }
import ./rules/square { ObjectId }

pub table Screen | label: Str {
  stall          | "Workshop"
  households     | "Households"
  biography      | "Biography"
  ledger         | "Ledger"
}

pub type Subject = square(SquareId) | object(ObjectId)

pub var current = Screen.stall
var picked: Subject? = none

// Undo can unmake the object that was picked.
pub live subject: Subject? = if @picked is some(:object(id)) and id >= game.book.objects.size {
  none
} else {
  @picked
}

pub live followed: List<SquareId> = match @subject {
  some(:square(id)) => [id]
  some(:object(id)) => biography.lives_in(game.book, id).map(life => life.part.id)
  none => []
}

pub fn open(screen: Screen) { @current = screen }

pub fn follow(chosen: Subject?) {
  @picked = chosen
  @current = :biography
}
