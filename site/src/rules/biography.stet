// What the squares' histories say about the objects. Nothing here is stored, so an object's past
// can't differ from that of its parts.
import ./drum { SquareId }
import ./ledger { Ledger }
import ./square { ObjectId, Step }
import ./wear { Part }

// One square's time in one object. `part` is the square as it went in, and `exit` is where it went
// next, if it has left.
pub data Life { object: ObjectId, part: Part, from: Int, exit: Step? }

pub fn lives_of(book: Ledger, id: SquareId) -> List<Life> {
  history = book.squares[id].history
  var lives = List<Life>()
  for at, step in history {
    if step.place is :inside(object, slot) {
      part = Part { id, slot, thickness: step.thickness }
      lives.push(Life { object, part, from: step.year, exit: history.get(at + 1) })
    }
  }

  lives
}

// This covers every square that has ever been in the object, its patches included.
pub fn lives_in(book: Ledger, object: ObjectId) -> List<Life> {
  drum.all_squares.flat_map(id => lives_of(book, id).filter(life => life.object == object))
}

pub fn parts_when_new(book: Ledger, object: ObjectId) -> List<Part> {
  made = book.objects[object].events[0].year
  lives_in(book, object).filter(life => life.from == made).map(life => life.part)
}

pub data Relative { key object: ObjectId, squares: Int }

fn count_each(objects: [ObjectId]) -> List<Relative> {
  objects.sorted()
    .group_by(object => object)
    .map((object, same) => Relative { object, squares: same.size })
}

// The objects that these squares have been in, from the oldest, with how many of them each had.
pub fn past_of(book: Ledger, squares: [SquareId]) -> List<Relative> {
  count_each(squares.flat_map(id => book.squares[id].lives()))
}

// What an object's squares were before it, however many remakings back.
pub fn ancestors(book: Ledger, object: ObjectId) -> List<Relative> {
  count_each(book.squares.flat_map(square => {
    lives = square.lives()
    if lives.find(object) is some(at) { lives[..at].list() } else { [] }
  }))
}

// What its squares have been since.
pub fn descendants(book: Ledger, object: ObjectId) -> List<Relative> {
  count_each(book.squares.flat_map(square => {
    lives = square.lives()
    if lives.find(object) is some(at) { lives[at + 1..].list() } else { [] }
  }))
}

pub data Salvage { stock: Int, waste: Int }

// What taking an object apart gave, or would give now.
pub fn salvage(book: Ledger, object: ObjectId) -> Salvage {
  stock = lives_in(book, object).count(life => {
    (life.exit?.place else book.squares[life.part.id].cut_out(book.year).place) == :stock
  })

  Salvage { stock, waste: book.objects[object].need.kind.size - stock }
}

// The square that has had the most lives.
pub fn longest_lived(book: Ledger) -> SquareId {
  drum.all_squares.max_by(id => book.squares[id].lives().size) else panic("the drum has squares")
}

pub fn keepsakes(book: Ledger) -> List<Relative> {
  count_each(book.squares.filter_map(square => square.place.object()))
    .filter(relative => book.objects[relative.object].status == :kept)
}
