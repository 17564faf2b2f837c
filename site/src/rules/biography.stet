// What the squares' histories say about the objects. Nothing here is stored, so an object's past
// can't differ from that of its parts.
import ./drum { SquareId }
import ./ledger { Ledger, Tenure }
import ./square { ObjectId, Square, Step, are_distinct }
import ./wear { Part }

// One square's time in one object. `part` is the square as it went in, and `exit` is where it went
// next, if it has left.
pub data Life { object: ObjectId, part: Part, from: Int, exit: Step? }

spec fn Life.is_recorded_in(self, history: [Step]) -> Bool {
  any at, step in history {
    step.place == :inside(@object, @part.slot)
      and step.year == @from
      and step.thickness == @part.thickness
      and history.get(at + 1) == @exit
  }
}

pub fn lives_of(book: Ledger, id: SquareId) -> List<Life> {
  spec steps = book.squares[id].history
  claim result.map(life => life.object) == book.squares[id].lives()
  claim every object: ObjectId {
    if book.squares[id].was_in(object) {
      any life in result { life.object == object }
    }
  }

  claim every life in result { life.part.id == id and life.is_recorded_in(steps) }

  history = book.squares[id].history
  var lives = List<Life>()
  for at, step in history {
    if step.place is :inside(object, slot) {
      part = Part { id, slot, thickness: step.thickness }
      lives.push(Life { object, part, from: step.year, exit: history.get(at + 1) })
    }
  }

  lives
}

// This covers every square that has ever been in the object, its patches included.
pub fn lives_in(book: Ledger, object: ObjectId) -> List<Life> {
  claim every life in result {
    life.object == object and life.is_recorded_in(book.squares[life.part.id].history)
  }

  claim every id, square in book.squares {
    square.was_in(object) == any life in result { life.part.id == id }
  }

  prove every id: SquareId { drum.all_squares[id] == id }
  lives = drum.all_squares.flat_map(id => lives_of(book, id).filter(life => life.object == object))
  prove every id in drum.all_squares {
    if book.squares[id].was_in(object) {
      any life in lives { life.part.id == id }
    }
  }

  lives
}

pub fn parts_when_new(book: Ledger, object: ObjectId) -> List<Part> {
  made = book.objects[object].made
  lives_in(book, object).filter(life => life.from == made).map(life => life.part)
}

// The tenures of an object, from that of the household that it was made for.
pub fn tenures_of(book: Ledger, object: ObjectId) -> List<Tenure> {
  book.tenures.filter(tenure => tenure.object == object)
}

// An object as it first went home with this owner.
pub fn parts_at_start(book: Ledger, tenure: Tenure) -> List<Part> {
  tenure.handover?.parts else parts_when_new(book, tenure.object)
}

pub data Relative { key object: ObjectId, squares: Int }

// The number of squares that a list gives for an object, which is 0 if it leaves the object out.
pub spec fn listed(relatives: [Relative], object: Int) -> Int {
  relatives.first_where(relative => relative.object == object)?.squares else 0
}

// A list goes from the oldest object, names none twice, and names none that shares no square.
pub spec fn is_tidy(relatives: [Relative]) -> Bool {
  every later, relative in relatives {
    relative.squares > 0
      and every earlier in 0..later { relatives[earlier].object < relative.object }
  }
}

fn count_each(objects: [ObjectId]) -> List<Relative> {
  claim is_tidy(result)
  claim every object: ObjectId {
    listed(result, object) == objects.count(other => other == object)
  }

  objects
    .group_by(object => object)
    .map((object, same) => Relative { object, squares: same.size })
    .sorted_by(relative => relative.object)
}

// Counts the squares that have each object among their lives.
fn count_squares(lives: [List<ObjectId>]) -> List<Relative> {
  proved require every list in lives { are_distinct(list) }
  claim is_tidy(result)
  claim every object: ObjectId {
    listed(result, object) == lives.count(list => list.has(object))
  }

  var all = List<ObjectId>()
  for done, list in lives {
    invariant every object: ObjectId {
      all.count(other => other == object) == lives[..done].count(earlier => earlier.has(object))
    }

    all.extend(list)
  }

  count_each(all)
}

// The objects that these squares have been in, from the oldest, with how many of them each had.
pub fn past_of(book: Ledger, squares: [SquareId]) -> List<Relative> {
  claim is_tidy(result)
  claim every object: ObjectId {
    listed(result, object) == squares.count(id => book.squares[id].was_in(object))
  }

  count_squares(squares.map(id => book.squares[id].lives()))
}

// What an object's squares were before it, however many remakings back.
pub fn ancestors(book: Ledger, object: ObjectId) -> List<Relative> {
  claim is_tidy(result)
  claim every other: ObjectId {
    listed(result, other) == book.squares.count(square => square.went(other, object))
  }

  count_squares(book.squares.map(square => lives_before(square, object)))
}

fn lives_before(square: Square, object: ObjectId) -> List<ObjectId> {
  claim are_distinct(result)
  claim every other: ObjectId { result.has(other) == square.went(other, object) }

  lives = square.lives()
  if lives.find(object) is some(at) { lives[..at].list() } else { [] }
}

// What its squares have been since.
pub fn descendants(book: Ledger, object: ObjectId) -> List<Relative> {
  claim is_tidy(result)
  claim every other: ObjectId {
    listed(result, other) == book.squares.count(square => square.went(object, other))
  }

  count_squares(book.squares.map(square => lives_after(square, object)))
}

fn lives_after(square: Square, object: ObjectId) -> List<ObjectId> {
  claim are_distinct(result)
  claim every other: ObjectId { result.has(other) == square.went(object, other) }

  lives = square.lives()
  if lives.find(object) is some(at) { lives[at + 1..].list() } else { [] }
}

pub data Salvage { stock: Int, waste: Int }

// What taking an object apart gave, or would give now.
pub fn salvage(book: Ledger, object: ObjectId) -> Salvage {
  stock = lives_in(book, object).count(life => {
    (life.exit?.place else book.squares[life.part.id].cut_out(book.year).place) == :stock
  })

  Salvage { stock, waste: book.objects[object].kind.size - stock }
}

// The square that has had the most lives.
pub fn longest_lived(book: Ledger) -> SquareId {
  drum.all_squares.max_by(id => book.squares[id].lives().size) else panic("the drum has squares")
}

pub fn keepsakes(book: Ledger) -> List<Relative> {
  count_each(book.squares.filter_map(square => square.place.object()))
    .filter(relative => book.tenure_of(relative.object).status == :kept)
}
