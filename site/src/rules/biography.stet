// What the squares' histories say about the objects. Nothing here is stored, so an object's past
// can't differ from that of its parts.
import ./drum { SquareId }
import ./households { Need }
import ./ledger { Ledger, Tenure }
import ./square { ObjectId, Square, Step, are_distinct }
import ./wear { Part }

// One square's time in one object. `part` is the square as it went in, and `exit` is where it went
// next, if it has left.
pub data Life { object: ObjectId, part: Part, from: Int, exit: Step? }

spec fn Life.is_recorded_in(self, history: [Step]) -> Bool {
  any at, step in history {
    step.place == :inside(@object, @part.slot)
      and step.year == @from
      and step.thickness == @part.thickness
      and history.get(at + 1) == @exit
  }
}

pub fn lives_of(ledger: Ledger, id: SquareId) -> List<Life> {
  spec steps = ledger.squares[id].history
  claim result.map(life => life.object) == ledger.squares[id].lives()
  claim every object: ObjectId {
    if ledger.squares[id].was_in(object) {
      any life in result { life.object == object }
    }
  }

  claim every life in result { life.part.id == id and life.is_recorded_in(steps) }

  history = ledger.squares[id].history
  var lives = List<Life>()
  for at, step in history {
    if step.place is :inside(object, slot) {
      part = Part { id, slot, thickness: step.thickness }
      lives.push(Life { object, part, from: step.year, exit: history.get(at + 1) })
    }
  }

  lives
}

// This covers every square that has ever been in the object, its patches included.
pub fn lives_in(ledger: Ledger, object: ObjectId) -> List<Life> {
  claim every life in result {
    life.object == object and life.is_recorded_in(ledger.squares[life.part.id].history)
  }

  claim every id, square in ledger.squares {
    square.was_in(object) == any life in result { life.part.id == id }
  }

  prove every id: SquareId { drum.all_squares[id] == id }
  lives =
    drum.all_squares.flat_map(id => lives_of(ledger, id).filter(life => life.object == object))
  prove every id in drum.all_squares {
    if ledger.squares[id].was_in(object) {
      any life in lives { life.part.id == id }
    }
  }

  lives
}

pub fn squares_of(ledger: Ledger, object: ObjectId) -> List<SquareId> {
  claim every id: SquareId { result.has(id) == ledger.squares[id].was_in(object) }

  lives_in(ledger, object).map(life => life.part.id)
}

pub fn parts_when_new(ledger: Ledger, object: ObjectId) -> List<Part> {
  made = ledger.objects[object].made
  lives_in(ledger, object).filter(life => life.from == made).map(life => life.part)
}

// The tenures of an object, from that of the household that it was made for.
pub fn tenures_of(ledger: Ledger, object: ObjectId) -> List<Tenure> {
  ledger.tenures.filter(tenure => tenure.object == object)
}

// An object as it first went home with this owner.
pub fn parts_at_start(ledger: Ledger, tenure: Tenure) -> List<Part> {
  tenure.handover?.parts else parts_when_new(ledger, tenure.object)
}

// The part of a life that was spent with one owner.
pub data Holding { need: Need, from: Int, until: Int? }

// These three say how things stood when a year's work was done.
spec fn Holding.covers(self, year: Int) -> Bool { @from <= year < (@until else year + 1) }

spec fn Life.covers(self, year: Int) -> Bool {
  @from <= year and if @exit is some(step) { year < step.year }
}

spec fn had_object(tenure: Tenure, object: Int, year: Int) -> Bool {
  tenure.object == object
    and tenure.events[0].year <= year
    and if tenure.status == :gone { year < tenure.latest().year }
}

spec fn Life.meets(self, tenure: Tenure) -> Bool {
  any year: Int { @covers(year) and had_object(tenure, @object, year) }
}

// A patch was never with the owners before it, nor a hole with those after it was cut out.
pub fn Life.time_with(self, tenure: Tenure) -> Holding? {
  require tenure.events.size > 0
  claim (result is not none) == @meets(tenure)

  if tenure.object != @object { return none }
  from = max(@from, tenure.start_year())
  until = match (@exit, tenure.year_gone()) {
    (some(step), some(end)) => some(min(Int(step.year), end))
    (some(step), none) => some(Int(step.year))
    (none, end) => end
  }

  if until is some(year) and year <= from { return none }
  prove @covers(from) and had_object(tenure, @object, from)
  Holding { need: tenure.need, from, until }
}

// Everyone who had a square during one of its lives, from the first.
pub fn holdings(ledger: Ledger, life: Life) -> List<Holding> {
  claim every holding in result { holding.covers(holding.from) }
  claim every need: Need {
    every year: Int {
      (any holding in result { holding.need == need and holding.covers(year) })
        == (life.covers(year) and any tenure in ledger.tenures {
          tenure.need == need and had_object(tenure, life.object, year)
        })
    }
  }

  // Nobody is said to have a square still, unless it's still in a thing that's still theirs.
  claim every holding in result {
    if holding.until is none {
      life.exit is none and holding.need == ledger.tenure_of(life.object).need
    }
  }

  ledger.tenures.filter_map(tenure => life.time_with(tenure))
}

// Everyone who had an object while any of these squares was in it, from the first.
fn owners_of(ledger: Ledger, object: ObjectId, squares: [SquareId]) -> List<Need> {
  claim every need: Need {
    result.has(need) == any tenure in ledger.tenures {
      tenure.need == need and any id in squares {
        any life in lives_of(ledger, id) { life.object == object and life.meets(tenure) }
      }
    }
  }

  ledger.tenures
    .filter(tenure => tenure.object == object and squares.any(id => was_with(ledger, id, tenure)))
    .map(tenure => tenure.need)
}

fn was_with(ledger: Ledger, id: SquareId, tenure: Tenure) -> Bool {
  lives_of(ledger, id).any(life => life.time_with(tenure) is not none)
}

pub data Relative { key object: ObjectId, owners: List<Need>, squares: Int }

// The number of squares that a list gives for an object, which is 0 if it leaves the object out.
pub spec fn listed(relatives: [Relative], object: Int) -> Int {
  relatives.first_where(relative => relative.object == object)?.squares else 0
}

// A list goes from the oldest object, names none twice, and names none that shares no square.
pub spec fn is_tidy(relatives: [Relative]) -> Bool {
  every later, relative in relatives {
    relative.squares > 0
      and every earlier in 0..later { relatives[earlier].object < relative.object }
  }
}

// Each object in a list is named for just those who had it while one of these squares was in it.
pub spec fn has_owners(ledger: Ledger, relatives: [Relative], squares: [SquareId]) -> Bool {
  every relative in relatives {
    relative.owners == owners_of(ledger, relative.object, squares)
  }
}

fn count_each(ledger: Ledger, objects: [ObjectId], shared: [SquareId]) -> List<Relative> {
  claim is_tidy(result) and has_owners(ledger, result, shared)
  claim every object: ObjectId {
    listed(result, object) == objects.count(other => other == object)
  }

  objects
    .group_by(object => object)
    .map((object, same) => Relative {
      object,
      owners: owners_of(ledger, object, shared),
      squares: same.size,
    })
    .sorted_by(relative => relative.object)
}

// Counts the squares that have each object among their lives.
fn count_squares(ledger: Ledger, lives: [List<ObjectId>], shared: [SquareId]) -> List<Relative> {
  proved require every list in lives { are_distinct(list) }
  claim is_tidy(result) and has_owners(ledger, result, shared)
  claim every object: ObjectId {
    listed(result, object) == lives.count(list => list.has(object))
  }

  var all = List<ObjectId>()
  for done, list in lives {
    invariant every object: ObjectId {
      all.count(other => other == object) == lives[..done].count(earlier => earlier.has(object))
    }

    all.extend(list)
  }

  count_each(ledger, all, shared)
}

// The objects that these squares have been in, from the oldest, with how many of them each had.
pub fn past_of(ledger: Ledger, squares: [SquareId]) -> List<Relative> {
  claim is_tidy(result) and has_owners(ledger, result, squares)
  claim every object: ObjectId {
    listed(result, object) == squares.count(id => ledger.squares[id].was_in(object))
  }

  count_squares(ledger, squares.map(id => ledger.squares[id].lives()), squares)
}

// What an object's squares were before it, however many remakings back.
pub fn ancestors(ledger: Ledger, object: ObjectId) -> List<Relative> {
  claim is_tidy(result) and has_owners(ledger, result, squares_of(ledger, object))
  claim every other: ObjectId {
    listed(result, other) == ledger.squares.count(square => square.went(other, object))
  }

  lives = ledger.squares.map(square => lives_before(square, object))
  count_squares(ledger, lives, squares_of(ledger, object))
}

fn lives_before(square: Square, object: ObjectId) -> List<ObjectId> {
  claim are_distinct(result)
  claim every other: ObjectId { result.has(other) == square.went(other, object) }

  lives = square.lives()
  if lives.find(object) is some(at) { lives[..at].list() } else { [] }
}

// What its squares have been since.
pub fn descendants(ledger: Ledger, object: ObjectId) -> List<Relative> {
  claim is_tidy(result) and has_owners(ledger, result, squares_of(ledger, object))
  claim every other: ObjectId {
    listed(result, other) == ledger.squares.count(square => square.went(object, other))
  }

  lives = ledger.squares.map(square => lives_after(square, object))
  count_squares(ledger, lives, squares_of(ledger, object))
}

fn lives_after(square: Square, object: ObjectId) -> List<ObjectId> {
  claim are_distinct(result)
  claim every other: ObjectId { result.has(other) == square.went(object, other) }

  lives = square.lives()
  if lives.find(object) is some(at) { lives[at + 1..].list() } else { [] }
}

pub data Salvage { stock: Int, waste: Int }

// What taking an object apart gave, or would give now.
pub fn salvage(ledger: Ledger, object: ObjectId) -> Salvage {
  stock = lives_in(ledger, object).count(life => {
    (life.exit?.place else ledger.squares[life.part.id].cut_out(ledger.year).place) == :stock
  })

  Salvage { stock, waste: ledger.objects[object].kind.size - stock }
}

// The square that has had the most lives.
pub fn longest_lived(ledger: Ledger) -> SquareId {
  drum.all_squares.max_by(id => ledger.squares[id].lives().size) else panic("the drum has squares")
}

// Each is named for its keeper alone.
pub fn keepsakes(ledger: Ledger) -> List<Relative> {
  ledger.tenures
    .filter(tenure => tenure.status == :kept)
    .map(kept => Relative {
      object: kept.object,
      owners: [kept.need],
      squares: kept.need.kind.size,
    })
    .sorted_by(relative => relative.object)
}
