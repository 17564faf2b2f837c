// One square of the drum, with everything that has happened to it.
import ./drum { Microns }

pub const first_year = 1994
pub const last_year = 2024

pub type Year = Int where first_year <= it <= last_year

// Steel this thin has holes in it, and can't be worked again.
pub const worn_through = 300

// What a square loses when it's cut out of an object, scoured and hammered flat.
pub const flattening_loss = 20

// Objects are numbered in the order that they were made.
pub type ObjectId = Size

// `slot` says which part of the object the square is.
pub type Place = stock | inside(object: ObjectId, slot: Size) | waste

// A square's arrival at a place, and how thick it was then.
pub data Step { year: Year, place: Place, thickness: Microns }

pub spec fn Step.enters(self, object: Int) -> Bool {
  @place is :inside(holder, _) and holder == object
}

// A square has one place, so it can't be in two objects, or be nowhere.
pub type Square {
  pub readonly place: Place,
  pub readonly thickness: Microns,
  pub readonly history: List<Step>,
}
  // Its history always ends where it is now.
  claim @history.size > 0 and @history[@history.size - 1].place == @place
  // Stock is always fit to use, and nothing that's fit to use is thrown away.
  claim if @place == :stock { @thickness > worn_through }
  claim if @place == :waste { @thickness <= worn_through }
  // It's never in the same object twice, so an object's past can't count it twice.
  claim every later, step in @history {
    every earlier in 0..later {
      if step.place is :inside(object, _) { not @history[earlier].enters(object) }
    }
  }

pub fn Square.new(thickness: Microns) -> Square {
  require thickness > worn_through

  Square {
    place: :stock,
    thickness,
    history: [Step { year: first_year, place: :stock, thickness }],
  }
}

pub fn Square.is_worn_through(self) -> Bool { @thickness <= worn_through }

pub fn Place.object(self) -> ObjectId? {
  if self is :inside(object, _) { object } else { none }
}

pub spec fn Place.slot(self) -> Int {
  if self is :inside(_, slot) { slot } else { -1 }
}

pub fn Square.is_in(self, object: Int) -> Bool { @place is :inside(holder, _) and holder == object }

pub spec fn Square.is_hole_in(self, object: Int) -> Bool { @is_in(object) and @thickness <= 300 }

pub spec fn Square.was_in(self, object: Int) -> Bool {
  any step in @history { step.enters(object) }
}

// Whether it was in `first`, and some time afterward in `second`.
pub spec fn Square.went(self, first: Int, second: Int) -> Bool {
  any later, step in @history {
    step.enters(second) and any earlier in 0..later { @history[earlier].enters(first) }
  }
}

pub spec fn comes_before(lives: [ObjectId], first: Int, second: Int) -> Bool {
  any later, life in lives {
    life == second and any earlier in 0..later { lives[earlier] == first }
  }
}

pub spec fn are_distinct(lives: [ObjectId]) -> Bool {
  every later, life in lives {
    every earlier in 0..later { lives[earlier] != life }
  }
}

// The objects that it has been a part of, from the first to the latest.
pub fn Square.lives(self) -> List<ObjectId> {
  claim every object: ObjectId { result.has(object) == @was_in(object) }
  claim every first: ObjectId {
    every second: ObjectId { comes_before(result, first, second) == @went(first, second) }
  }

  claim are_distinct(result)

  @history.filter_map(step => step.place.object())
}

// Whether a square could have come from `earlier`: none of its history is lost, it has grown no
// thicker, and if it was waste then it still is.
pub spec fn Square.follows(self, earlier: Square) -> Bool {
  @history.starts_with(earlier.history)
    and @thickness <= earlier.thickness
    and (earlier.place != :waste or @place == :waste)
}

// Whether a square is `earlier` with one more step in its history, which says where it went in
// `year` and how thick it was.
spec fn Square.is_next(self, earlier: Square, year: Year) -> Bool {
  @history == earlier.history + [Step { year, place: @place, thickness: @thickness }]
}

// Whether a square is `earlier`, put into `place` just as it was.
pub spec fn Square.is_fitted(self, earlier: Square, place: Place, year: Year) -> Bool {
  @is_next(earlier, year) and @place == place and @thickness == earlier.thickness
}

// A square that's cut out loses 0.02 mm, and is waste if that leaves 0.30 mm or less.
pub spec fn Square.is_cut_out(self, earlier: Square, year: Year) -> Bool {
  @is_next(earlier, year)
    and @thickness == max(0, earlier.thickness - 20)
    and @place == if @thickness <= 300 { :waste } else { :stock }
}

fn Square.moved(self, place: Place, thickness: Microns, year: Year) -> Square {
  proved require if place == :stock { thickness > worn_through }
  proved require if place == :waste { thickness <= worn_through }
  proved require if place is :inside(object, _) { not @was_in(object) }

  Square { place, thickness, history: @history + [Step { year, place, thickness }] }
}

pub fn Square.fitted(self, object: ObjectId, slot: Size, year: Year) -> Square {
  require @place == :stock
  proved require not @was_in(object)
  claim result.follows(self) and result.is_in(object) and result.thickness == @thickness
  claim result.is_fitted(self, :inside(object, slot), year)

  @moved(:inside(object, slot), @thickness, year)
}

// The square once it's out of its object. It's stock if there's enough of it left, or else waste.
pub fn Square.cut_out(self, year: Year) -> Square {
  claim result.follows(self) and result.place is :stock | :waste
  claim result.is_cut_out(self, year)

  left = max(0, @thickness - flattening_loss)
  @moved(if left > worn_through { :stock } else { :waste }, left, year)
}

pub fn Square.worn_by(take self, loss: Size) -> Square {
  require @place is :inside(_, _)
  claim result.follows(self) and result.place == @place and result.history == @history

  Square { ..self, thickness: max(0, @thickness - loss) }
}
