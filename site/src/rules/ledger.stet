// The workshop's ledger, which accounts for every square of the drum. No other file can change it.
import ./drum { SquareId, square_count }
import ./households { Need, circumstance }
import ./kinds { Kind }
import ./square { ObjectId, Place, Square, Year, first_year, last_year }
import ./wear { Part, Status }

// An owner who can't pay for a patch has `made_do` with a hole. A thing that's `handed_on` from
// one tenure is `received` in the next.
pub type Happening =
  | made
  | made_do
  | wore_through
  | patched
  | finished
  | kept
  | taken_apart
  | handed_on
  | received

pub data Event { year: Year, what: Happening }

// Tenures are numbered in the order that they began.
pub type TenureId = Size

// Whose a second-hand thing was, and its squares as they were that day. Their histories don't say,
// since none of them moved.
pub data Handover { from: Need, parts: List<Part> }

// The time that an object spends meeting one need. `years_with_hole` are those that it began with
// one. A hole that's abroad leaves no event.
pub data Tenure {
  object: ObjectId,
  need: Need,
  status: Status,
  events: List<Event>,
  years_with_hole: List<Int> = [],
  handover: Handover? = none,
}

// The year in which the thing was made for this owner, or handed on to them.
pub fn Tenure.start_year(self) -> Year { @events[0].year }

// A tenure has two ends, and the difference is meant. This is when the metal left its owner, by
// being taken apart or handed on. So a keepsake is still theirs, and so is a thing on the bench.
pub fn Tenure.year_gone(self) -> Int? {
  if @status == :gone { Int(@events[@events.size - 1].year) } else { none }
}

// This is when its owner stopped using it for good. That's so as soon as it's given back or kept,
// but a worn thing may yet be patched.
pub fn Tenure.year_use_ended(self) -> Year? {
  @events.first_where(event => event.what is :finished | :kept | :taken_apart)?.year
}

// `tenure` is its latest, which says whose it is and where it stands.
pub data Object { kind: Kind, made: Year, tenure: TenureId }

// Whether a tenure is `earlier` with a new status, and one more event that says why.
pub spec fn Tenure.is_next(self, earlier: Tenure, status: Status, event: Event) -> Bool {
  @object == earlier.object
    and @need == earlier.need
    and @status == status
    and @events == earlier.events + [event]
    and @years_with_hole == earlier.years_with_hole
    and @handover == earlier.handover
}

pub spec fn Tenure.latest(self) -> Event { @events[@events.size - 1] }

// Whether its owner still had it when their need for it ended.
pub spec fn Tenure.had_it_to_the_end(self) -> Bool {
  any event in @events { event.what is :finished | :kept }
}

spec fn Tenure.agrees_with_events(self, year: Year) -> Bool {
  @events.size > 0
    and @latest().year <= year
    and match @latest().what {
      :made | :received | :made_do | :patched => @status == :in_use and not @had_it_to_the_end()
      :wore_through =>
        @status == :worn and not @had_it_to_the_end() and @latest().year < @need.until
      :finished => @status == :finished
      :kept => @status == :kept
      :taken_apart => @status == :gone
      :handed_on => @status == :gone and @had_it_to_the_end()
    }
    and if @had_it_to_the_end() { @need.until <= year }
}

// Its first event is the only one that brings the thing, and only its last can take it away.
spec fn Tenure.begins_and_ends_once(self) -> Bool {
  every at, event in @events {
    (event.what is :made | :received) == (at == 0)
      and if event.what is :taken_apart | :handed_on { at == @events.size - 1 }
  }
}

// An order that was promised in `year`. Only a tenure that begins afterward can keep the promise,
// so it records how many there were before.
pub data Promise { need: Need, year: Year, tenures_before: Size }

pub type Refusal =
  | wrong_count
  | not_in_stock
  | not_on_bench
  | no_years_left
  | not_given_back
  | wrong_kind
  | has_hole

pub type Ledger {
  pub readonly year: Year,
  pub readonly squares: List<Square>,
  pub readonly objects: List<Object>,
  pub readonly tenures: List<Tenure>,
  pub readonly promises: List<Promise>,
}
  // No square is ever added or lost, and one that's in an object is in one that was really made.
  claim @squares.size == square_count
  claim every square in @squares {
    if square.place is :inside(id, _) { id < @objects.size }
  }
  // An object only ever meets needs of its own kind, and one at a time: it has been handed on from
  // every tenure but its latest.
  claim every id, object in @objects {
    object.tenure < @tenures.size and @tenures[object.tenure].object == id
  }
  claim every at, tenure in @tenures {
    tenure.object < @objects.size
      and @objects[tenure.object].kind == tenure.need.kind
      and tenure.events.size > 0
      and (@objects[tenure.object].tenure == at) == (tenure.latest().what != :handed_on)
  }
  // An object has exactly the squares that its kind takes, until it's taken apart. Then it has
  // none.
  claim every id, object in @objects {
    held_by(@squares, id)
      == if @tenures[object.tenure].status == :gone { 0 } else { object.kind.size }
  }
  // Each of them has a slot of its own, so none escapes its share of the wear.
  claim every square in @squares {
    if square.place is :inside(id, slot) and id < @objects.size { slot < @objects[id].kind.size }
  }
  claim share_no_slot(@squares)
  // A square's history names only real objects, and one that's still standing loses only waste.
  claim every square in @squares { has_real_past(square, @objects, @tenures) }
  // Callers and endings are read from a tenure's events, so those have to agree with its status.
  claim every tenure in @tenures { tenure.agrees_with_events(@year) }
  claim every tenure in @tenures { tenure.begins_and_ends_once() }

spec fn has_real_past(square: Square, objects: [Object], tenures: [Tenure]) -> Bool {
  every step in square.history {
    if step.place is :inside(id, _) {
      id < objects.size
        and (square.is_in(id)
          or square.place == :waste
          or tenures[objects[id].tenure].status == :gone)
    }
  }
}

spec fn share_no_slot(squares: [Square]) -> Bool {
  every a, one in squares {
    every b, other in squares {
      if one.place is :inside(_, _) and one.place == other.place { a == b }
    }
  }
}

spec fn held_by(squares: [Square], object: Int) -> Int {
  squares.count(square => square.is_in(object))
}

// No square has lost any of its history, grown thicker or come back from the waste.
pub spec fn all_follow(squares: [Square], earlier: [Square]) -> Bool {
  squares.size == earlier.size and every id, square in squares { square.follows(earlier[id]) }
}

pub spec fn are_free(squares: [Square], chosen: [SquareId]) -> Bool {
  every at, id in chosen {
    id < squares.size
      and squares[id].place == :stock
      and every before in 0..at { chosen[before] != id }
  }
}

// The year and the promises are as they were in `earlier`, and so is every object but `changed`,
// whose earlier tenures are too.
pub spec fn Ledger.keeps_all_but(self, changed: Int, earlier: Ledger) -> Bool {
  @year == earlier.year
    and @promises == earlier.promises
    and @objects.size == max(earlier.objects.size, changed + 1)
    and @objects.starts_with(earlier.objects)
    and @tenures.size == earlier.tenures.size + @objects.size - earlier.objects.size
    and every at, tenure in earlier.tenures {
      at == @objects[changed].tenure or @tenures[at] == tenure
    }
}

pub fn Ledger.new() -> Ledger {
  claim result.year == 1994 and result.objects.is_empty()
  claim every square in result.squares { square.place == :stock }
  claim result.tenures.is_empty() and result.promises.is_empty()

  squares = drum.all_squares.map(id => Square(drum.zone_of(id).thickness))
  Ledger { year: first_year, squares, objects: [], tenures: [], promises: [] }
}

pub fn Ledger.tenure_of(self, object: ObjectId) -> read Tenure {
  require object < @objects.size

  @tenures[@objects[object].tenure]
}

// The tenure of the last thing that met a need, if anything has.
pub fn Ledger.latest_tenure(self, need: Need) -> TenureId? {
  @tenures.find_last_where(tenure => tenure.need == need)
}

pub fn Ledger.promise(edit self, need: Need) {
  @promises.push(Promise { need, year: @year, tenures_before: @tenures.size })
}

pub data Tally { stock: Int, in_objects: Int, waste: Int }

pub fn Ledger.tally(self) -> Tally {
  claim result.stock + result.in_objects + result.waste == 96
  claim result.stock == @squares.count(square => square.place == :stock)
  claim result.waste == @squares.count(square => square.place == :waste)

  var tally = Tally { stock: 0, in_objects: 0, waste: 0 }
  for counted, square in @squares {
    invariant tally.stock + tally.in_objects + tally.waste == counted

    match square.place {
      :stock => tally.stock += 1
      :inside(_, _) => tally.in_objects += 1
      :waste => tally.waste += 1
    }
  }

  tally
}

// The squares that are in an object now, in the order of their slots.
pub fn Ledger.parts(self, object: ObjectId) -> List<Part> {
  claim every part in result { @squares[part.id].place == :inside(object, part.slot) }
  claim every id, square in @squares {
    if square.is_in(object) {
      any part in result { part.id == id }
    }
  }

  claim every part in result { part.thickness == @squares[part.id].thickness }
  claim result.size == held_by(@squares, object)
  claim result.count(part => part.thickness <= 300) == @holes(object)
  claim every slot, part in result { part.slot == slot }

  var parts = List<Part>()
  for id, square in @squares {
    invariant every part in parts {
      part.id < id and @squares[part.id].place == :inside(object, part.slot)
    }

    invariant every later, part in parts {
      every earlier in 0..later { parts[earlier].slot != part.slot }
    }

    if square.place is :inside(holder, slot) and holder == object {
      parts.push(Part { id, slot, thickness: square.thickness })
    }
  }

  prove parts.size == held_by(@squares, object)
  prove every part in parts { part.slot < parts.size }
  spec unsorted = parts
  prove unsorted.all_distinct(part => part.slot)
  sorted = parts.sorted_by(part => part.slot)
  prove every part in sorted { part.slot < sorted.size }
  proof permutation_distinct(unsorted, sorted, part => part.slot)
  proof rising_slots_count_up(sorted)
  sorted
}

// If slots keep rising, and none is past the end of their list, each equals its position.
proof fn rising_slots_count_up(parts: [Part]) {
  require every later, part in parts {
    every earlier in 0..later { parts[earlier].slot < part.slot }
  }

  require every part in parts { part.slot < parts.size }
  claim every at, part in parts { part.slot == at }

  if parts.size > 0 { rising_slots_count_up(parts[..parts.size - 1]) }
}

pub fn Ledger.seams(self, object: ObjectId) -> Size {
  claim result < square_count

  max(0, wear.count_pieces(@squares, @parts(object).map(part => part.id)) - 1)
}

// The number of an object's squares that have worn through.
pub fn Ledger.holes(self, object: ObjectId) -> Size { count_holes(@squares, object) }

fn count_holes(squares: [Square], object: Int) -> Size {
  claim result == squares.count(square => square.is_hole_in(object))

  squares.count(square => square.is_in(object) and square.is_worn_through())
}

fn Ledger.check_free(self, chosen: [SquareId]) {
  claim succeeds == are_free(@squares, chosen)

  for at, id in chosen {
    if @squares[id].place != :stock or chosen[..at].has(id) { fail Refusal.not_in_stock }
  }
}

// Makes an object whose slots are filled by `chosen`, in order.
pub fn Ledger.make(edit self, need: Need, chosen: [SquareId]) {
  claim succeeds == (chosen.size == need.kind.size and are_free(old @squares, chosen))
  claim if fails { identical(self, old self) }
  claim all_follow(@squares, old @squares)

  // The new object is made of the chosen squares, and no others are touched.
  claim if succeeds {
    every id in chosen { @squares[id].is_in(old @objects.size) }
  }

  claim every id, square in @squares { chosen.has(id) or square == (old @squares)[id] }

  // Each goes into its own slot, and the object goes home to whoever needed it.
  spec made = old @objects.size
  claim if succeeds {
    every slot, id in chosen {
      @squares[id].is_fitted((old @squares)[id], :inside(made, slot), @year)
    }
  }

  claim if succeeds { @keeps_all_but(made, old self) }
  claim if succeeds {
    @objects[made] == Object { kind: need.kind, made: @year, tenure: old @tenures.size }
      and @tenure_of(made).need == need
      and @tenure_of(made).status == :in_use
      and @tenure_of(made).events == [Event { year: @year, what: :made }]
      and @tenure_of(made).years_with_hole.is_empty()
  }

  if chosen.size != need.kind.size { fail Refusal.wrong_count }
  @check_free(chosen)

  for slot, id in chosen {
    invariant all_follow(@squares, old @squares) and are_free(@squares, chosen[slot..])
    invariant every other, square in @squares {
      if chosen[..slot].has(other) {
        square.is_in(@objects.size)
      } else {
        square == (old @squares)[other]
      }
    }

    invariant every filled, other in chosen[..slot] {
      @squares[other].is_fitted((old @squares)[other], :inside(@objects.size, filled), @year)
    }

    invariant held_by(@squares, @objects.size) == slot
    invariant every other in 0..@objects.size {
      held_by(@squares, other) == held_by(old @squares, other)
    }

    @squares[id] = @squares[id].fitted(@objects.size, slot, @year)
  }

  object = @objects.size
  @objects.push(Object { kind: need.kind, made: @year, tenure: @tenures.size })
  @tenures.push(Tenure {
    object,
    need,
    status: :in_use,
    events: [Event { year: @year, what: :made }],
  })
}

spec fn are_in_slot_order(squares: [Square], chosen: [SquareId]) -> Bool {
  every later, id in chosen {
    every earlier in 0..later {
      squares[chosen[earlier]].place.slot() <= squares[id].place.slot()
    }
  }
}

spec fn is_below_holes(squares: [Square], object: Int, place: Place) -> Bool {
  every square in squares {
    if square.is_hole_in(object) { place.slot() <= square.place.slot() }
  }
}

spec fn was_a_hole(place: Place, object: Int, earlier: [Square]) -> Bool {
  any square in earlier { square.is_hole_in(object) and square.place == place }
}

// Swaps each square of an object that has worn through for one of `chosen`, and sends it home.
pub fn Ledger.patch(edit self, object: ObjectId, chosen: [SquareId]) {
  require object < @objects.size
  spec was_worn = (old self).tenure_of(object).status == :worn
  claim succeeds
    == (was_worn and chosen.size == old @holes(object) and are_free(old @squares, chosen))
  claim if fails { identical(self, old self) }
  claim all_follow(@squares, old @squares)
  claim if succeeds { @holes(object) == 0 and @tenure_of(object).status == :in_use }

  // The chosen squares go in, the holes come out, and every other square is left alone.
  claim if succeeds {
    every id, square in @squares {
      before = (old @squares)[id]
      if chosen.has(id) {
        square.is_in(object) and square.is_fitted(before, square.place, @year)
      } else if before.is_hole_in(object) {
        square.is_cut_out(before, @year) and square.place == :waste
      } else {
        square == before
      }
    }
  }

  // Each takes the slot of a hole, and the first gets the lowest, where the wear is hardest.
  claim if succeeds {
    every id in chosen { was_a_hole(@squares[id].place, object, old @squares) }
  }

  claim if succeeds { are_in_slot_order(@squares, chosen) }
  claim @keeps_all_but(object, old self)
  claim if succeeds {
    @tenure_of(object)
      .is_next((old self).tenure_of(object), :in_use, Event { year: @year, what: :patched })
  }

  if @tenure_of(object).status != :worn { fail Refusal.not_on_bench }
  if chosen.size != @holes(object) { fail Refusal.wrong_count }
  @check_free(chosen)

  for at, id in chosen {
    // There's a hole left for each square that's still to go in.
    invariant identical(@objects, old @objects)
      and identical(@tenures, old @tenures)
      and @holes(object) == chosen.size - at
    invariant every other, square in @squares {
      before = (old @squares)[other]
      if chosen[..at].has(other) {
        square.is_in(object) and square.is_fitted(before, square.place, @year)
      } else {
        square == before or (before.is_hole_in(object) and square.is_cut_out(before, @year))
      }
    }

    invariant every done in chosen[..at] { was_a_hole(@squares[done].place, object, old @squares) }
    invariant are_in_slot_order(@squares, chosen[..at])
    invariant every done in chosen[..at] { is_below_holes(@squares, object, @squares[done].place) }

    @cover_first_hole(object, id)
  }

  edit tenure = @tenures[@objects[object].tenure]
  tenure.status = :in_use
  tenure.note(@year, :patched)
}

fn Ledger.cover_first_hole(edit self, object: ObjectId, fresh: SquareId) {
  require object < @objects.size and @squares[fresh].place == :stock and @holes(object) > 0
  claim all_follow(@squares, old @squares)
    and identical(@objects, old @objects)
    and identical(@tenures, old @tenures)
  claim @holes(object) == old @holes(object) - 1
  claim every id, square in old @squares {
    id == fresh
      or @squares[id] == square
      or (square.is_hole_in(object) and @squares[id].is_cut_out(square, @year))
  }

  claim @year == old @year and @squares[fresh].is_in(object)
  claim @squares[fresh].is_fitted((old @squares)[fresh], @squares[fresh].place, @year)
  claim is_below_holes(@squares, object, @squares[fresh].place)
  claim was_a_hole(@squares[fresh].place, object, old @squares)

  hole = @parts(object).first_where(part => @squares[part.id].is_worn_through())
    else panic("there's no hole to cover")
  @squares[hole.id] = @squares[hole.id].cut_out(@year)
  @squares[fresh] = @squares[fresh].fitted(object, hole.slot, @year)
}

// Breaks up an object that's on the bench. Each of its squares goes to stock or to waste.
pub fn Ledger.take_apart(edit self, object: ObjectId) {
  require object < @objects.size

  // Nothing is ever taken apart while it's in its owner's house.
  claim succeeds == (old self).tenure_of(object).status.is_on_bench()
  claim if fails { identical(self, old self) } else { @tenure_of(object).status == :gone }
  claim all_follow(@squares, old @squares)
  claim every id, square in old @squares { square.is_in(object) or @squares[id] == square }
  claim if succeeds {
    every id, square in old @squares {
      if square.is_in(object) { @squares[id].is_cut_out(square, @year) }
    }
  }

  claim @keeps_all_but(object, old self)
  claim if succeeds {
    @tenure_of(object)
      .is_next((old self).tenure_of(object), :gone, Event { year: @year, what: :taken_apart })
  }

  if not @tenure_of(object).status.is_on_bench() { fail Refusal.not_on_bench }

  for id in 0..square_count {
    invariant every other, square in old @squares {
      if other < id and square.is_in(object) {
        @squares[other].is_cut_out(square, @year)
      } else {
        @squares[other] == square
      }
    }

    if @squares[id].is_in(object) { @squares[id] = @squares[id].cut_out(@year) }
  }

  edit tenure = @tenures[@objects[object].tenure]
  tenure.status = :gone
  tenure.note(@year, :taken_apart)
}

// Sends an object that has been given back home with a new owner, just as it is.
pub fn Ledger.hand_on(edit self, object: ObjectId, need: Need) {
  require object < @objects.size
  spec before = (old self).tenure_of(object)
  claim succeeds
    == (before.status == :finished and before.need.kind == need.kind and old @holes(object) == 0)
  claim if fails { identical(self, old self) }
  claim @squares == old @squares and @year == old @year and @promises == old @promises
  claim if succeeds { @has_changed_hands(object, need, old self) }

  if @tenure_of(object).status != :finished { fail Refusal.not_given_back }
  if @objects[object].kind != need.kind { fail Refusal.wrong_kind }
  if @holes(object) > 0 { fail Refusal.has_hole }

  handover = Handover { from: @tenure_of(object).need, parts: @parts(object) }
  edit tenure = @tenures[@objects[object].tenure]
  tenure.status = :gone
  tenure.note(@year, :handed_on)
  @objects[object].tenure = @tenures.size
  @tenures.push(Tenure {
    object,
    need,
    status: :in_use,
    events: [Event { year: @year, what: :received }],
    handover,
  })
}

// Whether an object's tenure has ended since `earlier`, and one has begun for `need`. Every other
// object and tenure is as it was.
pub spec fn Ledger.has_changed_hands(self, object: ObjectId, need: Need, earlier: Ledger) -> Bool {
  @objects.size == earlier.objects.size
    and @tenures.size == earlier.tenures.size + 1
    and (every id, before in earlier.objects {
      @objects[id]
        == if id == object { Object { ..before, tenure: earlier.tenures.size } } else { before }
    })
    and (every at, before in earlier.tenures {
      if at == earlier.objects[object].tenure {
        @tenures[at].is_next(before, :gone, Event { year: @year, what: :handed_on })
      } else {
        @tenures[at] == before
      }
    })
    and @tenure_of(object).need == need
    and @tenure_of(object).status == :in_use
    and @tenure_of(object).events == [Event { year: @year, what: :received }]
    and @tenure_of(object).years_with_hole.is_empty()
    and @tenure_of(object).handover?.from == earlier.tenure_of(object).need
}

// How thick a square will be in a year. Only one that's in use loses anything.
spec fn Ledger.after_a_year(self, square: Square) -> Int {
  if square.place is :inside(id, slot) and id < @objects.size and @tenure_of(id).status == :in_use {
    need = @tenure_of(id).need
    loss = wear.yearly_loss(need.kind, slot, @seams(id), circumstance(need.household, @year))
    return max(0, square.thickness - loss)
  }

  square.thickness
}

// Lets a year go by. Everything that's in use wears, and each owner decides whether to bring it in.
pub fn Ledger.pass_year(edit self) {
  claim succeeds == (old @year < last_year)
  claim if fails { identical(self, old self) } else { @year == old @year + 1 }
  claim all_follow(@squares, old @squares)
  claim every id, square in @squares { square.place == (old @squares)[id].place }
  claim every id, square in @squares { square.history == (old @squares)[id].history }
  claim if succeeds {
    every id, square in old @squares { @squares[id].thickness == (old self).after_a_year(square) }
  }

  claim @objects == old @objects and @promises == old @promises
  claim @tenures.size == old @tenures.size

  // A tenure's events say when its object came back, and nothing happens to one that isn't in use.
  claim every at, before in old @tenures {
    tenure = @tenures[at]
    tenure.object == before.object
      and tenure.need == before.need
      and tenure.events.starts_with(before.events)
      and (before.status == :in_use or tenure == before)
      and (tenure.status == before.status or tenure.latest().year == @year)
  }

  claim if succeeds {
    every at, before in old @tenures {
      @tenures[at].status
        == if before.status == :in_use {
          wear.owners_choice(
            before.need,
            @year,
            count_holes(@squares, before.object) > 0,
            circumstance(before.need.household, @year),
          )
        } else {
          before.status
        }
    }
  }

  // Nobody is said to be making do unless they have a hole, and can't pay for a patch.
  claim if succeeds {
    every tenure in @tenures {
      (tenure.latest() == Event { year: @year, what: :made_do })
        == (tenure.status == :in_use
          and count_holes(@squares, tenure.object) > 0
          and circumstance(tenure.need.household, @year) == :poor)
    }
  }

  // The new year is recorded for just those things in use that begin it with a hole.
  claim if succeeds {
    every at, before in old @tenures {
      @tenures[at].years_with_hole
        == if before.status == :in_use and count_holes(@squares, before.object) > 0 {
          before.years_with_hole + [Int(@year)]
        } else {
          before.years_with_hole
        }
    }
  }

  if @year == last_year { fail Refusal.no_years_left }
  @wear_squares()
  @year += 1
  for at, edit tenure in @tenures {
    // This step makes the proof quicker and steadier.
    prove identical(tenure, (old @tenures)[at])
    if tenure.status == :in_use {
      tenure.review(@year, count_holes(@squares, tenure.object) > 0)
    }
  }
}

fn Ledger.wear_squares(edit self) {
  claim all_follow(@squares, old @squares)
  claim every id, square in @squares { square.place == (old @squares)[id].place }
  claim every id, square in @squares { square.history == (old @squares)[id].history }
  claim identical(@objects, old @objects)
    and identical(@tenures, old @tenures)
    and @year == old @year
  claim every id, square in old @squares {
    @squares[id].thickness == (old self).after_a_year(square)
  }

  seams = List.filled_by(@objects.size, id => @seams(id))
  for at, edit square in @squares {
    spec before = (old @squares)[at]
    prove identical(square, before)
    if square.place is :inside(id, slot) and @tenures[@objects[id].tenure].status == :in_use {
      prove seams[id] == (old self).seams(id)
      need = @tenures[@objects[id].tenure].need
      loss = wear.yearly_loss(need.kind, slot, seams[id], circumstance(need.household, @year))
      square = square.worn_by(loss)
    }

    // Without this step, the proof takes over a minute.
    prove square.thickness == (old self).after_a_year(before)
  }
}

fn Tenure.review(edit self, year: Year, has_hole: Bool) {
  if has_hole { @years_with_hole.push(year) }
  times = circumstance(@need.household, year)
  @status = wear.owners_choice(@need, year, has_hole, times)
  match @status {
    :worn => @note(year, :wore_through)
    :finished => @note(year, :finished)
    :kept => @note(year, :kept)
    :in_use | :gone => if has_hole and times == :poor { @note(year, :made_do) }
  }
}

fn Tenure.note(edit self, year: Year, what: Happening) { @events.push(Event { year, what }) }
