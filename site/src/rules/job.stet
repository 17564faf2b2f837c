// What would come of the squares that are chalked for a caller.
import ./biography { Relative, has_owners, is_tidy, listed }
import ./drum { SquareId }
import ./households { Need, circumstance }
import ./kinds { Kind }
import ./ledger { Ledger, Tenure }
import ./square { ObjectId }
import ./wear { Part }
import ./workshop { Move, Visit }

pub fn move_for(visit: Visit, chalked: [SquareId]) -> Move? {
  match visit.stage {
    :asking => :make(visit.need, chalked.list())
    :worn(object) => :patch(object, chalked.list())
    :finished(_) | :sent_home(_) | :taken_apart(_) | :handed_on(_) => none
  }
}

// The orders of everyone who's asking for a kind of thing.
pub fn asking_for(book: Ledger, kind: Kind) -> List<Need> {
  claim every need: Need {
    result.has(need)
      == (need.kind == kind and workshop.visits(book).has(Visit { need, stage: :asking }))
  }

  workshop.visits(book)
    .filter(visit => visit.stage == :asking and visit.need.kind == kind)
    .map(visit => visit.need)
}

fn is_spare(book: Ledger, tenure: Tenure) -> Bool {
  tenure.status == :finished and book.holes(tenure.object) == 0
}

// The orders that an object could be handed on to.
pub fn offers(book: Ledger, object: ObjectId) -> List<Need> {
  claim every need: Need {
    result.has(need) == workshop.is_allowed(book, :hand_on(object, need))
  }

  if not is_spare(book, book.tenure_of(object)) { return [] }
  asking_for(book, book.objects[object].kind)
}

// The callers who are still waiting for something that there's enough metal to make or patch.
// That's the stock, and what everyone else's things on the bench would give.
pub fn servable_with_metal(book: Ledger) -> List<Visit> {
  callers = workshop.visits(book)
  metal = book.tally().stock + callers.sum(visit => metal_brought(book, visit))
  callers.filter(visit => 0 < visit.squares_wanted(book) <= metal - metal_brought(book, visit))
}

// Those callers, and anyone who could be handed a thing, if need be once their worn one is taken
// apart. That takes no metal, so it can serve them when taking the same thing apart would not.
pub fn servable(book: Ledger) -> List<Visit> {
  claim every object in 0..book.objects.size {
    every need: Need {
      if workshop.is_allowed(book, :hand_on(object, need)) {
        result.has(Visit { need, stage: :asking })
      }
    }
  }

  // Nobody who's without a sound thing is overlooked while there's one of their kind going spare.
  claim every visit in workshop.visits(book) {
    every object in 0..book.objects.size {
      spare = book.tenure_of(object)
      if visit.stage is :asking | :worn(_)
          and spare.status == :finished
          and spare.need.kind == visit.need.kind
          and book.holes(object) == 0 {
        result.has(visit)
      }
    }
  }

  with_metal = servable_with_metal(book)
  spares = book.tenures.filter(tenure => is_spare(book, tenure))
  workshop.visits(book).filter(visit => {
    with_metal.has(visit)
      or (visit.stage is :asking | :worn(_)
        and spares.any(spare => spare.need.kind == visit.need.kind))
  })
}

// Those of them who are in the order book, and whose need would be over when time next stops.
pub fn promises_at_stake(book: Ledger) -> List<Visit> {
  var later = copy book
  workshop.play(edit later, :close_shop) catch _ { return [] }
  servable(book).filter(visit => visit.is_promised(book) and visit.need.until <= later.year)
}

fn metal_brought(book: Ledger, visit: Visit) -> Int {
  if visit.stage is :worn(id) | :finished(id) { biography.salvage(book, id).stock } else { 0 }
}

spec fn is_brought(book: Ledger, visit: Visit, id: SquareId) -> Bool {
  visit.object() is some(object) and book.squares[id].is_in(object)
}

spec fn shows(parts: [Part], id: SquareId) -> Bool {
  any part in parts { part.id == id }
}

// The caller's object, with as much of the work done as there's chalk for.
pub fn preview(book: Ledger, visit: Visit, chalked: [SquareId]) -> List<Part> {
  claim every part in result { chalked.has(part.id) or is_brought(book, visit, part.id) }

  // Nothing is left out but a hole, or chalk that there's no room for.
  spec is_own = visit.is_about_own_object(book)
  claim every id: SquareId {
    if is_own
        and is_brought(book, visit, id)
        and (chalked.is_empty() or book.squares[id].thickness > 300) {
      shows(result, id)
    }
  }

  claim if is_own and chalked.size <= visit.squares_wanted(book) {
    every id in chalked { shows(result, id) }
  }

  var unused = wear.thickest_first(book.squares, chalked).reversed()
  var parts = List<Part>()
  present = if visit.object() is some(object) { book.parts(object) } else { List<Part>() }
  for slot in 0..visit.need.kind.size {
    invariant every id in unused { chalked.has(id) }
    invariant every id in chalked { unused.has(id) or shows(parts, id) }
    invariant every at, part in present {
      if at < slot and (chalked.is_empty() or part.thickness > 300) { shows(parts, part.id) }
    }

    invariant unused.size <= max(
      0,
      chalked.size
        - if present.is_empty() {
          slot
        } else {
          present[..min(slot, present.size)].count(part => part.thickness <= 300)
        },
    )

    is_sound = present.get(slot) is some(part) and not book.squares[part.id].is_worn_through()
    if not is_sound and unused.pop() is some(id) {
      parts.push(Part { id, slot, thickness: book.squares[id].thickness })
    } else if present.get(slot) is some(part) {
      parts.push(part)
    }
  }

  parts
}

// What the metal on the counter has been, apart from the caller's object itself.
pub fn past(book: Ledger, visit: Visit, chalked: [SquareId]) -> List<Relative> {
  spec parts = preview(book, visit, chalked)
  claim is_tidy(result) and has_owners(book, result, parts.map(part => part.id))
  claim every other: ObjectId {
    listed(result, other)
      == if other == visit.object() {
        0
      } else {
        parts.count(part => book.squares[part.id].was_in(other))
      }
  }

  biography.past_of(book, preview(book, visit, chalked).map(part => part.id))
    .filter(relative => relative.object != visit.object())
}

// The year of the first hole at steady use, and for a household that's busy now, the year if it
// stayed busy for good. Neither gives away when the busy years end.
pub data Forecast { seams: Size, first_hole: Int, hole_if_busy: Int? }

pub fn Forecast.earliest_hole(self) -> Int { @hole_if_busy else @first_hole }

pub type Verdict = should_last | may_wear_through | will_wear_through

pub fn Forecast.verdict(self, needed_until: Int) -> Verdict {
  if @earliest_hole() >= needed_until { return :should_last }
  if @first_hole < needed_until { :will_wear_through } else { :may_wear_through }
}

// Whether an object will have a hole after so many years of use, with the seams that it has now.
spec fn has_hole_after(book: Ledger, object: ObjectId, years: Size) -> Bool {
  (need, seams) = (book.tenure_of(object).need, book.seams(object))
  any part in book.parts(object) {
    part.thickness - wear.real_loss(need, part.slot, seams, book.year, years) <= 300
  }
}

pub fn forecast_for(book: Ledger, object: ObjectId) -> Forecast? {
  claim (result is none) == (book.tenure_of(object).status == :gone)
  claim if result is some(forecast) {
    (forecast.hole_if_busy is not none)
      == (circumstance(book.tenure_of(object).need.household, book.year) == :busy)
  }

  // Whenever the busy years end, the hole comes between the two years that are given.
  claim if result is some(forecast) and forecast.hole_if_busy is some(soonest) {
    has_hole_after(book, object, forecast.first_hole - book.year)
      and every years in 0..soonest - book.year { not has_hole_after(book, object, years) }
  }

  (need, parts, seams) = (book.tenure_of(object).need, book.parts(object), book.seams(object))
  steady_years = try wear.years_to_first_hole(need.kind, parts, seams, :steady)
  busy_years = try wear.years_to_first_hole(need.kind, parts, seams, :busy)
  is_busy = circumstance(need.household, book.year) == :busy
  prove every part in parts {
    every years: Size {
      if is_busy {
        years * wear.yearly_loss(need.kind, part.slot, seams, :steady)
          <= wear.real_loss(need, part.slot, seams, book.year, years)
          <= years * wear.yearly_loss(need.kind, part.slot, seams, :busy)
      }
    }
  } by {
    if is_busy {
      wear.real_loss_is_between_paces(need, part.slot, seams, book.year, years)
    }
  }

  Forecast {
    seams,
    first_hole: book.year + steady_years,
    hole_if_busy: if is_busy { book.year + busy_years } else { none },
  }
}

// The job is tried on a copy of the ledger, so the forecast is of the very thing that would be
// made.
pub fn forecast(book: Ledger, visit: Visit, chalked: [SquareId]) -> Forecast? {
  if chalked.size != visit.squares_wanted(book) { return none }
  var trial = copy book
  if move_for(visit, chalked) is some(move) {
    workshop.play(edit trial, move) catch _ { return none }
  }

  forecast_for(trial, trial.tenures[try trial.latest_tenure(visit.need)].object)
}

// This is tried on a copy too, so it's the forecast that the new owner would go home with.
pub fn forecast_if_handed_on(book: Ledger, object: ObjectId, need: Need) -> Forecast? {
  var trial = copy book
  workshop.play(edit trial, :hand_on(object, need)) catch _ { return none }
  forecast_for(trial, object)
}
