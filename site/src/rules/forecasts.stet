// When a thing will get its first hole.
import ./drum { SquareId }
import ./households { Need, circumstance }
import ./job
import ./ledger { Ledger }
import ./square { ObjectId }
import ./wear
import ./workshop { Visit }

// The year of the first hole at steady use, and for a household that's busy now, the year if it
// stayed busy for good. Neither gives away when the busy years end.
pub data Forecast { seams: Size, first_hole: Int, hole_if_busy: Int? }

pub fn Forecast.earliest_hole(self) -> Int { @hole_if_busy else @first_hole }

pub type Verdict = should_last | may_wear_through | will_wear_through

pub fn Forecast.verdict(self, needed_until: Int) -> Verdict {
  if @earliest_hole() >= needed_until { return :should_last }
  if @first_hole < needed_until { :will_wear_through } else { :may_wear_through }
}

// Whether an object will have a hole after so many years of use, with the seams that it has now.
spec fn has_hole_after(book: Ledger, object: ObjectId, years: Size) -> Bool {
  (need, seams) = (book.tenure_of(object).need, book.seams(object))
  any part in book.parts(object) {
    part.thickness - wear.real_loss(need, part.slot, seams, book.year, years) <= 300
  }
}

pub fn for_object(book: Ledger, object: ObjectId) -> Forecast? {
  claim (result is none) == (book.tenure_of(object).status == :gone)
  claim if result is some(forecast) {
    (forecast.hole_if_busy is not none)
      == (circumstance(book.tenure_of(object).need.household, book.year) == :busy)
  }

  // Whenever the busy years end, the hole comes between the two years that are given.
  claim if result is some(forecast) and forecast.hole_if_busy is some(soonest) {
    has_hole_after(book, object, forecast.first_hole - book.year)
      and every years in 0..soonest - book.year { not has_hole_after(book, object, years) }
  }

  (need, parts, seams) = (book.tenure_of(object).need, book.parts(object), book.seams(object))
  steady_years = try wear.years_to_first_hole(need.kind, parts, seams, :steady)
  busy_years = try wear.years_to_first_hole(need.kind, parts, seams, :busy)
  is_busy = circumstance(need.household, book.year) == :busy
  prove every part in parts {
    every years: Size {
      if is_busy {
        years * wear.yearly_loss(need.kind, part.slot, seams, :steady)
          <= wear.real_loss(need, part.slot, seams, book.year, years)
          <= years * wear.yearly_loss(need.kind, part.slot, seams, :busy)
      }
    }
  } by {
    if is_busy {
      wear.real_loss_is_between_paces(need, part.slot, seams, book.year, years)
    }
  }

  Forecast {
    seams,
    first_hole: book.year + steady_years,
    hole_if_busy: if is_busy { book.year + busy_years } else { none },
  }
}

// The job is tried out, so the forecast is of the very thing that would be made.
pub fn for_job(book: Ledger, visit: Visit, chalked: [SquareId]) -> Forecast? {
  if chalked.size != visit.squares_wanted(book) { return none }
  move = job.move_for(visit, chalked) else return for_need(book, visit.need)
  for_need(try workshop.try_move(book, move), visit.need)
}

// This is tried out too, so it's the forecast that the new owner would go home with.
pub fn if_handed_on(book: Ledger, object: ObjectId, need: Need) -> Forecast? {
  for_object(try workshop.try_move(book, :hand_on(object, need)), object)
}

fn for_need(book: Ledger, need: Need) -> Forecast? {
  for_object(book, book.tenures[try book.latest_tenure(need)].object)
}
