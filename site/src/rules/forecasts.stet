// When a thing will get its first hole.
import ./drum { SquareId }
import ./households { Need, circumstance }
import ./job
import ./ledger { Ledger }
import ./square { ObjectId }
import ./wear
import ./workshop { Visit }

// The year of the first hole at steady use, and for a household that's busy now, the year if it
// stayed busy for good. Neither gives away when the busy years end.
pub data Forecast { seams: Size, first_hole: Int, hole_if_busy: Int? }

pub fn Forecast.earliest_hole(self) -> Int { @hole_if_busy else @first_hole }

pub type Verdict = should_last | may_wear_through | will_wear_through

pub fn Forecast.verdict(self, needed_until: Int) -> Verdict {
  if @earliest_hole() >= needed_until { return :should_last }
  if @first_hole < needed_until { :will_wear_through } else { :may_wear_through }
}

// Whether an object will have a hole after so many years of use, with the seams that it has now.
spec fn has_hole_after(ledger: Ledger, object: ObjectId, years: Size) -> Bool {
  (need, seams) = (ledger.tenure_of(object).need, ledger.seams(object))
  any part in ledger.parts(object) {
    part.thickness - wear.real_loss(need, part.slot, seams, ledger.year, years) <= 300
  }
}

pub fn for_object(ledger: Ledger, object: ObjectId) -> Forecast? {
  claim (result is none) == (ledger.tenure_of(object).status == :gone)
  claim if result is some(forecast) {
    (forecast.hole_if_busy is not none)
      == (circumstance(ledger.tenure_of(object).need.household, ledger.year) == :busy)
  }

  // Whenever the busy years end, the hole comes between the two years that are given.
  claim if result is some(forecast) and forecast.hole_if_busy is some(soonest) {
    has_hole_after(ledger, object, forecast.first_hole - ledger.year)
      and every years in 0..soonest - ledger.year { not has_hole_after(ledger, object, years) }
  }

  (need, parts, seams) = (ledger.tenure_of(object).need, ledger.parts(object), ledger.seams(object))
  steady_years = try wear.years_to_first_hole(need.kind, parts, seams, :steady)
  busy_years = try wear.years_to_first_hole(need.kind, parts, seams, :busy)
  is_busy = circumstance(need.household, ledger.year) == :busy
  prove every part in parts {
    every years: Size {
      if is_busy {
        years * wear.yearly_loss(need.kind, part.slot, seams, :steady)
          <= wear.real_loss(need, part.slot, seams, ledger.year, years)
          <= years * wear.yearly_loss(need.kind, part.slot, seams, :busy)
      }
    }
  } by {
    if is_busy {
      wear.real_loss_is_between_paces(need, part.slot, seams, ledger.year, years)
    }
  }

  Forecast {
    seams,
    first_hole: ledger.year + steady_years,
    hole_if_busy: if is_busy { ledger.year + busy_years } else { none },
  }
}

// The job is tried out, so the forecast is of the very thing that would be made.
pub fn for_job(ledger: Ledger, visit: Visit, chalked: [SquareId]) -> Forecast? {
  if chalked.size != visit.squares_wanted(ledger) { return none }
  move = job.move_for(visit, chalked) else return for_need(ledger, visit.need)
  for_need(try workshop.try_move(ledger, move), visit.need)
}

// This is tried out too, so it's the forecast that the new owner would go home with.
pub fn if_handed_on(ledger: Ledger, object: ObjectId, need: Need) -> Forecast? {
  for_object(try workshop.try_move(ledger, :hand_on(object, need)), object)
}

fn for_need(ledger: Ledger, need: Need) -> Forecast? {
  for_object(ledger, ledger.tenures[try ledger.latest_tenure(need)].object)
}
