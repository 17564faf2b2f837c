// The years that a household lost of an order, and what that makes of its ending.
import ./households { Need }
import ./ledger { Ledger, Tenure }
import ./workshop

pub fn years_of(need: Need) -> List<Int> {
  claim result.size == need.until - need.from
    and every at, year in result { year == need.from + at }

  List.filled_by(need.until - need.from, after => need.from + after)
}

// Whether its owner had it when that year's work was done.
fn was_at_home(tenure: Tenure, year: Int) -> Bool {
  tenure.start_year() <= year and not (tenure.year_gone() is some(gone) and gone <= year)
}

// A hole counts at once, and a year without the thing once it has passed.
fn is_lost(ledger: Ledger, need: Need, year: Int) -> Bool {
  claim result
    == (had_hole(ledger, need, year) or (year < ledger.year and had_nothing(ledger, need, year)))

  ledger.tenures.any(tenure => tenure.need == need and tenure.years_with_hole.has(year))
    or (year < ledger.year
      and not ledger.tenures.any(tenure => tenure.need == need and was_at_home(tenure, year)))
}

spec fn had_hole(ledger: Ledger, need: Need, year: Int) -> Bool {
  any tenure in ledger.tenures { tenure.need == need and tenure.years_with_hole.has(year) }
}

// Whatever has met the need was either still to come, or had already gone.
spec fn had_nothing(ledger: Ledger, need: Need, year: Int) -> Bool {
  every tenure in ledger.tenures {
    if tenure.need == need {
      (every event in tenure.events { event.what is not :made | :received or event.year > year })
        or any event in tenure.events {
          event.what is :taken_apart | :handed_on and event.year <= year
        }
    }
  }
}

pub fn so_far(ledger: Ledger, need: Need) -> List<Int> {
  claim every year: Int {
    result.has(year)
      == (need.from <= year < need.until
        and (had_hole(ledger, need, year)
          or (year < ledger.year and had_nothing(ledger, need, year))))
  }

  // No year is lost twice.
  claim every later, year in result {
    every earlier in 0..later { result[earlier] < year }
  }

  prove every year: Int {
    if need.from <= year < need.until { years_of(need)[year - need.from] == year }
  }

  years_of(need).filter(year => is_lost(ledger, need, year))
}

pub table Ending | label: Str {
  seen_through   | "seen through"
  got_by         | "got by"
  went_without   | "went without"
}

// How an order ended, if it has. Lost years divide those who had the thing into two.
pub fn ending(ledger: Ledger, need: Need) -> Ending? {
  spec possession = workshop.end_of_need(ledger, need)?.possession
  spec is_a_third_lost = so_far(ledger, need).size * 3 >= need.until - need.from
  claim (result == :seen_through) == (possession == :had_it and not is_a_third_lost)
  claim (result == :got_by) == (possession == :had_it and is_a_third_lost)
  claim (result == :went_without) == (possession == :went_without)

  // Nobody is judged before their need ends, and work that lost no year never merely gets by.
  claim if result is not none { ledger.year >= need.until }
  claim if result == :got_by { not so_far(ledger, need).is_empty() }

  ended = try workshop.end_of_need(ledger, need)
  if ended.possession == :went_without { return :went_without }
  if 3 * so_far(ledger, need).size < need.until - need.from { :seen_through } else { :got_by }
}
