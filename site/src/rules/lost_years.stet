// The years that a household lost of an order, and what that makes of its ending.
import ./households { Need }
import ./ledger { Ledger, Object }
import ./workshop

pub fn years_of(need: Need) -> List<Int> {
  List.filled_by(need.until - need.from, after => need.from + after)
}

// Whether its owner had it when that year's work was done.
fn was_at_home(object: Object, year: Int) -> Bool {
  object.events.any(event => event.what == :made and event.year <= year)
    and not object.events.any(event => event.what == :taken_apart and event.year <= year)
}

// A hole counts at once, and a year without the thing once it has passed.
fn is_lost(book: Ledger, need: Need, year: Int) -> Bool {
  book.objects.any(object => object.need == need and object.years_with_hole.has(year))
    or (year < book.year
      and not book.objects.any(object => object.need == need and was_at_home(object, year)))
}

pub fn so_far(book: Ledger, need: Need) -> List<Int> {
  years_of(need).filter(year => is_lost(book, need, year))
}

pub table Fate | label: Str {
  seen_through | "seen through"
  got_by       | "got by"
  went_without | "went without"
}

// How an order ended, if it has. The household's next order depends only on whether it went
// without.
pub fn fate(book: Ledger, need: Need) -> Fate? {
  ended = try workshop.ending(book, need)
  if ended.outcome == :went_without { return :went_without }
  if 3 * so_far(book, need).size < need.until - need.from { :seen_through } else { :got_by }
}
