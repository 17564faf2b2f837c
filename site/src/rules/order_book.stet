// The order book. How a promise stands is read from what has gone home since, so the two can't
// disagree.
import ./households { Need, circumstance }
import ./ledger { Ledger, Promise }

pub const places = 3

pub type Standing = waiting | kept | broken

// Whether the thing has been made for them, or handed on to them, since the promise was given.
pub spec fn was_supplied(book: Ledger, promise: Promise) -> Bool {
  any id, tenure in book.tenures { id >= promise.tenures_before and tenure.need == promise.need }
}

pub fn standing(book: Ledger, promise: Promise) -> Standing {
  claim (result == :kept) == was_supplied(book, promise)
  claim (result == :broken) == (not was_supplied(book, promise) and book.year >= promise.need.until)
  claim (result == :waiting) == (not was_supplied(book, promise) and book.year < promise.need.until)

  if book.latest_tenure(promise.need) is some(id) and id >= promise.tenures_before { return :kept }
  if book.year < promise.need.until { :waiting } else { :broken }
}

// The promises that stand so, from the oldest.
pub fn promises(book: Ledger, wanted: Standing) -> List<Promise> {
  claim result.size == book.promises.count(promise => standing(book, promise) == wanted)
  claim every promise in result {
    book.promises.has(promise) and standing(book, promise) == wanted
  }

  book.promises.filter(promise => standing(book, promise) == wanted)
}

// The latest of an order's promises that stand so.
pub fn find(book: Ledger, need: Need, wanted: Standing) -> Promise? {
  promises(book, wanted).last_where(promise => promise.need == need)
}

// Whether an order is in the book now.
pub fn has(book: Ledger, need: Need) -> Bool {
  claim result == any promise in book.promises {
    promise.need == need and book.year < need.until and not was_supplied(book, promise)
  }

  book.promises.any(promise => promise.need == need and standing(book, promise) == :waiting)
}

pub type Obstacle = in_the_book | ends_next_year | book_is_full

// Why the book can't take an order, if it can't.
pub fn obstacle(book: Ledger, need: Need) -> Obstacle? {
  if has(book, need) { return :in_the_book }
  if need.until <= book.year + 1 { return :ends_next_year }
  if promises(book, :waiting).size >= places { :book_is_full } else { none }
}

// The squares that are due back in time for `need`.
pub fn due_back(book: Ledger, need: Need) -> Int {
  book.tenures
    .filter(tenure => {
      tenure.status == :in_use
        and tenure.need.until < need.until
        and circumstance(tenure.need.household, book.year) != :away
    })
    .sum(tenure => tenure.need.kind.size)
}
