// The order book. How a promise stands is read from what has gone home since, so the two can't
// disagree.
import ./households { Need, circumstance }
import ./ledger { Ledger, Promise }

pub const places = 3

pub type Standing = waiting | kept | broken

// Whether the thing has been made for them, or handed on to them, since the promise was given.
pub spec fn was_supplied(ledger: Ledger, promise: Promise) -> Bool {
  any id, tenure in ledger.tenures { id >= promise.tenures_before and tenure.need == promise.need }
}

pub fn standing(ledger: Ledger, promise: Promise) -> Standing {
  claim (result == :kept) == was_supplied(ledger, promise)
  claim (result == :broken)
    == (not was_supplied(ledger, promise) and ledger.year >= promise.need.until)
  claim (result == :waiting)
    == (not was_supplied(ledger, promise) and ledger.year < promise.need.until)

  if ledger.latest_tenure(promise.need) is some(id) and id >= promise.tenures_before {
    return :kept
  }

  if ledger.year < promise.need.until { :waiting } else { :broken }
}

// The promises that stand so, from the oldest.
pub fn promises(ledger: Ledger, wanted: Standing) -> List<Promise> {
  claim result.size == ledger.promises.count(promise => standing(ledger, promise) == wanted)
  claim every promise in result {
    ledger.promises.has(promise) and standing(ledger, promise) == wanted
  }

  ledger.promises.filter(promise => standing(ledger, promise) == wanted)
}

// The latest of an order's promises that stand so.
pub fn find(ledger: Ledger, need: Need, wanted: Standing) -> Promise? {
  promises(ledger, wanted).last_where(promise => promise.need == need)
}

// Whether an order is in the order book now.
pub fn has(ledger: Ledger, need: Need) -> Bool {
  claim result == any promise in ledger.promises {
    promise.need == need and ledger.year < need.until and not was_supplied(ledger, promise)
  }

  ledger.promises.any(promise => promise.need == need and standing(ledger, promise) == :waiting)
}

pub type Obstacle = already_promised | ends_next_year | no_place_left

// Why the order book can't take an order, if it can't.
pub fn obstacle(ledger: Ledger, need: Need) -> Obstacle? {
  if has(ledger, need) { return :already_promised }
  if need.until <= ledger.year + 1 { return :ends_next_year }
  if promises(ledger, :waiting).size >= places { :no_place_left } else { none }
}

// The squares that are due back in time for `need`.
pub fn due_back(ledger: Ledger, need: Need) -> Int {
  ledger.tenures
    .filter(tenure => {
      tenure.status == :in_use
        and tenure.need.until < need.until
        and circumstance(tenure.need.household, ledger.year) != :away
    })
    .sum(tenure => tenure.need.kind.size)
}
