// Who could be served this year, with metal or by being handed a thing.
import ./biography
import ./households { Need }
import ./kinds { Kind }
import ./ledger { Ledger, Tenure }
import ./square { ObjectId }
import ./workshop { Visit }

// The orders of everyone who's asking for a kind of thing.
pub fn asking_for(book: Ledger, kind: Kind) -> List<Need> {
  claim every need: Need {
    result.has(need)
      == (need.kind == kind and workshop.visits(book).has(Visit { need, stage: :asking }))
  }

  workshop.visits(book)
    .filter(visit => visit.stage == :asking and visit.need.kind == kind)
    .map(visit => visit.need)
}

fn is_spare(book: Ledger, tenure: Tenure) -> Bool {
  tenure.status == :finished and book.holes(tenure.object) == 0
}

// The orders that an object could be handed on to.
pub fn offers(book: Ledger, object: ObjectId) -> List<Need> {
  claim every need: Need {
    result.has(need) == workshop.is_allowed(book, :hand_on(object, need))
  }

  if not is_spare(book, book.tenure_of(object)) { return [] }
  asking_for(book, book.objects[object].kind)
}

// The callers who are still waiting for something that there's enough metal to make or patch.
// That's the stock, and what everyone else's things on the bench would give.
pub fn servable_with_metal(book: Ledger) -> List<Visit> {
  callers = workshop.visits(book)
  metal = book.tally().stock + callers.sum(visit => metal_brought(book, visit))
  callers.filter(visit => 0 < visit.squares_wanted(book) <= metal - metal_brought(book, visit))
}

fn metal_brought(book: Ledger, visit: Visit) -> Int {
  if visit.stage is :worn(id) | :finished(id) { biography.salvage(book, id).stock } else { 0 }
}

// Those callers, and anyone who could be handed a thing, if need be once their worn one is taken
// apart. That takes no metal, so it can serve them when taking the same thing apart would not.
pub fn servable(book: Ledger) -> List<Visit> {
  claim every object in 0..book.objects.size {
    every need: Need {
      if workshop.is_allowed(book, :hand_on(object, need)) {
        result.has(Visit { need, stage: :asking })
      }
    }
  }

  // Nobody who's without a sound thing is overlooked while there's one of their kind going spare.
  claim every visit in workshop.visits(book) {
    every object in 0..book.objects.size {
      spare = book.tenure_of(object)
      if visit.stage is :asking | :worn(_)
          and spare.status == :finished
          and spare.need.kind == visit.need.kind
          and book.holes(object) == 0 {
        result.has(visit)
      }
    }
  }

  with_metal = servable_with_metal(book)
  spares = book.tenures.filter(tenure => is_spare(book, tenure))
  workshop.visits(book).filter(visit => {
    with_metal.has(visit)
      or (visit.stage is :asking | :worn(_)
        and spares.any(spare => spare.need.kind == visit.need.kind))
  })
}

// Those of them who are in the order book, and whose need would be over when time next stops.
pub fn promises_at_stake(book: Ledger) -> List<Visit> {
  later = workshop.try_move(book, :close_shop) else return []
  servable(book).filter(visit => visit.is_promised(book) and visit.need.until <= later.year)
}
