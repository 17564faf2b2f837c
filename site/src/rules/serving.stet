// Who could be served this year, with metal or by being handed a thing.
import ./biography
import ./households { Need }
import ./kinds { Kind }
import ./ledger { Ledger, Tenure }
import ./square { ObjectId }
import ./workshop { Visit }

// The orders of everyone who's asking for a kind of thing.
pub fn asking_for(ledger: Ledger, kind: Kind) -> List<Need> {
  claim every need: Need {
    result.has(need)
      == (need.kind == kind and workshop.visits(ledger).has(Visit { need, stage: :asking }))
  }

  workshop.visits(ledger)
    .filter(visit => visit.stage == :asking and visit.need.kind == kind)
    .map(visit => visit.need)
}

fn is_spare(ledger: Ledger, tenure: Tenure) -> Bool {
  tenure.status == :finished and ledger.holes(tenure.object) == 0
}

// The orders that an object could be handed on to.
pub fn offers(ledger: Ledger, object: ObjectId) -> List<Need> {
  claim every need: Need {
    result.has(need) == workshop.is_allowed(ledger, :hand_on(object, need))
  }

  if not is_spare(ledger, ledger.tenure_of(object)) { return [] }
  asking_for(ledger, ledger.objects[object].kind)
}

// The callers who are still waiting for something that there's enough metal to make or patch.
// That's the stock, and what everyone else's things on the bench would give.
pub fn servable_with_metal(ledger: Ledger) -> List<Visit> {
  callers = workshop.visits(ledger)
  metal = ledger.tally().stock + callers.sum(visit => metal_brought(ledger, visit))
  callers.filter(visit => 0 < visit.squares_wanted(ledger) <= metal - metal_brought(ledger, visit))
}

fn metal_brought(ledger: Ledger, visit: Visit) -> Int {
  if visit.stage is :worn(id) | :finished(id) { biography.salvage(ledger, id).stock } else { 0 }
}

// Those callers, and anyone who could be handed a thing, if need be once their worn one is taken
// apart. That takes no metal, so it can serve them when taking the same thing apart would not.
pub fn servable(ledger: Ledger) -> List<Visit> {
  claim every object in 0..ledger.objects.size {
    every need: Need {
      if workshop.is_allowed(ledger, :hand_on(object, need)) {
        result.has(Visit { need, stage: :asking })
      }
    }
  }

  // Nobody who's without a sound thing is overlooked while there's one of their kind going spare.
  claim every visit in workshop.visits(ledger) {
    every object in 0..ledger.objects.size {
      spare = ledger.tenure_of(object)
      if visit.stage is :asking | :worn(_)
          and spare.status == :finished
          and spare.need.kind == visit.need.kind
          and ledger.holes(object) == 0 {
        result.has(visit)
      }
    }
  }

  with_metal = servable_with_metal(ledger)
  spares = ledger.tenures.filter(tenure => is_spare(ledger, tenure))
  workshop.visits(ledger).filter(visit => {
    with_metal.has(visit)
      or (visit.stage is :asking | :worn(_)
        and spares.any(spare => spare.need.kind == visit.need.kind))
  })
}

// Those of them who are in the order book, and whose need would be over when time next stops.
pub fn promises_at_stake(ledger: Ledger) -> List<Visit> {
  later = workshop.try_move(ledger, :close_shop) else return []
  servable(ledger).filter(visit => visit.is_promised(ledger) and visit.need.until <= later.year)
}
