// No move puts the order book out of order. A promise never goes back to waiting, so only a new one
// can take up a place.
part of workshop

spec fn keeps_promises(ledger: Ledger, earlier: Ledger) -> Bool {
  ledger.promises == earlier.promises
    and if are_promises_in_order(earlier) { are_promises_in_order(ledger) }
}

proof fn promises_stand(ledger: Ledger, earlier: Ledger) {
  require do_ended_needs_stand(ledger, earlier) and ledger.promises == earlier.promises
  require every id, before in earlier.tenures {
    if before.status == :gone { ledger.tenures[id].status == :gone }
  }

  claim keeps_promises(ledger, earlier)

  orders_stand(ledger, earlier, orders.all)
  prove every promise in ledger.promises {
    if order_book.standing(ledger, promise) == :waiting {
      order_book.standing(earlier, promise) == :waiting
    }
  }
}

proof fn promise_fits(ledger: Ledger, earlier: Ledger, need: Need) {
  require are_promises_in_order(earlier) and is_in_order(earlier)
  require is_allowed(earlier, :promise(need))
  require ledger.year == earlier.year and ledger.tenures == earlier.tenures
  require ledger.promises
    == earlier.promises + [Promise { need, year: ledger.year, tenures_before: ledger.tenures.size }]
  claim are_promises_in_order(ledger)

  orders_stand(ledger, earlier, orders.all)
}

proof fn promises_follow(ledger: Ledger, earlier: Ledger, move: Move) {
  require are_promises_in_order(earlier) and ledger.year >= earlier.year
  require ledger.tenures.size
    == earlier.tenures.size + if move is :make(_, _) | :hand_on(_, _) { 1 } else { 0 }
  require every id, before in earlier.tenures { ledger.tenures[id].need == before.need }
  require if move is :make(need, _) | :hand_on(_, need) {
    ledger.tenures[earlier.tenures.size].need == need and earlier.year < need.until
  }

  claim have_promises_followed(ledger, earlier, move)
}
