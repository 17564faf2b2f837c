// No move puts the order book out of order. A promise never goes back to waiting, so only a new one
// can take up a place.
part of workshop

spec fn keeps_promises(book: Ledger, earlier: Ledger) -> Bool {
  book.promises == earlier.promises
    and if are_promises_in_order(earlier) { are_promises_in_order(book) }
}

proof fn promises_stand(book: Ledger, earlier: Ledger) {
  require do_ended_needs_stand(book, earlier) and book.promises == earlier.promises
  require every id, before in earlier.tenures {
    if before.status == :gone { book.tenures[id].status == :gone }
  }

  claim keeps_promises(book, earlier)

  orders_stand(book, earlier, orders.all)
  prove every promise in book.promises {
    if order_book.standing(book, promise) == :waiting {
      order_book.standing(earlier, promise) == :waiting
    }
  }
}

proof fn promise_fits(book: Ledger, earlier: Ledger, need: Need) {
  require are_promises_in_order(earlier) and is_in_order(earlier)
  require is_allowed(earlier, :promise(need))
  require book.year == earlier.year and book.tenures == earlier.tenures
  require book.promises
    == earlier.promises + [Promise { need, year: book.year, tenures_before: book.tenures.size }]
  claim are_promises_in_order(book)

  orders_stand(book, earlier, orders.all)
}

proof fn promises_follow(book: Ledger, earlier: Ledger, move: Move) {
  require are_promises_in_order(earlier) and book.year >= earlier.year
  require book.tenures.size
    == earlier.tenures.size + if move is :make(_, _) | :hand_on(_, _) { 1 } else { 0 }
  require every id, before in earlier.tenures { book.tenures[id].need == before.need }
  require if move is :make(need, _) | :hand_on(_, need) {
    book.tenures[earlier.tenures.size].need == need and earlier.year < need.until
  }

  claim have_promises_followed(book, earlier, move)
}
