// An order that has been placed stays placed, since the `NeedEnd` that it depends on never changes.
// Otherwise its object could come back with nobody to bring it.
part of workshop

// Nothing more is made for a need that has ended, and its objects don't go back into use.
spec fn do_ended_needs_stand(book: Ledger, earlier: Ledger) -> Bool {
  book.year >= earlier.year
    and book.tenures.size >= earlier.tenures.size
    and every id, tenure in book.tenures {
      if earlier.tenures.get(id) is some(before) {
        tenure.need == before.need
          and if before.status != :in_use and before.need.until <= earlier.year {
            tenure.status != :in_use and tenure.had_it_to_the_end() == before.had_it_to_the_end()
          }
      } else {
        earlier.year < tenure.need.until
      }
    }
}

proof fn orders_stand(book: Ledger, earlier: Ledger, list: [Order]) {
  require do_ended_needs_stand(book, earlier)
  claim every need: Need {
    if is_placed(earlier, list, need) { is_placed(book, list, need) }
  }
}

proof fn quiet_bench_is_clear(book: Ledger) {
  require not stops_time(book)
  claim if is_in_order(book) { is_bench_clear(book) }

  // Only an object's latest tenure can be on the bench.
  prove every at, tenure in book.tenures {
    if tenure.status.is_on_bench() { book.objects[tenure.object].tenure == at }
  }
}
