// An order that has been placed stays placed, since the `NeedEnd` that it depends on never changes.
// Otherwise its object could come back with nobody to bring it.
part of workshop

// Nothing more is made for a need that has ended, and its objects don't go back into use.
spec fn do_ended_needs_stand(ledger: Ledger, earlier: Ledger) -> Bool {
  ledger.year >= earlier.year
    and ledger.tenures.size >= earlier.tenures.size
    and every id, tenure in ledger.tenures {
      if earlier.tenures.get(id) is some(before) {
        tenure.need == before.need
          and if before.status != :in_use and before.need.until <= earlier.year {
            tenure.status != :in_use and tenure.had_it_to_the_end() == before.had_it_to_the_end()
          }
      } else {
        earlier.year < tenure.need.until
      }
    }
}

proof fn orders_stand(ledger: Ledger, earlier: Ledger, list: [Order]) {
  require do_ended_needs_stand(ledger, earlier)
  claim every need: Need {
    if is_placed(earlier, list, need) { is_placed(ledger, list, need) }
  }
}

proof fn quiet_bench_is_clear(ledger: Ledger) {
  require not stops_time(ledger)
  claim if is_in_order(ledger) { is_bench_clear(ledger) }

  // Only an object's latest tenure can be on the bench.
  prove every at, tenure in ledger.tenures {
    if tenure.status.is_on_bench() { ledger.objects[tenure.object].tenure == at }
  }
}
