// An order that has been placed stays placed, since the ending that it depends on never changes.
// Otherwise its object could come back with nobody to bring it.
part of workshop

// Nothing more is made for a need that has ended, and its objects don't go back into use.
spec fn are_endings_kept(book: Ledger, earlier: Ledger) -> Bool {
  book.year >= earlier.year
    and book.objects.size >= earlier.objects.size
    and every id, object in book.objects {
      if earlier.objects.get(id) is some(before) {
        object.need == before.need
          and if before.status != :in_use and before.need.until <= earlier.year {
            object.status != :in_use and object.has_served() == before.has_served()
          }
      } else {
        earlier.year < object.need.until
      }
    }
}

proof fn orders_stand(book: Ledger, earlier: Ledger, list: [Order]) {
  require are_endings_kept(book, earlier)
  claim every need: Need {
    if is_placed(earlier, list, need) { is_placed(book, list, need) }
  }
}
