import ./households { Need }
import ./kinds { Kind }

fn lend_for_a_year(edit book: Ledger, kind: Kind, squares: [SquareId]) {
  book.make(Need { household: :almaz, kind, from: book.year, until: book.year + 1 }, squares)
  book.pass_year()
  book.take_apart(book.objects.size - 1)
}

fn three_generations() -> Ledger {
  var book = Ledger()
  lend_for_a_year(edit book, :plane, [0, 1, 2])
  lend_for_a_year(edit book, :lamp, [1, 2, 3, 4])
  lend_for_a_year(edit book, :hinges, [2, 3, 4, 5])
  book
}

fn pairs(relatives: [Relative]) -> List<(Int, Int)> {
  relatives.map(relative => (relative.object, relative.squares))
}

test "an object's past and future reach through every remaking" {
  book = three_generations()
  expect pairs(ancestors(book, 2)) == [(0, 1), (1, 3)] and ancestors(book, 0).is_empty()
  expect pairs(descendants(book, 0)) == [(1, 2), (2, 1)] and descendants(book, 2).is_empty()
  expect pairs(past_of(book, [5, 0, 1])) == [(0, 2), (1, 1), (2, 1)]
}

test "a square's lives say how thick it was going in and coming out" {
  book = three_generations()
  expect longest_lived(book) == 2
  expect lives_of(book, 2).map(life => life.part.thickness) == [800, 760, 725]

  // The hinges have two seams, so this square loses 102 microns in use and 20 in flattening.
  expect lives_of(book, 2)[2].exit == Step { year: 1997, place: :stock, thickness: 603 }
}

test "a square that has been six things remembers the first of them" {
  var book = Ledger()
  for _ in 0..6 { lend_for_a_year(edit book, :plane, [72, 73, 75]) }
  expect pairs(ancestors(book, 5)) == [(0, 3), (1, 3), (2, 3), (3, 3), (4, 3)]
  expect pairs(descendants(book, 0)) == [(1, 3), (2, 3), (3, 3), (4, 3), (5, 3)]
}
