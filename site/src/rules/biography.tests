import ./households { Need }
import ./kinds { Kind }

fn lend_for_a_year(edit ledger: Ledger, kind: Kind, squares: [SquareId]) {
  ledger.make(Need { household: :almaz, kind, from: ledger.year, until: ledger.year + 1 }, squares)
  ledger.pass_year()
  ledger.take_apart(ledger.objects.size - 1)
}

fn three_generations() -> Ledger {
  var ledger = Ledger()
  lend_for_a_year(edit ledger, :plane, [0, 1, 2])
  lend_for_a_year(edit ledger, :lamp, [1, 2, 3, 4])
  lend_for_a_year(edit ledger, :hinges, [2, 3, 4, 5])
  ledger
}

fn pairs(relatives: [Relative]) -> List<(Int, Int)> {
  relatives.map(relative => (relative.object, relative.squares))
}

test "an object's past and future reach through every remaking" {
  ledger = three_generations()
  expect pairs(ancestors(ledger, 2)) == [(0, 1), (1, 3)] and ancestors(ledger, 0).is_empty()
  expect pairs(descendants(ledger, 0)) == [(1, 2), (2, 1)] and descendants(ledger, 2).is_empty()
  expect pairs(past_of(ledger, [5, 0, 1])) == [(0, 2), (1, 1), (2, 1)]
}

test "a square's lives say how thick it was going in and coming out" {
  ledger = three_generations()
  expect longest_lived(ledger) == 2
  expect lives_of(ledger, 2).map(life => life.part.thickness) == [800, 760, 725]

  // The hinges have two seams, so this square loses 102 microns in use and 20 in flattening.
  expect lives_of(ledger, 2)[2].exit == Step { year: 1997, place: :stock, thickness: 603 }
}

test "a square that has been six things remembers the first of them" {
  var ledger = Ledger()
  for _ in 0..6 { lend_for_a_year(edit ledger, :plane, [72, 73, 75]) }
  expect pairs(ancestors(ledger, 5)) == [(0, 3), (1, 3), (2, 3), (3, 3), (4, 3)]
  expect pairs(descendants(ledger, 0)) == [(1, 3), (2, 3), (3, 3), (4, 3), (5, 3)]
}
