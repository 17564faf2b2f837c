import ./households

fn drag(start: SquareId, end: SquareId) -> Stroke { Stroke { start, corner: cell_of(end) } }

test "a stroke chalks a rectangle, whichever way it's drawn" {
  expect after_stroke(Ledger(), [], drag(0, 13), 9).sorted() == [0, 1, 12, 13]
  expect after_stroke(Ledger(), [1], drag(13, 0), 9).sorted() == [0, 1, 12, 13]
}

test "a stroke that's too large keeps the squares that are nearest to its start" {
  expect after_stroke(Ledger(), [], drag(26, 0), 3) == [26, 14, 25]
}

test "a stroke that starts on chalk rubs it out" {
  expect after_stroke(Ledger(), [0, 1, 2], drag(1, 14), 9) == [0]
}

test "chalk passes over squares that have gone" {
  var ledger = Ledger()
  ledger.make(households.Need { household: :dawit, kind: :plane, from: 1994, until: 1997 }, [
    1, 2, 72,
  ])
  expect after_stroke(ledger, [], drag(0, 3), 9) == [0, 3]
  expect filled(ledger, [], 1, :thick) == [73]
  expect filled(ledger, [], 96, :thin).size == 93
}

test "filling keeps what's chalked, and stays in one piece where it can" {
  expect filled(Ledger(), [], 4, :thick) == [72, 73, 75, 76]
  expect filled(Ledger(), [72], 4, :thin) == [72, 64, 65, 66]
  expect filled(Ledger(), [12], 3, :thick) == [12, 13, 14]
}
