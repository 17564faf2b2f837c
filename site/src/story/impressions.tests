import ../rules/drum { SquareId }
import ../rules/households { Need }

test gauge {
  699 => :thin
  700 => :middling
  949 => :middling
  950 => :stout
}

fn of_hinges(squares: [SquareId]) -> Text {
  var ledger = Ledger()
  ledger.make(Need { household: :almaz, kind: :hinges, from: 1994, until: 2010 }, squares)
  ledger.pass_year()
  of(ledger, ledger.tenure_of(0))
}

// These average 675, 712, 900 and 950 microns, before their year of wear.
test "a thing's story follows its average thickness when it was new" {
  expect of_hinges([0, 1, 64, 65]) == impression(:hinges, :thin)
  expect of_hinges([72, 64, 65, 66]) == impression(:hinges, :middling)
  expect of_hinges([72, 0, 1, 2]) == impression(:hinges, :middling)
  expect of_hinges([12, 13, 14, 0]) == impression(:hinges, :stout)
}
