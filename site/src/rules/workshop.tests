import ../helpers { played, run_of }
import ./households { Household }

fn first_need(household: Household) -> Need {
  orders.all.first_where(order => order.need.household == household)?.need else panic("no story")
}

fn stages(ledger: Ledger, household: Household) -> List<Stage> {
  visits(ledger).filter(visit => visit.need.household == household).map(visit => visit.stage)
}

fn titles(ledger: Ledger) -> List<Text> {
  visits(ledger).map(visit => orders.for_need(visit.need).title)
}

test "quiet years are skipped, and a household's next order depends on how its last one ended" {
  without = played([:close_shop])
  expect without.year == 1997 and titles(without) == ["street tray", "lorry for Chencha"]
  served = played([:make(first_need(:hirut), [0, 1, 2, 3]), :close_shop])
  expect titles(served) == ["homework lamp", "college trunk", "lorry for Chencha"]
  expect stages(served, :hirut) == [:finished(0), :asking]
}

// The firebox has 500 microns to lose, at 130 a year. No order is placed in 1998 or 1999.
test "time stops for a hole in a year when nobody else calls" {
  stove = Move.make(first_need(:tsehay), run_of(24, 20))
  ledger = played([stove, :close_shop, :close_shop])
  expect ledger.year == 1998
  expect visits(ledger) == [Visit { need: first_need(:tsehay), stage: :worn(0) }]
  expect played([:close_shop, :close_shop]).year == 2000
}

test "an order can't be filled twice, early or late" {
  plane = first_need(:dawit)
  expect replay([:make(plane, [0, 1, 2]), :make(plane, [3, 4, 5])]).1 == 1
  expect replay([:close_shop, :make(plane, [0, 1, 2])]).1 == 1
  expect replay([:make(Need { ..plane, from: 2021, until: 2024, is_keepsake: true }, [0, 1, 2])]).1
    == 0
  expect replay([:take_apart(3)]).1 == 0
}

fn worn_hinges() -> Ledger {
  played([:make(first_need(:bekele), [64, 65, 66, 67]), :close_shop])
}

test "a move that's refused changes nothing, and the shop can't close after the last year" {
  var ledger = worn_hinges()
  move: Move = each(
    :make(first_need(:bekele), [0, 1, 2, 3]),
    :patch(0, [72, 66]),
    :patch(0, [72, 72]),
    :patch(1, [72, 73]),
  )
  expect play(edit ledger, move) fails _
  expect ledger == worn_hinges()
  while ledger.year < 2024 { play(edit ledger, :close_shop) }
  expect play(edit ledger, :close_shop) fails Refusal.no_years_left
}

test "a worn object can be remade for its owner" {
  var ledger = worn_hinges()
  expect stages(ledger, :bekele) == [:worn(0)]
  play(edit ledger, :take_apart(0))
  expect stages(ledger, :bekele) == [:asking]
  play(edit ledger, :make(first_need(:bekele), [66, 67, 72, 73]))
  expect stages(ledger, :bekele) == [:sent_home(1)]
  expect ledger.parts(1).map(part => part.id) == [72, 73, 66, 67]
  while ledger.year < 2003 { play(edit ledger, :close_shop) }
  expect end_of_need(ledger, first_need(:bekele)) == NeedEnd { possession: :had_it, year: 2003 }
}

test "a worn object that isn't mended is taken apart, and its owner goes without" {
  var ledger = worn_hinges()
  play(edit ledger, :close_shop)
  expect ledger.tenure_of(0).status == :gone and stages(ledger, :bekele) == []
  expect end_of_need(ledger, first_need(:bekele)) is none
  while ledger.year < 2003 { play(edit ledger, :close_shop) }
  expect end_of_need(ledger, first_need(:bekele))
    == NeedEnd { possession: :went_without, year: 2003 }
}

test "Semhar's story stays open for as long as she's away with the trunk" {
  var ledger = played([:make(first_need(:semhar), run_of(0, 18))])
  while ledger.year < 2018 {
    expect end_of_need(ledger, first_need(:semhar)) is none
    play(edit ledger, :close_shop)
  }

  expect end_of_need(ledger, first_need(:semhar)) == NeedEnd { possession: :had_it, year: 2018 }
}
