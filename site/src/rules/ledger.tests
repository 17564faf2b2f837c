import ./households { Household }
import ./kinds { Kind }

fn need(household: Household, kind: Kind, until: Year) -> Need {
  Need { household, kind, from: 1994, until }
}

// Makes one object, and waits until its owner does something about it.
fn first_return(wanted: Need, chosen: [SquareId]) -> Ledger {
  var ledger = Ledger()
  ledger.make(wanted, chosen)
  while ledger.tenure_of(0).status == :in_use { ledger.pass_year() }

  ledger
}

test "each part of a new drum has its own thickness" {
  expect [72, 84, 12, 0, 64].map(id => Ledger().squares[id].thickness)
    == [1200, 1200, 1000, 800, 550]
}

test "a square can't go into two objects, or twice into one" {
  var ledger = Ledger()
  plane = need(:dawit, :plane, 1997)
  expect ledger.make(plane, [0, 1]) fails :wrong_count
  expect ledger.make(plane, [0, 1, 0]) fails :not_in_stock
  ledger.make(plane, [0, 1, 2])
  expect ledger.make(plane, [2, 3, 4]) fails :not_in_stock
  expect ledger.parts(0).map(part => part.id) == [0, 1, 2]
}

// A knuckle loses 95 microns a year, and has a hole at 300.
test "thin hinges come back sooner than thick ones" {
  hinges = need(:almaz, :hinges, 2010)
  expect first_return(hinges, [64, 65, 66, 67]).year == 1997
  expect first_return(hinges, [0, 1, 2, 3]).year == 2000
  expect first_return(hinges, [72, 73, 75, 76]).year == 2004
}

// Three seams raise that to 106 microns a year.
test "hinges of four scraps come back sooner than hinges of one piece" {
  ledger = first_return(need(:almaz, :hinges, 2010), [0, 2, 4, 6])
  expect (ledger.seams(0), ledger.year, ledger.holes(0)) == (3, 1999, 2)
  expect ledger.parts(0).map(part => part.thickness) == [270, 270, 690, 690]
}

test "the same hinges come back early from a busy house, and late from a poor one" {
  expect first_return(need(:zemzem, :hinges, 2010), [0, 1, 2, 3]).year == 1998
  late = first_return(need(:bekele, :hinges, 2010), [0, 1, 2, 3])
  expect late.year == 2002
  expect late.tenure_of(0).events.map(event => event.what)
    == [:made, :made_do, :made_do, :wore_through]
}

test "a thing doesn't wear or come back while its owner is away" {
  ledger = first_return(need(:semhar, :hinges, 1999), [0, 1, 2, 3])
  expect ledger.year == 2018 and ledger.tenure_of(0).status == :finished
  expect ledger.squares[0].thickness == 420
}

test "a keepsake stays with its owner, and wears no more" {
  var ledger = first_return(Need { ..need(:dawit, :plane, 1996), is_keepsake: true }, [0, 1, 2])
  while ledger.year < 2024 { ledger.pass_year() }
  expect ledger.tenure_of(0).status == :kept and ledger.squares[0].thickness == 580
  expect ledger.squares[3].thickness == 800
  expect ledger.pass_year() fails :no_years_left
}

test "a patch takes the place of each hole, which is recorded as waste" {
  var ledger = first_return(need(:almaz, :hinges, 2010), [1, 0, 2, 3])
  expect ledger.patch(0, [72]) fails :wrong_count
  expect ledger.patch(0, [72, 2]) fails :not_in_stock
  ledger.patch(0, [72, 12])
  expect ledger.parts(0).map(part => part.id) == [72, 12, 2, 3] and ledger.seams(0) == 2
  expect ledger.squares[0].place == :waste and ledger.squares[1].history.last()?.year == 2000
  expect ledger.patch(0, []) fails :not_on_bench
}

test "an object that's taken apart leaves stock and waste" {
  var ledger = first_return(need(:almaz, :hinges, 2010), [0, 1, 2, 3])
  ledger.take_apart(0)
  expect ledger.squares[..4].map(square => square.place) == [:waste, :waste, :stock, :stock]
  expect ledger.squares[2].thickness == 660
  expect ledger.take_apart(0) fails :not_on_bench
}

test "a remade object keeps the history of each part" {
  var ledger = first_return(need(:almaz, :hinges, 2010), [0, 1, 2, 3])
  ledger.take_apart(0)
  ledger.make(need(:dawit, :plane, 2010), [4, 2, 3])
  expect ledger.parts(1).map(part => ledger.squares[part.id].lives()) == [[1], [0, 1], [0, 1]]
  expect ledger.take_apart(1) fails :not_on_bench
}

fn years(tenure: Tenure) -> (Year, Year?, Int?) {
  (tenure.start_year(), tenure.year_use_ended(), tenure.year_gone())
}

test "a thing that's given back or kept is out of use before it's gone, and a worn one isn't" {
  plane = need(:dawit, :plane, 1997)
  expect years(first_return(Need { ..plane, is_keepsake: true }, [0, 1, 2]).tenures[0])
    == (1994, 1997, none)

  var given_back = first_return(plane, [0, 1, 2])
  expect years(given_back.tenures[0]) == (1994, 1997, none)
  given_back.hand_on(0, need(:almaz, :plane, 2010))
  expect given_back.tenures.map(years) == [(1994, 1997, 1997), (1997, none, none)]

  var worn = first_return(need(:almaz, :hinges, 2010), [0, 1, 2, 3])
  expect years(worn.tenures[0]) == (1994, none, none)
  worn.take_apart(0)
  expect years(worn.tenures[0]) == (1994, 2000, 2000)
}
