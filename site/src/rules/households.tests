import ./ledger { Ledger }

// A household's years from 1994 to 2024, each of which is steady (.), Busy, Poor or Away.
table calendar(household: Household) -> Str {
  //          1994  2000      2010      2020
  :almaz  => "..................BBB.........."
  :dawit  => "..................PP..........."
  :zemzem => "..BB......................PP..."
  :bekele => ".....PPP......................."
  :tolosa => "......BBB......................"
  :hirut  => "..............PP..........BB..."
  :semhar => "....AAAAAAAAAAAAAAAAAAAA......."
  :gizaw  => "............BB................."
  :tsehay => ".....BBBB......................"
}

table letter(times: Circumstance) -> Str {
  :steady => "."
  :busy   => "B"
  :poor   => "P"
  :away   => "A"
}

test "every year of every household is as its story has it" {
  for household in Household.all {
    years = List.filled_by(31, after => letter(circumstance(household, 1994 + after)))
    expect years.join("") == calendar(household)
  }
}

// The bottom of a can loses 90 microns in a steady year, so it would have lasted until 2023.
test "Hirut's busy years wear out a thin can in two" {
  var ledger = Ledger()
  while ledger.year < 2020 { ledger.pass_year() }
  can = Need { household: :hirut, kind: :can, from: 2020, until: 2024 }
  ledger.make(can, [64, 65, 66, 52, 53, 54, 55, 56, 57, 58, 59, 40, 41, 42, 43])
  while ledger.tenure_of(0).status == :in_use { ledger.pass_year() }
  expect (ledger.year, ledger.squares[64].thickness) == (2022, 190)
  expect ledger.tenure_of(0).status == :worn
}
