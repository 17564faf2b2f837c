import random
import ./chalk
import ./drum
import ./households { Household }
import ./kinds { Kind }
import ./square { Year }

// Almaz's years are steady until 2012.
test "in steady use, a thing comes back in the very year that was forecast" (
  kind: Kind,
  seed: u32,
) {
  var rng = random.new(seed), ledger = Ledger()
  ledger.make(
    Need { household: :almaz, kind, from: 1994, until: 2012 },
    rng.sample(drum.all_squares, kind.size),
  )
  expected = for_object(ledger, 0)?.first_hole
  while ledger.tenure_of(0).status == :in_use { ledger.pass_year() }
  expect ledger.tenure_of(0).status == :worn and expected == Int(ledger.year)
}

const first_busy_years: List<(Household, Year)> = [
  (:zemzem, 1996), (:tsehay, 1999), (:tolosa, 2000), (:gizaw, 2006), (:almaz, 2012), (:hirut, 2020),
]

// The thing is needed for as long as can be, and is patched until the busy years are over.
test "a thing that's made or patched in a busy year gets its next hole between the two paces" (
  kind: Kind,
  seed: u32,
) {
  var rng = random.new(seed), ledger = Ledger()
  (household, from) = rng.sample(first_busy_years, 1)[0]
  while ledger.year < from { ledger.pass_year() }
  ledger.make(Need { household, kind, from, until: 2024 }, rng.sample(drum.all_squares, kind.size))
  loop {
    forecast = for_object(ledger, 0) else panic("no forecast")
    soonest = forecast.hole_if_busy else break
    while ledger.holes(0) == 0 and ledger.year < 2024 { ledger.pass_year() }
    if ledger.holes(0) == 0 {
      expect forecast.first_hole > 2024
    } else {
      expect soonest <= ledger.year <= forecast.first_hole
    }

    if ledger.tenure_of(0).status != :worn { break }
    ledger.patch(0, rng.sample(chalk.stock(ledger), ledger.holes(0)))
  }

  expect ledger.year > from
}
