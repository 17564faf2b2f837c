import ../rules/ledger { Event }

fn luck(household: Household, events: [Event], now: Int) -> List<Text> {
  need = Need { household, kind: :lamp, from: 1994, until: 2024 }
  changes_of_fortune(Tenure { object: 0, need, status: :in_use, events: events.list() }, now)
    .map(item => "{item.year} {item.headline}")
}

test "each turn of luck is announced as what it is" {
  made = Event { year: 1994, what: :made }
  expect Household.all.flat_map(household => luck(household, [made], 2024)) == [
    "2012 Almaz: busy times, double wear",
    "2012 Dawit: hard times, no repairs",
    "1996 Zemzem: busy times, double wear",
    "2020 Zemzem: hard times, no repairs",
    "1999 Bekele: hard times, no repairs",
    "2000 Tolosa: busy times, double wear",
    "2008 Hirut: hard times, no repairs",
    "2020 Hirut: busy times, double wear",
    "1998 Semhar: out of the country",
    "2006 Gizaw: busy times, double wear",
    "1999 Tsehay: busy times, double wear",
  ]
}

test "a turn of luck is only news once it has come, and while the household has the metal" {
  made = Event { year: 2008, what: :made }
  hard_times: List<Text> = ["2008 Hirut: hard times, no repairs"]
  expect luck(:hirut, [made], 2008) == hard_times and luck(:hirut, [made], 2019) == hard_times
  ended = Event { year: 2020, what: each(:finished, :kept, :taken_apart) }
  expect luck(:hirut, [made, ended], 2024) == hard_times
  expect luck(:hirut, [Event { year: 2009, what: :made }], 2019).is_empty()
}
