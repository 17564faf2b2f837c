// The words for objects, squares and thicknesses.
import ../rules/biography { Holding }
import ../rules/drum { SquareId }
import ../rules/households { Circumstance, Need }
import ../rules/kinds { Kind }
import ../rules/ledger { Event, Happening, Ledger, Tenure }
import ../rules/lost_years { Ending }
import ../rules/wear
import ./orders
import ./people

// It rounds up, so that only a square that has worn through is ever shown as 0.30.
pub fn millimetres(microns: Int) -> Text {
  hundredths = microns.ceil_div(10)
  "{hundredths / 100}.{(hundredths % 100).zero_pad(2)}"
}

expect [millimetres(1200), millimetres(301), millimetres(50)] == ["1.20", "0.31", "0.05"]

pub fn object_name(need: Need) -> Text {
  "{people.of(need.household).name}’s {orders.for_need(need).title}"
}

// One thing, under the name that it had with each of these owners.
pub fn object_names(owners: [Need]) -> Text { owners.map(object_name).join(", then ") }

pub fn years_held(holding: Holding) -> Text {
  if holding.until is some(until) { "{holding.from} to {until}" } else { "since {holding.from}" }
}

pub fn last_words(need: Need, ending: Ending) -> Text {
  order = orders.for_need(need)
  match ending {
    :seen_through => "“{order.if_seen_through}”"
    :got_by => "“{order.if_got_by}”"
    :went_without => order.if_without
  }
}

pub fn years_lost(ledger: Ledger, need: Need) -> Text {
  count = "{lost_years.so_far(ledger, need).size} of {need.until - need.from} years lost"
  if ledger.year < need.until { "{count} so far" } else { count }
}

// The year tells a remade object from the one that it replaced.
pub fn dated_name(tenure: Tenure) -> Text { "{object_name(tenure.need)}, {tenure.start_year()}" }

pub fn provenance(tenure: Tenure) -> Text? {
  giver = people.of(try tenure.handover?.from.household).name
  "It came second-hand from {giver} in {tenure.start_year()}."
}

pub fn whereabouts(ledger: Ledger, id: SquareId) -> Text {
  match ledger.squares[id].place {
    :stock => "in stock"
    :inside(object, _) => "in {object_name(ledger.tenure_of(object).need)}"
    :waste => "waste"
  }
}

pub fn describe_square(ledger: Ledger, id: SquareId) -> Text {
  "{drum.name_of(id)}, {millimetres(ledger.squares[id].thickness)} mm, {whereabouts(ledger, id)}"
}

pub fn squares(count: Int) -> Text { count.with_noun("square", "squares") }

pub fn seams(count: Size) -> Text {
  if count == 0 { return "One piece, with no seams." }
  "{count.with_noun("seam", "seams")}, for {count * wear.percent_per_seam}% more wear."
}

pub table hard_part(kind: Kind) -> Str {
  :stove        => "firebox"
  :trunk        => "floor"
  :can          => "bottom"
  :tray or :pan => "middle"
  :sign         => "weather edge"
  :lorry        => "undercarriage"
  :hinges       => "pin"
  :lamp         => "neck"
  :plane        => "nose"
}

pub table times(circumstance: Circumstance) -> Str {
  :steady => "steady times"
  :busy   => "busy times, double wear"
  :poor   => "hard times, no repairs"
  :away   => "out of the country"
}

table verb(what: Happening) -> Str {
  :made         => "Made"
  :made_do      => "used with a hole"
  :wore_through => "back with a hole"
  :patched      => "patched"
  :finished     => "given back"
  :kept         => "kept for good"
  :taken_apart  => "taken apart"
  :handed_on    => "handed on"
  :received     => "Second-hand"
}

pub fn events(history: [Event]) -> Text {
  history.map(event => "{verb(event.what)} {event.year}").join(" · ")
}

pub fn lives(count: Int) -> Text { count.with_noun("life", "lives") }
