// What the market says about households that aren't at the stall to say it themselves.
import ../rules/households { Household, Need, circumstance }
import ../rules/ledger { Ledger, Tenure }
import ../rules/lost_years
import ../rules/order_book
import ../rules/workshop
import ./orders
import ./people
import ./words

pub data Item { year: Int, household: Household, headline: Text, text: Text }

// The latest comes first.
pub fn so_far(ledger: Ledger) -> List<Item> {
  endings = workshop.placed_orders(ledger).filter_map(need => ending(ledger, need))
  changes = ledger.tenures.flat_map(tenure => changes_of_fortune(tenure, ledger.year))
  (endings + changes + ledger.tenures.filter_map(making_do)).sorted_by(item => -item.year)
}

fn ending(ledger: Ledger, need: Need) -> Item? {
  ended = try workshop.end_of_need(ledger, need)
  name = people.of(need.household).name
  headline = match ended.possession {
    :went_without => "{name} went without"
    :had_it if need.is_keepsake => "A letter from {name}"
    :had_it => return none
  }

  text = words.last_words(need, try lost_years.ending(ledger, need)) + broken_promise(ledger, need)
  Item { year: ended.year, household: need.household, headline, text }
}

fn broken_promise(ledger: Ledger, need: Need) -> Text {
  promise = order_book.find(ledger, need, :broken) else return ""
  " You promised the {orders.for_need(need).title} in {promise.year}, and the market hasn’t forgotten."
}

fn making_do(tenure: Tenure) -> Item? {
  event = try tenure.events.first_where(event => event.what == :made_do)
  Item {
    year: event.year,
    household: tenure.need.household,
    headline: "{people.of(tenure.need.household).name} is making do",
    text: "There’s a hole in {words.object_name(tenure.need)}, and no money to mend it.",
  }
}

// A turn in a household's luck is only news if it's using some of the drum's metal at the time.
fn changes_of_fortune(tenure: Tenure, now: Int) -> List<Item> {
  household = tenure.need.household
  end = tenure.year_use_ended()
  var items = List<Item>()
  for year in Int(tenure.start_year())..=now {
    if end is some(ended) and year >= ended { break }
    text = turn_of_luck(household, year) else continue
    headline = "{people.of(household).name}: {words.times(circumstance(household, year))}"
    items.push(Item { year, household, headline, text })
  }

  items
}

table turn_of_luck(household: Household, year: Int) -> Str? {
  :almaz  | 2012 => "The railway crews have reached Kirkos, and they work in three shifts."
  :dawit  | 2012 => "The garage by the airport hasn’t paid anyone since the rains."
  :zemzem | 1996 => "The queue for Zemzem’s sambusas goes right round the mosque."
  :zemzem | 2020 => "The market is half shut, and nobody is buying food in the street."
  :bekele | 1999 => "Bales of secondhand suits have come. Nobody is having one made."
  :tolosa | 2000 => "The rains have failed. Tolosa is watering by moonlight."
  :hirut  | 2008 => "Prices have doubled, and the health post’s budget hasn’t."
  :hirut  | 2020 => "All of Kolfe is washing its hands at Hirut’s gate."
  :semhar | 1998 => "There’s war with Eritrea. Semhar has been deported, and the trunk with her."
  :gizaw  | 2006 => "The Millennium is coming, and Gizaw’s dye never goes off the boil."
  :tsehay | 1999 => "There’s a funeral tent up in Lideta every week. Nobody says why."
  _       | _    => none
}

test "every spell that isn't steady has news of its start" {
  for household in Household.all {
    for year in 1994..=2024 {
      now = circumstance(household, year)
      begins = now != :steady and now != circumstance(household, year - 1)
      expect (turn_of_luck(household, year) is not none) == begins
    }
  }
}
