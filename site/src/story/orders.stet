// Everything that the households may ask for. Each one's story is in a file of its own.
import ../rules/households { Need }
import ./almaz
import ./bekele
import ./dawit
import ./gizaw
import ./hirut
import ./semhar
import ./tolosa
import ./tsehay
import ./zemzem

// Whether a household still had the thing when its need ended. It's all that a story's fork goes
// by, so one that `had_it` may have been seen through, or only have got by.
pub type Possession = had_it | went_without

// An order with an `after` is only placed if the household's previous one ended that way.
// `if_without` is the market's gossip, and the other four texts are the customer's own words.
// `if_got_by` has to be true whether the thing came late or kept failing.
pub data Order {
  need: Need,
  after: Possession? = none,
  title: Text,
  request: Text,
  if_worn: Text,
  if_seen_through: Text,
  if_got_by: Text,
  if_without: Text,
}

pub const all: List<Order> = [
  almaz.story,
  dawit.story,
  zemzem.story,
  bekele.story,
  tolosa.story,
  hirut.story,
  semhar.story,
  gizaw.story,
  tsehay.story,
].flatten()

pub fn comes_before(first: Need, second: Need) -> Bool {
  first.household == second.household and first.from < second.from
}

// Whether the order at `earlier` is the last that its household can place before the one at `at`.
pub spec fn is_previous(list: [Order], earlier: Int, at: Int) -> Bool {
  0 <= earlier < at < list.size
    and comes_before(list[earlier].need, list[at].need)
    and every between in earlier + 1..at { not comes_before(list[between].need, list[at].need) }
}

// Each fork depends on an order that's placed in every game.
pub spec fn has_firm_forks(list: [Order]) -> Bool {
  every at, order in list {
    order.after is none or any earlier in 0..at {
      is_previous(list, earlier, at) and list[earlier].after is none
    }
  }
}

fn check_forks(list: [Order]) -> Bool {
  claim if result { has_firm_forks(list) }

  for at, order in list {
    if order.after is none { continue }
    earlier =
      list[..at].find_last_where(other => comes_before(other.need, order.need)) else return false
    if list[earlier].after is not none { return false }
  }

  true
}

const are_forks_firm: Bool = check_forks(all)

pub proof fn forks_are_firm() {
  claim has_firm_forks(all)

  prove are_forks_firm
}

pub fn for_need(need: Need) -> read Order {
  all.first_where(order => order.need == need) else panic("every need comes from an order")
}
