// Everything that the households may ask for. Each one's story is in a file of its own.
import ../rules/households { Need }
import ./almaz
import ./bekele
import ./dawit
import ./gizaw
import ./hirut
import ./semhar
import ./tolosa
import ./tsehay
import ./zemzem

// A need was `served` if the household still had the thing when the need ended.
pub type Outcome = served | went_without

// An order with an `after` is only placed if the household's previous one ended that way.
// `if_without` is the market's gossip, and the other three texts are the customer's own words.
pub data Order {
  need: Need,
  after: Outcome? = none,
  title: Text,
  request: Text,
  if_worn: Text,
  if_served: Text,
  if_without: Text,
}

pub const all: List<Order> = [
  almaz.story,
  dawit.story,
  zemzem.story,
  bekele.story,
  tolosa.story,
  hirut.story,
  semhar.story,
  gizaw.story,
  tsehay.story,
].flatten()

pub fn for_need(need: Need) -> read Order {
  all.first_where(order => order.need == need) else panic("every need comes from an order")
}
