import ../rules/households { Household }

test "each order is found by its need" {
  for order in all { expect for_need(order.need) == order }
}

// The workshop relies on this to tell what a household wants, and which of its things is back.
test "a household's orders are in order, and only the two sides of a fork overlap" {
  for later, order in all {
    for earlier in all[..later].filter(other => other.need.household == order.need.household) {
      is_fork = earlier.after == :had_it and order.after == :went_without
      expect if is_fork {
        earlier.need.from == order.need.from
      } else {
        earlier.need.until <= order.need.from
      }
    }
  }
}

test "the first year's nine customers want more than the drum has" {
  first = all.filter(order => order.need.from == 1994)
  expect first.size == 9 and first.sum(order => order.need.kind.size) == 106
}

// The stall is shut in the last year, so there's nobody to take a thing back.
test "whatever is needed until the end is a keepsake" {
  for order in all { expect (order.need.until == 2024) == order.need.is_keepsake }
}

fn asked_by(household: Household) -> List<Text> {
  all.filter(order => order.need.household == household).map(order => {
    fork = if order.after is some(side) { " if {side.name}" } else { "" }
    "{order.need.kind.name} {order.need.from}-{order.need.until}{fork}"
  })
}

// A saved game names its orders by these, so a change to one cuts short every game that filled it.
test "the orders are those that saved games were played with" {
  expect asked_by(:almaz) == [
    "tray 1994-2000",
    "pan 2000-2006 if had_it",
    "lamp 2000-2003 if went_without",
    "stove 2009-2015",
    "tray 2021-2024",
  ]
  expect asked_by(:dawit) == [
    "plane 1994-1997",
    "lamp 2003-2006 if had_it",
    "sign 2003-2006 if went_without",
    "trunk 2009-2015",
    "plane 2021-2024",
  ]
  expect asked_by(:zemzem) == [
    "stove 1994-2000",
    "tray 2000-2006 if had_it",
    "pan 2000-2003 if went_without",
    "hinges 2006-2012",
    "stove 2018-2022",
  ]
  expect asked_by(:bekele) == [
    "hinges 1994-2003",
    "sign 2003-2009 if had_it",
    "trunk 2003-2009 if went_without",
    "lorry 2012-2015",
    "hinges 2018-2024",
  ]
  expect asked_by(:tolosa) == [
    "can 1994-2003",
    "hinges 2003-2009 if had_it",
    "lamp 2003-2009 if went_without",
    "lorry 2009-2012",
    "can 2015-2024",
  ]
  expect asked_by(:hirut) == [
    "lamp 1994-1997",
    "trunk 1997-2000 if had_it",
    "tray 1997-2000 if went_without",
    "stove 2006-2012",
    "can 2020-2022",
  ]
  expect asked_by(:semhar) == [
    "trunk 1994-1999",
    "hinges 2018-2021 if had_it",
    "tray 2018-2021 if went_without",
    "pan 2021-2024",
  ]
  expect asked_by(:gizaw) == [
    "sign 1994-1997",
    "lamp 1997-2003 if had_it",
    "lorry 1997-2000 if went_without",
    "stove 2006-2009",
    "pan 2012-2015",
  ]
  expect asked_by(:tsehay) == [
    "stove 1994-2003",
    "tray 2003-2009 if had_it",
    "hinges 2003-2009 if went_without",
    "plane 2015-2018",
    "lamp 2021-2024",
  ]
}

test "every order has words of its own for each ending" {
  endings = all.flat_map(order => [order.if_seen_through, order.if_got_by, order.if_without])
  expect Set.of(endings).size == 3 * all.size and endings.all(words => not words.is_blank())
}
