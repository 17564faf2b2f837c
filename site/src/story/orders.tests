test "each order is found by its need" {
  for order in all { expect for_need(order.need) == order }
}

// The workshop relies on this to tell what a household wants, and which of its things is back.
test "a household's orders are in order, and only the two sides of a fork overlap" {
  for later, order in all {
    for earlier in all[..later].filter(other => other.need.household == order.need.household) {
      is_fork = earlier.after == :served and order.after == :went_without
      expect if is_fork {
        earlier.need.from == order.need.from
      } else {
        earlier.need.until <= order.need.from
      }
    }
  }
}

test "the first year's nine customers want more than the drum has" {
  first = all.filter(order => order.need.from == 1994)
  expect first.size == 9 and first.sum(order => order.need.kind.size) == 106
}

// The stall is shut in the last year, so there's nobody to take a thing back.
test "whatever is needed until the end is a keepsake" {
  for order in all { expect (order.need.until == 2024) == order.need.is_keepsake }
}
