import ./samples { offers_of }

test "there's a horizon once there are more than 100,000 purchases" {
  expect horizon([]) is none
  expect horizon(offers_of([(0, 1, 1, 99), (0, 1, 1, 0), (0, 1, 1, 999)])) is none
  expect horizon(offers_of([(0, 1, 1, 100_000)])) == 100_001
  largest = Int.max_value()
  expect horizon(offers_of([(0, 1, largest, largest)])) == i128(largest) * 100_000 + 1
}

test "free steps don't bring the horizon nearer" {
  expect horizon(offers_of([(0, 1, 0, 1_000_000), (0, 1, 2, 100_000)])) == 200_001
}

type Small = Int where 0 <= it <= 4

test "the count agrees with a list of every purchase" (drawn: [(Small, Small); 4], cost: u8) {
  listed = drawn.map(((price, limit)) => Offer { link: 0, step: 1, cost: price + 2, limit })
  var costs: List<Int> = [0]
  for offer in listed {
    costs =
      costs.flat_map(sum => List.filled_by(offer.limit + 1, steps => sum + steps * offer.cost))
  }

  expect count_below(listed, listed.size, i128(cost) + 1, 2, many)
    == costs.count(sum => sum <= cost)
}
