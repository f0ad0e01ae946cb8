import ./offers { Offer }
import ./samples { demands_of, offers_of, two_way }

test "of 65,536 ways to join six nodes, it builds a cheapest tree" {
  var ends: List<(Int, Int, Int)> = [(0, 1, 0)]
  for from in 0..6 {
    for to in 0..from { ends.push((from, to, 0)) }
  }

  // A link costs the square of how far apart its ends are, so the tree is a chain.
  listed = List.filled_by(ends.size, link => {
    Offer { link, step: 1_000, cost: (ends[link].0 - ends[link].1).pow(2), limit: 1 }
  })

  demands = demands_of([(0, 1, 1), (0, 2, 1), (0, 3, 1), (0, 4, 1), (0, 5, 1)])
  (floor, found) = cheapest_order(Market(two_way(6, ends), demands, listed), Fraction(1))
  expect floor == nat(5) and found is some(order) and cost_of(listed, order.steps) == floor
}

test "the offer with the least cost for a unit needn't be in the cheapest purchase" {
  listed = offers_of([(0, 7, 7, 9), (0, 5, 6, 9)])
  market = Market(two_way(2, [(0, 1, 0)]), demands_of([(0, 1, 10)]), listed)
  expect cheapest_order(market, Fraction(1)).1?.steps == [0, 2]
}

test "a cheapest purchase has no free step to spare" {
  listed = offers_of([(0, 1, 0, 9), (0, 10, 5, 9), (1, 1, 0, 1)])
  market = Market(two_way(3, [(0, 1, 1), (1, 2, 1)]), demands_of([(0, 1, 15)]), listed)
  expect cheapest_order(market, Fraction(1)).1?.steps == [4, 1, 0]
}

test "it finds a purchase that 100,000 are cheaper than, and stops at one more" {
  network = two_way(2, [(0, 1, 0)])
  listed = offers_of([(0, 1, 3, 1_000_000)])
  (floor, found) =
    cheapest_order(Market(network, demands_of([(0, 1, 100_000)]), listed), Fraction(1))
  expect floor == nat(300_000) and found?.steps == [100_000]

  beyond = cheapest_order(Market(network, demands_of([(0, 1, 100_001)]), listed), Fraction(1))
  expect beyond.0 == nat(300_001) and beyond.1 is none
}
