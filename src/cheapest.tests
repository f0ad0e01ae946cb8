import ./offers { Offer }
import ./samples { demands_of, offers_of, two_way }

test "of 65,536 ways to join six nodes, it builds a cheapest tree" {
  var ends: List<(Int, Int, Int)> = [(0, 1, 0)]
  for from in 0..6 {
    for to in 0..from { ends.push((from, to, 0)) }
  }

  // A link costs the square of how far apart its ends are, so the tree is a chain.
  listed = List.filled_by(ends.size, link => {
    Offer { link, step: 1_000, cost: (ends[link].0 - ends[link].1).pow(2), limit: 1 }
  })

  demands = demands_of([(0, 1, 1), (0, 2, 1), (0, 3, 1), (0, 4, 1), (0, 5, 1)])
  order = cheapest_order(Market(two_way(6, ends), demands, listed), Fraction(1))
  expect cost_of(listed, order.steps).to_u64() == 5
}

test "the offer with the least cost for a unit needn't be in the cheapest purchase" {
  listed = offers_of([(0, 7, 7, 9), (0, 5, 6, 9)])
  market = Market(two_way(2, [(0, 1, 0)]), demands_of([(0, 1, 10)]), listed)
  expect cheapest_order(market, Fraction(1)).steps == [0, 2]
}
