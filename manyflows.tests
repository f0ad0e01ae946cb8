import ./src/samples { demands_of, one_way, two_way }
import ./test/networks { all_pairs, row_with_ways_back }
import ./test/shares { brackets }

test "demands that meet on one link each get a third" {
  plan = solve(one_way(3, [(0, 1, 100), (1, 2, 10)]), demands_of([(0, 2, 20), (1, 2, 10)]))
  expect plan.share == Fraction(1, 3) and plan.is_within(0.01)
  expect plan.routes == [
    [Route { nodes: [0, 1, 2], links: [0, 1], amount: Fraction(20, 3) }],
    [Route { nodes: [1, 2], links: [1], amount: Fraction(10, 3) }],
  ]
  expect plan.loads == [Fraction(20, 3), Fraction(10)]
  expect plan.links_by_price()[0] == 1 and plan.cut_off.is_empty()
}

test "the share is above 1 when there's room to spare" {
  expect solve(one_way(2, [(0, 1, 9)]), demands_of([(0, 1, 6)])).share == Fraction(3, 2)
}

test "both directions share a two-way link" {
  expect solve(two_way(2, [(0, 1, 9)]), demands_of([(0, 1, 6), (1, 0, 12)])).share == Fraction(1, 2)
}

// Every cut of this network has room for the whole of the demands that cross it.
test "Okamura and Seymour's network carries only three quarters" {
  network = two_way(5, [(0, 2, 1), (0, 3, 1), (0, 4, 1), (1, 2, 1), (1, 3, 1), (1, 4, 1)])
  demands = demands_of([(0, 1, 1), (2, 3, 1), (3, 4, 1), (4, 2, 1)])
  tolerance: Tolerance = each(100.0, 0.1, 0.001, 0.000001)
  plan = solve(network, demands, Options { tolerance })
  expect brackets(plan, Fraction(3, 4)) and plan.is_within(tolerance)
  expect plan.bound == Fraction(3, 4)
}

test "a demand for nothing has no routes, and one that stays put uses no links" {
  plan = solve(one_way(3, [(0, 1, 5)]), demands_of([(0, 2, 0), (2, 2, 8), (0, 1, 10), (1, 1, 0)]))
  expect plan.routes[0].is_empty() and plan.routes[3].is_empty()
  expect plan.routes[1] == [Route { nodes: [2], links: [], amount: Fraction(4) }]
}

test "a demand that's cut off brings the share and the bound to 0" {
  network = one_way(4, [(0, 1, 5), (1, 2, 0), (1, 3, 0)])
  plan = solve(network, demands_of([(0, 1, 1), (0, 2, 1)]))
  expect plan.share.is_zero() and plan.bound.is_zero() and plan.routes == [[], []]
  expect plan.cut_off == [1] and plan.links_by_price() == [1]
}

test "a network with no links carries nothing" {
  plan = solve(one_way(2, []), demands_of([(0, 1, 1)]))
  expect plan.bound.is_zero() and plan.cut_off == [0]
}

test "a limit on rounds gives a looser answer that's still true" {
  network = one_way(3, [(0, 2, 10), (0, 1, 30), (1, 2, 90)])
  plan = solve(network, demands_of([(0, 2, 80)]), Options { max_rounds: 1 })
  expect plan.rounds == 1 and not plan.is_within(0.01) and brackets(plan, Fraction(1, 2))
}

test "bad input is refused" {
  expect solve(one_way(2, [(0, 2, 1)]), demands_of([(0, 1, 1)])) fails :link_node_unknown(0)
  expect solve(one_way(2, [(0, 1, 1)]), []) fails :nothing_to_carry
}

test "a small link that stands idle isn't priced above the bottleneck" {
  network = one_way(4, [(0, 1, 1_000_000_000), (2, 3, 1), (1, 2, 1), (3, 0, 0)])
  expect solve(network, demands_of([(0, 1, 7)])).links_by_price() == [0]
}

test "links are listed dearest first, with ties in their own order and free links left out" {
  var plan = solve(one_way(2, [(0, 1, 1)]), demands_of([(0, 1, 1)]))
  plan.prices = [(1, 3), (0, 1), (2, 7), (5, 2), (1, 3), (2, 5), (1, 3)].map(
    ((numerator, denominator)) => Fraction(numerator, denominator)
  )
  expect plan.links_by_price() == [3, 5, 0, 4, 6, 2]
}

test "a small link that's a third empty has no price" {
  network = one_way(2, [(0, 1, 400_000), (1, 0, 1_000)])
  demands = [(0, 1, 400_000), (1, 0, 1_000), (0, 1, 100_000), (0, 1, 100_000), (0, 1, 1_000)]
  expect solve(network, demands_of(demands)).links_by_price() == [0]
}

test "a link whose capacity makes no difference has no price" {
  network = one_way(4, [(0, 1, 400), (1, 2, 400), (2, 3, 400), (1, 3, each(1, 1_000))])
  plan = solve(network, demands_of([(0, 3, 40)]))
  expect plan.prices == [Fraction(1, 40), Fraction(0), Fraction(0), Fraction(0)]
  expect plan.bound == Fraction(10)
}

test "a link that isn't built yet is priced only if it would help" {
  network = one_way(4, [(0, 3, 0), (3, 1, 9), (0, 1, 50), (1, 2, 5), (1, 2, 0)])
  expect solve(network, demands_of([(0, 2, 5)])).links_by_price() == [3, 4]
}

test "a link that's in both of two tied cuts comes before those that are in one" {
  network = one_way(3, [(0, 1, 10), (1, 2, 10), (0, 2, 10)])
  plan = solve(network, demands_of([(0, 2, 5)]))
  expect plan.links_by_price()[0] == 2 and plan.prices[2] == Fraction(1, 5)
  expect plan.prices[0].add(plan.prices[1]) == Fraction(1, 5)
}

test "a link that would only help along with another isn't first" {
  network = one_way(3, [(0, 1, 10), (1, 2, 10), (0, 1, 0), (1, 2, 0), (0, 2, 0)])
  expect solve(network, demands_of([(0, 2, 5)])).links_by_price()[0] == 4
}

test "an unbuilt link around a whole row is first, however the traffic is written" {
  network = two_way(4, [(1, 0, 5), (2, 1, 5), (3, 2, 5), (2, 0, 0), (3, 1, 0), (3, 0, 0)])
  wanted: List<List<(Int, Int, Int)>> = [[(0, 3, 10)], [(3, 0, 10)], [(0, 3, 4), (0, 3, 6)]]
  plan = solve(network, demands_of(wanted[each(0..3)]))
  expect plan.bound == Fraction(1, 2)
  expect plan.links_by_price()[0] == 5 and plan.prices[5] == Fraction(1, 10)
}

test "a search that runs out of patience fails, unless it was given its own limit" {
  network = one_way(3, [(0, 2, 10), (0, 1, 30), (1, 2, 90)])
  demands = demands_of([(0, 2, 80)])
  layout = Layout(network, demands)
  expect search_for_plan(
    network,
    demands,
    layout,
    Options { tolerance: 0.000001 },
    3,
  ) fails :tolerance_out_of_reach
  limited = Options { tolerance: 0.000001, max_rounds: 7 }
  expect search_for_plan(network, demands, layout, limited, 3).rounds == 7
  unlimited = Options { max_rounds: Int.max_value() }
  expect search_for_plan(network, demands, layout, unlimited, 3).is_within(0.01)
}

test "in an outage, an unbuilt link that a built path gets around has no price" {
  network = one_way(6, [(0, 1, 0), (1, 2, 9), (0, 3, 9), (3, 4, 9), (4, 2, 9), (2, 5, 0)])
  network_reversed = Network { ..network, links: network.links.reversed() }
  expect solve(network, demands_of([(0, 5, 1)])).links_by_price() == [5]
  expect solve(network_reversed, demands_of([(0, 5, 1)])).links_by_price() == [0]
}

test "in an outage, a link that would end it comes before one that would only help with another" {
  network = one_way(3, [(0, 1, 0), (1, 2, 0), (0, 2, 0)])
  expect solve(network, demands_of([(0, 2, 5)])).links_by_price() == [2, 0]
}

test "in an outage, a link that would serve both demands comes before those that would serve one" {
  var network = one_way(2, [(0, 1, 0), (1, 0, 0), (0, 1, 0)])
  network.links[2].is_two_way = true
  expect solve(network, demands_of([(0, 1, 1), (1, 0, 2)])).links_by_price() == [2, 0, 1]
}

test "in a row's outage, the way back from its far end is first, at twice the others' price" {
  plan = solve(row_with_ways_back(4), all_pairs(4))
  expect plan.share.is_zero() and plan.bound.is_zero() and plan.has_exact_prices
  expect plan.cut_off == [3, 6, 7, 9, 10, 11] and plan.links_by_price() == [5, 3, 4]
  expect plan.prices == [0, 0, 0, 1, 1, 2].map(ninths => Fraction(ninths, 9))
}

test "with two demands, a link that's in every tied bottleneck comes first" {
  var network = one_way(5, [(2, 1, 2), (1, 0, 2), (0, 3, 2), (3, 2, 2), (2, 4, 2), (3, 4, 2)])
  network.links[0].is_two_way = true
  network.links[5].is_two_way = true

  // Links 0, 1 and 2 are in a row, so enlarging just one of them gains nothing.
  expect solve(network, demands_of([(2, 3, 2), (3, 4, 2)])).links_by_price()[0] is 4 | 5
}
