// Shares that are rounded down by `share_places`.

import manyflows { Demand, Fraction, Options, Plan, SharePlaces, solve }
import ../src/samples {
  SmallDemand, SmallLink, demands_of, drawn_demands, drawn_network, one_way, six_cities, with_ring,
}
import ../test/networks { into_hub, ring }
import ./checks { audit_prices, audit_routes, cut_to, expect_scaled }

const largest = Int.max_value()
const three_places = Options { share_places: 3 }

fn amounts(plan: Plan) -> List<List<Fraction>> {
  plan.routes.map(routes => routes.map(route => route.amount))
}

fn one_link(capacity: Int, amount: Int, options: Options) -> Plan {
  solve(one_way(2, [(0, 1, capacity)]), demands_of([(0, 1, amount)]), options)
}

test "the routes and the loads match the rounded share exactly" {
  demands = demands_of([(0, 2, 20), (1, 2, 10), (1, 1, 5), (0, 1, 0)])
  plan = solve(one_way(3, [(0, 1, 100), (1, 2, 10)]), demands, three_places)
  expect plan.share == Fraction(333, 1_000) and plan.bound == Fraction(1, 3)
  expect amounts(plan) == [[Fraction(333, 50)], [Fraction(333, 100)], [Fraction(333, 200)], []]
  expect plan.loads == [Fraction(333, 50), Fraction(999, 100)]
  expect plan.prices == [Fraction(0), Fraction(1, 30)]
}

test "six cities get 66.5% by the same paths" {
  (network, demands) = six_cities()
  plain = solve(network, demands)
  expect plain.share == Fraction(5_000_000_000_000_000, 7_510_713_239_984_623)

  plan = solve(network, demands, three_places)
  expect_scaled(plan, plain, Fraction(133, 200))
  var total = Fraction(0)
  for route in plan.routes[0] { total = total.add(route.amount) }
  expect total == Fraction(665, 4) and plan.bound == Fraction(2, 3)

  finer = solve(network, demands, Options { share_places: 6 })
  expect_scaled(finer, plain, Fraction(133_143, 200_000))
}

test "a ring with unbuilt links has the same exact prices when its share is rounded" {
  (network, demands) = (ring(20, 32), into_hub(20))
  plan = solve(network, demands, Options { exact_prices: true, share_places: 3 })
  expect plan.share == Fraction(263, 250) and plan.bound == Fraction(20, 19)
  expect plan.prices == solve(network, demands, Options { exact_prices: true }).prices
  expect plan.loads[20..].all(load => load.is_zero())
}

test "a share that needs no more places stays as it is" {
  plan = one_link(29, 100, Options { share_places: each(2, 6) })
  expect plan.share == Fraction(29, 100) and plan == one_link(29, 100, Options {})
}

test "with no places, the share is a whole number" {
  plan = one_link(2_000, 3, Options { share_places: 0 })
  expect plan.share == Fraction(666) and plan.bound == Fraction(2_000, 3)
  expect amounts(plan) == [[Fraction(1_998)]] and plan.loads == [Fraction(1_998)]
}

test "shares that no float can hold are rounded exactly" {
  (huge, six_places) = (10.pow(18), Options { share_places: 6 })
  expect one_link(huge - 1, huge, six_places).share == Fraction(999_999, 1_000_000)
  expect one_link(largest, 2, six_places).share == Fraction(largest, 2)
  expect one_link(largest, 2, Options { share_places: 0 }).share == Fraction((1 << 62) - 1)
}

test "an outage's share is still 0" {
  plan = one_link(0, 500, three_places)
  expect plan.share.is_zero() and plan.bound.is_zero() and plan.cut_off == [0]
}

test "only 0 to 6 places can be given" {
  expect SharePlaces.of(-1) is none and SharePlaces.of(7) is none
  expect SharePlaces.of(0) == 0 and SharePlaces.of(6) == 6
}

test "a share isn't rounded out of the tolerance" {
  expect one_link(1, 3, Options { share_places: each(0, 1, 2) }) == one_link(1, 3, Options {})
  expect one_link(1, 3, Options { share_places: 1, tolerance: 0.2 }).share == Fraction(3, 10)
  expect one_link(1, largest, Options { share_places: 6 }).share == Fraction(1, largest)
}

test "a share may be rounded to the very edge of the tolerance" {
  expect one_link(101, 100, Options { share_places: 0 }).share == Fraction(1)
  expect one_link(101, 100, Options { share_places: 0, tolerance: 0.009999 }).share
    == Fraction(101, 100)
}

test "a plan that ran all of its rounds is always rounded, and one that finished sooner isn't" {
  expect one_link(1, 3, Options { share_places: 1, max_rounds: 1 }).share == Fraction(3, 10)
  expect one_link(1, 3, Options { share_places: 1, max_rounds: 1_000 }).share == Fraction(1, 3)

  plan = one_link(1, 3, Options { share_places: 0, max_rounds: 1 })
  expect plan.share.is_zero() and amounts(plan) == [[Fraction(0)]] and plan.cut_off.is_empty()
}

test "any plan is the plain one rounded down, unless that's outside the tolerance" (
  links: List<SmallLink>,
  wanted: List<SmallDemand>,
  ring_capacity: u16,
  places: SharePlaces,
  is_cut_short: Bool,
) {
  (network, demands) = (with_ring(drawn_network(links), ring_capacity), drawn_demands(wanted))
  options = Options { tolerance: 0.05, max_rounds: if is_cut_short { 2 } else { none } }
  plain = solve(network, demands, options)
  plan = solve(network, demands, Options { ..options, share_places: places })

  share = cut_to(plain.share, places)
  is_near = plain.bound.compare(share.mul(Fraction(105, 100))) <= 0
  expect_scaled(plan, plain, if is_near or is_cut_short { share } else { plain.share })
  audit_prices(network, demands, plan)
  if not plan.share.is_zero() { audit_routes(network, demands, plan) }
}
