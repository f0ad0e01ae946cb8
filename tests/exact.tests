// Networks of more than 32 links whose best share is known, and nearly ties with other cuts.

import manyflows { Demand, Fraction, Link, Network, Options, Plan, solve }
import ../src/samples { fabric }
import ../test/shares { brackets }

const across: List<Demand> = [Demand { from: 0, to: 3, amount: 16_000 }]

// It goes around the last two of three equal hops, so only the first hop holds the share back.
// A fabric's first link is the same.
const bypass = Link { from: 1, to: 3, capacity: 1 }

// Each hop is 30 parallel links.
fn bundles() -> Network {
  hops = List.filled_by(90, at => Link { from: at / 30, to: at / 30 + 1, capacity: 400 })
  Network { node_count: 4, links: [bypass] + hops }
}

// The links that are listed are just these, in order, and they all have this price.
fn expect_prices(plan: Plan, links: List<Size>, price: Fraction) {
  expect plan.links_by_price() == links
  for link in links { expect plan.prices[link] == price }
}

test "of sites joined by bundles, only the bundle that holds the share back has prices" {
  plan = solve(bundles(), across)
  expect_prices(plan, List<Size>.filled_by(30, at => at + 1), Fraction(1, 16_000))
  expect plan.bound == Fraction(3, 4) and plan.has_exact_prices
}

test "two-way links are parallel whichever end is written first" {
  var network = bundles()
  for at, edit link in network.links {
    link.is_two_way = true
    if at % 2 == 0 { (link.from, link.to) = (link.to, link.from) }
  }

  plan = solve(network, across)
  expect_prices(plan, List<Size>.filled_by(30, at => at + 1), Fraction(1, 16_000))
  expect plan.bound == Fraction(3, 4) and plan.has_exact_prices
}

test "links that run the other way, or both ways, aren't parallel to one-way links" {
  links = List.filled(40, Link { from: 0, to: 1, capacity: 10 })
    + List.filled(40, Link { from: 1, to: 0, capacity: 10 })
    + [Link { from: 0, to: 1, capacity: 100, is_two_way: true }]
  demands = [Demand { from: 0, to: 1, amount: 800 }, Demand { from: 1, to: 0, amount: 100 }]
  plan = solve(Network { node_count: 2, links }, demands)
  expect_prices(plan, List<Size>.filled_by(40, at => at) + [80], Fraction(1, 800))
  expect plan.bound == Fraction(5, 8) and plan.has_exact_prices
}

fn expect_first_hop_of_fabric(plan: Plan) {
  expect plan.bound == Fraction(1, 2) and plan.has_exact_prices
  expect plan.links_by_price().all(link => 1 <= link <= 40)
}

test "with exact prices, only a fabric's first hop has any" {
  expect_first_hop_of_fabric(solve(fabric(20), across, Options { exact_prices: true }))
}

test "a limit on rounds doesn't limit the work on exact prices" {
  plan = solve(fabric(20), across, Options { exact_prices: true, max_rounds: 1 })
  expect_first_hop_of_fabric(plan)
  expect plan.rounds == 1
}

test "a fabric's plan doesn't call rough prices exact" {
  plan = solve(fabric(20), across)
  expect plan.is_within(0.01)
  expect plan.bound == Fraction(1, 2) or not plan.has_exact_prices
}

test "an outage's prices are exact, however large the network" {
  plan = solve(fabric(20), across + [Demand { from: 3, to: 0, amount: 1 }])
  expect plan.cut_off == [1] and plan.share.is_zero() and plan.bound.is_zero()
  expect plan.has_exact_prices
}

test "32 links get exact prices, and a link that's parallel to one of them doesn't count" {
  // The fabric has 31 links. Its best share is 1/8, and these don't change that.
  var network = fabric(5)
  network.links.extend([Link { from: 3, to: 0, capacity: 9 }, bypass])
  plan = solve(network, across)
  expect plan.bound == Fraction(1, 8) and plan.has_exact_prices
}

test "a search that needs tens of thousands of rounds isn't given up" {
  set_time_limit(120s)
  plan = solve(fabric(12), across, Options { tolerance: 0.0001 })
  expect plan.is_within(0.0001)
  expect brackets(plan, Fraction(3, 10))
}

test "exact prices find the one narrow link among 20,000" {
  var links = List.filled_by(20_000, from => Link { from, to: from + 1, capacity: 401 })
  links[12_345].capacity = 400
  network = Network { node_count: links.size + 1, links }
  demands = [Demand { from: 0, to: links.size, amount: 800 }]
  plan = solve(network, demands, Options { exact_prices: true, max_rounds: 1 })
  expect_prices(plan, [12_345], Fraction(1, 800))
  expect plan.bound == Fraction(1, 2) and plan.has_exact_prices
}
