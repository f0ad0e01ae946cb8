// Unbuilt links on rings whose exact prices and cheapest orders are known. Those should come at
// once, whichever links are listed that might be built.

import manyflows { Demand, Fraction, Network, Offer, Options, Plan, buy, solve }
import ./networks { Traffic, into_hub, offers_on, ring, spans }
import ./timing { Report, timed }

const limit = 5s
const exact = Options { exact_prices: true }

fn uneven(traffic: Traffic, node_count: Size) -> List<Demand> {
  traffic.demands(node_count, 0, (from, to) => 1 + (from + to) % 3)
}

fn is_exactly(plan: Plan, bound: Fraction) -> Bool { plan.has_exact_prices and plan.bound == bound }

// Of the first `built_count` links, just these have a price.
fn has_prices_on(plan: Plan, built_count: Size, links: List<Size>) -> Bool {
  plan.links_by_price().filter(link => link < built_count).sorted() == links
}

fn check_plans(edit report: Report) {
  for counts in [[32].list(), List<Int>.filled_by(41, count => count)] {
    (plans, time) = timed(() => counts.map(count => solve(ring(20, count), into_hub(20), exact)))
    is_right = plans.all(plan => {
      is_exactly(plan, Fraction(20, 19))
        and has_prices_on(plan, 20, [0, 19])
        and [0, 19].all(link => plan.prices[link] == Fraction(1, 190))
    })

    report.check(
      "a ring of 20, with {counts.size.with_noun("list", "lists")}",
      is_right,
      time,
      limit,
    )
  }

  outward = uneven(:out_of_hub, 30)
  (double, double_time) = timed(() => solve(ring(30, 30, [1, 2]), outward, exact))
  is_double_right =
    is_exactly(double, Fraction(400, 59)) and has_prices_on(double, 60, [0, 29, 30, 58])
  report.check("out of a hub", is_double_right, double_time, limit)

  (mesh, mesh_time) = timed(() => solve(ring(16, 30), uneven(:between_all, 16), exact))
  report.check("between all nodes", is_exactly(mesh, Fraction(20, 13)), mesh_time, limit)

  (long, long_time) = timed(() => solve(ring(60, 25), into_hub(60), exact))
  is_long_right = is_exactly(long, Fraction(20, 59)) and has_prices_on(long, 60, [0, 59])
  report.check("a ring of 60", is_long_right, long_time, limit)
}

// It has 32 links, so it gets exact prices without asking.
fn check_small(edit report: Report) {
  network = Network { node_count: 9, links: spans(9, [1], 100) + spans(9, [2, 3, 4], 0)[..23] }
  (plan, time) = timed(() => solve(network, uneven(:between_all, 9)))
  best = solve(ring(9, 0), uneven(:between_all, 9)).bound
  report.check("a small network", is_exactly(plan, best), time, limit)
}

// One step on each link that isn't built.
fn new_links(network: Network) -> List<Offer> {
  offers_on(network, link => link.capacity == 0, shift: network.node_count)
}

fn check_purchase(edit report: Report, name: Str, offers: [Offer], target: Fraction, cost: u64) {
  (outcome, time) = timed(() => buy(ring(20, 32), into_hub(20), offers, target, exact))
  is_right = outcome is :reached(purchase)
    and purchase.cost.to_u64() == cost
    and purchase.floor == purchase.cost
  report.check(name, is_right, time, limit)
}

// Hundreds of rivals have to be ruled out, and each leaves most of the links unbuilt.
fn check_rivals(edit report: Report) {
  (network, demands) = (ring(40, 40), uneven(:between_all, 40))
  (outcome, time) = timed(() => buy(network, demands, new_links(network), Fraction(17, 62), exact))
  report.check("many rivals", outcome is :reached(_), time, limit * 4)
}

fn main() -> u8 {
  var report = Report()
  check_plans(edit report)
  check_small(edit report)
  check_purchase(edit report, "offers on unbuilt links", new_links(ring(20, 32)), Fraction(2), 37)
  upgrades = List.filled_by(20, link => Offer { link, step: 100, cost: 10, limit: 5 })
  check_purchase(edit report, "offers on built links", upgrades, Fraction(3, 2), 60)
  check_rivals(edit report)
  report.exit_code()
}
