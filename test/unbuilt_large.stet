// Unbuilt links by the thousand, between every two nodes of a large backbone. They carry nothing,
// so they should add little to the time.

import manyflows { Demand, Fraction, Network, Offer, Options, Outcome, Plan, buy, solve }
import random
import ./networks { draw_backbone, draw_usual_capacity, missing_links, spans }
import ./shares { brackets }
import ./timing { Report, about, timed }

fn with_all_unbuilt(built: Network) -> Network {
  Network { node_count: built.node_count, links: built.links + missing_links(built) }
}

fn backbone() -> Network {
  Network { node_count: 100, links: spans(100, [1, 7, 23], 400) }
}

fn traffic(factor: Int) -> List<Demand> {
  List.filled_by(20, from => Demand {
    from,
    to: (37 * from + 50) % 100,
    amount: factor * (10 + from),
  })
}

fn is_close_to(plan: Plan, best: Fraction) -> Bool { brackets(plan, best) and plan.is_within(0.01) }

fn check_backbone(edit report: Report) {
  network = with_all_unbuilt(backbone())
  (_, twin_time) = timed(() => solve(backbone(), traffic(1)))
  (plan, time) = timed(() => solve(network, traffic(1)))
  is_on_built = plan.routes.all(routes => routes.all(route => route.links.all(link => link < 300)))
  report.check(
    "a plan",
    is_close_to(plan, Fraction(400, 9)) and is_on_built,
    time,
    about(twin_time),
  )

  offers = List.filled_by(10, at => {
    Offer { link: 300 + 500 * at, step: 400, cost: 10 + 37 * 500 * at % 91, limit: 1 }
  })

  // The twin only lists the unbuilt links that are on offer.
  listed = Network {
    ..network,
    links: backbone().links + offers.map(offer => network.links[offer.link]),
  }

  twin_offers = List.filled_by(10, at => Offer { ..offers[at], link: 300 + at })
  (_, twin_buy_time) = timed(() => buy(listed, traffic(50), twin_offers))
  (outcome, buy_time) = timed(() => buy(network, traffic(50), offers))
  is_right = outcome is :out_of_reach(utmost) and is_close_to(utmost, Fraction(8, 9))
  report.check("a target that's out of reach", is_right, buy_time, about(twin_buy_time))
}

fn cost_of(outcome: Outcome) -> u64? {
  if outcome is :reached(purchase) { purchase.cost.to_u64() } else { none }
}

fn check_drawn(edit report: Report, seed: u64, demand_count: Size) {
  var rng = random.new(seed)
  built = draw_backbone(edit rng, 50, draw_usual_capacity, has_one_way: true)
  network = with_all_unbuilt(built)
  demands = List.filled_by(demand_count, _ => {
    from = rng.below(50)
    Demand { from, to: (from + 1 + rng.below(49)) % 50, amount: 1 + rng.below(20) }
  })

  for exact_prices in [false, true] {
    (twin, twin_time) = timed(() => solve(built, demands, Options { exact_prices }))
    (plan, time) = timed(() => solve(network, demands, Options { exact_prices }))
    is_right = if exact_prices { plan.bound == twin.bound } else { plan.is_within(0.01) }
    report.check("seed {seed}, exact prices {exact_prices}", is_right, time, about(twin_time))
  }

  target = solve(built, demands).bound.mul(Fraction(3, 2))
  offers = List.filled_by(built.links.size, link => {
    Offer { link, step: 200, cost: 10 + rng.below(91), limit: 100 }
  })

  (twin, twin_time) = timed(() => buy(built, demands, offers, target))
  (outcome, time) = timed(() => buy(network, demands, offers, target))
  is_as_cheap =
    cost_of(outcome) is some(cost) and cost_of(twin) is some(least) and cost <= least * 5 / 4
  report.check("seed {seed}, buying", is_as_cheap, time, about(twin_time))
}

fn main() -> u8 {
  var report = Report()
  check_backbone(edit report)
  for seed, demand_count in [1, 5, 20] { check_drawn(edit report, u64(seed), demand_count) }
  report.exit_code()
}
