// Links that aren't built carry nothing, so they should add little to the time.

import manyflows { Demand, Fraction, Link, Network, Offer, Options, Outcome, Plan, buy, solve }
import random
import ./timing { Report, about, timed }

// Adds a two-way link of capacity 0 between every two nodes that aren't joined.
fn with_unbuilt(take network: Network) -> Network {
  joined = Set.of(network.links.map(link => (max(link.from, link.to), min(link.from, link.to))))
  for from in 0..network.node_count {
    for to in 0..from {
      if not joined.has((from, to)) {
        network.links.push(Link { from, to, capacity: 0, is_two_way: true })
      }
    }
  }

  network
}

fn backbone() -> Network {
  links = [1, 7, 23].flat_map(distance => List.filled_by(100, from => {
    Link { from, to: (from + distance) % 100, capacity: 400, is_two_way: true }
  }))

  Network { node_count: 100, links }
}

fn traffic(factor: Int) -> List<Demand> {
  List.filled_by(20, from => Demand {
    from,
    to: (37 * from + 50) % 100,
    amount: factor * (10 + from),
  })
}

fn brackets(plan: Plan, best: Fraction) -> Bool {
  plan.share.compare(best) <= 0 and best.compare(plan.bound) <= 0 and plan.is_within(0.01)
}

fn check_backbone(edit report: Report) {
  network = with_unbuilt(backbone())
  (_, twin_time) = timed(() => solve(backbone(), traffic(1)))
  (plan, time) = timed(() => solve(network, traffic(1)))
  is_on_built = plan.routes.all(routes => routes.all(route => route.links.all(link => link < 300)))
  report.check("a plan", brackets(plan, Fraction(400, 9)) and is_on_built, time, about(twin_time))

  offers = List.filled_by(10, at => {
    Offer { link: 300 + 500 * at, step: 400, cost: 10 + 37 * 500 * at % 91, limit: 1 }
  })

  // The twin only lists the unbuilt links that are on offer.
  listed = Network {
    ..network,
    links: backbone().links + offers.map(offer => network.links[offer.link]),
  }

  twin_offers = List.filled_by(10, at => Offer { ..offers[at], link: 300 + at })
  (_, twin_buy_time) = timed(() => buy(listed, traffic(50), twin_offers))
  (outcome, buy_time) = timed(() => buy(network, traffic(50), offers))
  is_right = outcome is :out_of_reach(utmost) and brackets(utmost, Fraction(8, 9))
  report.check("a target that's out of reach", is_right, buy_time, about(twin_buy_time))
}

// A ring, and twice as many links across it, of which some are one-way.
fn draw_network(edit rng: random.Rng, node_count: Size) -> Network {
  links = List.filled_by(3 * node_count, at => {
    from = at % node_count
    to = (from + 1 + if at < node_count { 0 } else { rng.below(node_count - 1) }) % node_count
    Link {
      from,
      to,
      capacity: 100 + rng.below(901),
      is_two_way: at < node_count or rng.below(3) > 0,
    }
  })

  Network { node_count, links }
}

fn cost_of(outcome: Outcome) -> u64? {
  if outcome is :reached(purchase) { purchase.cost.to_u64() } else { none }
}

fn check_drawn(edit report: Report, seed: u64, demand_count: Size) {
  var rng = random.new(seed)
  built = draw_network(edit rng, 50)
  network = with_unbuilt(built)
  demands = List.filled_by(demand_count, _ => {
    from = rng.below(50)
    Demand { from, to: (from + 1 + rng.below(49)) % 50, amount: 1 + rng.below(20) }
  })

  for exact_prices in [false, true] {
    (twin, twin_time) = timed(() => solve(built, demands, Options { exact_prices }))
    (plan, time) = timed(() => solve(network, demands, Options { exact_prices }))
    is_right = if exact_prices { plan.bound == twin.bound } else { plan.is_within(0.01) }
    report.check("seed {seed}, exact prices {exact_prices}", is_right, time, about(twin_time))
  }

  target = solve(built, demands).bound.mul(Fraction(3, 2))
  offers = List.filled_by(built.links.size, link => {
    Offer { link, step: 200, cost: 10 + rng.below(91), limit: 100 }
  })

  (twin, twin_time) = timed(() => buy(built, demands, offers, target))
  (outcome, time) = timed(() => buy(network, demands, offers, target))
  is_as_cheap =
    cost_of(outcome) is some(cost) and cost_of(twin) is some(least) and cost <= least * 5 / 4
  report.check("seed {seed}, buying", is_as_cheap, time, about(twin_time))
}

fn main() -> u8 {
  var report = Report()
  check_backbone(edit report)
  for seed, demand_count in [1, 5, 20] { check_drawn(edit report, u64(seed), demand_count) }
  report.exit_code()
}
