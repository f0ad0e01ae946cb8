// Links that aren't built carry nothing, so they should add little to the time.

import manyflows { Demand, Fraction, Link, Network, Offer, Plan, buy, solve }
import ./timing { Report, about, timed }

// Adds a two-way link of capacity 0 between every two nodes that aren't joined.
fn with_unbuilt(take network: Network) -> Network {
  joined = Set.of(network.links.map(link => (max(link.from, link.to), min(link.from, link.to))))
  for from in 0..network.node_count {
    for to in 0..from {
      if not joined.has((from, to)) {
        network.links.push(Link { from, to, capacity: 0, is_two_way: true })
      }
    }
  }

  network
}

fn backbone() -> Network {
  links = [1, 7, 23].flat_map(distance => List.filled_by(100, from => {
    Link { from, to: (from + distance) % 100, capacity: 400, is_two_way: true }
  }))

  Network { node_count: 100, links }
}

fn traffic(factor: Int) -> List<Demand> {
  List.filled_by(20, from => Demand {
    from,
    to: (37 * from + 50) % 100,
    amount: factor * (10 + from),
  })
}

fn brackets(plan: Plan, best: Fraction) -> Bool {
  plan.share.compare(best) <= 0 and best.compare(plan.bound) <= 0 and plan.is_within(0.01)
}

fn check_backbone(edit report: Report) {
  network = with_unbuilt(backbone())
  (_, twin_time) = timed(() => solve(backbone(), traffic(1)))
  (plan, time) = timed(() => solve(network, traffic(1)))
  is_on_built = plan.routes.all(routes => routes.all(route => route.links.all(link => link < 300)))
  report.check("a plan", brackets(plan, Fraction(400, 9)) and is_on_built, time, about(twin_time))

  offers = List.filled_by(10, at => {
    Offer { link: 300 + 500 * at, step: 400, cost: 10 + 37 * 500 * at % 91, limit: 1 }
  })

  (outcome, buy_time) = timed(() => buy(network, traffic(50), offers))
  is_right = outcome is :out_of_reach(utmost) and brackets(utmost, Fraction(8, 9))
  report.check("a target that's out of reach", is_right, buy_time, about(twin_time * 2))
}

fn main() -> u8 {
  var report = Report()
  check_backbone(edit report)
  report.exit_code()
}
