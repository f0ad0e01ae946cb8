// Traffic into a hub should take about as long to plan as traffic out of it.

import manyflows { Demand, Fraction, Link, Network, solve }
import ./timing { Report, about, timed }

fn turned(demands: [Demand]) -> List<Demand> {
  demands.map(demand => Demand { ..demand, from: demand.to, to: demand.from })
}

fn check_star(edit report: Report) {
  var network = Network { node_count: 10_001, links: [] }, demands = List<Demand>()
  for site in 1..=10_000 {
    network.links.push(Link {
      from: site,
      to: 0,
      capacity: 100 + 37 * site % 901,
      is_two_way: true,
    })

    demands.push(Demand { from: site, to: 0, amount: 1 + site % 10 })
  }

  (_, outward_time) = timed(() => solve(network, turned(demands)))
  (plan, time) = timed(() => solve(network, demands))
  best = Fraction(10)
  var is_right = plan.share.compare(best) <= 0
    and best.compare(plan.bound) <= 0
    and plan.is_within(0.01)
    and plan.links_by_price()[0] == 8_108
  for at, routes in plan.routes {
    if routes.size != 1 or routes[0].nodes != [at + 1, 0] { is_right = false }
  }

  report.check("10,000 sites send to one hub", is_right, time, about(outward_time))
}

fn main() -> u8 {
  var report = Report()
  check_star(edit report)
  report.exit_code()
}
