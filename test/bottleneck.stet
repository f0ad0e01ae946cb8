// Exact prices should be quick where a few links are the bottleneck and the rest have room.

import manyflows { Demand, Fraction, Link, Network, Options, solve }
import ./timing { Report, timed }

const limit = 10s

fn check_hops(edit report: Report) {
  var links: List<Link> = [Link { from: 3, to: 4, capacity: 60_000 }]
  for path in 0..900 {
    links.push(Link { from: path / 300, to: 5 + path, capacity: 400 })
    links.push(Link { from: 5 + path, to: path / 300 + 1, capacity: 400 })
  }

  demands = [Demand { from: 0, to: 4, amount: 1_000 }]
  options = Options { exact_prices: true }
  (plan, time) = timed(() => solve(Network { node_count: 905, links }, demands, options))
  is_right = plan.bound == Fraction(60)
    and plan.has_exact_prices
    and plan.links_by_price() == [0]
    and plan.prices[0] == Fraction(1, 1_000)
  report.check("three hops of 300 paths", is_right, time, limit)
}

fn main() -> u8 {
  var report = Report()
  check_hops(edit report)
  report.exit_code()
}
