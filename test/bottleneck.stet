// Exact prices should be quick where a few links are the bottleneck and the rest have room.

import manyflows { Demand, Fraction, Link, Network, Options, solve }
import random
import ./timing { Report, timed }

const limit = 10s

fn check_hops(edit report: Report) {
  var links: List<Link> = [Link { from: 3, to: 4, capacity: 60_000 }]
  for path in 0..900 {
    links.push(Link { from: path / 300, to: 5 + path, capacity: 400 })
    links.push(Link { from: 5 + path, to: path / 300 + 1, capacity: 400 })
  }

  demands = [Demand { from: 0, to: 4, amount: 1_000 }]
  options = Options { exact_prices: true }
  (plan, time) = timed(() => solve(Network { node_count: 905, links }, demands, options))
  is_right = plan.bound == Fraction(60)
    and plan.has_exact_prices
    and plan.links_by_price() == [0]
    and plan.prices[0] == Fraction(1, 1_000)
  report.check("three hops of 300 paths", is_right, time, limit)
}

// Joins two nodes by paths that have this capacity in all, or a little more, and unequal widths.
fn add_hop(edit network: Network, edit rng: random.Rng, from: Size, to: Size, wanted: Int) {
  var capacity = 0
  while capacity < wanted {
    (middle, width, is_two_way) = (network.node_count, 100 + rng.below(601), rng.below(2) == 0)
    network.links.push(Link { from, to: middle, capacity: width, is_two_way })
    network.links.push(Link { from: middle, to, capacity: width + rng.below(3), is_two_way })
    network.node_count += 1
    capacity += width
  }
}

// Four hops lead from node 0 to node 4. One is a bottleneck of up to three paths, each of which has
// one narrow link. The others are 40% to 80% full.
fn check_drawn(edit report: Report, seed: u64, options: Options) {
  var rng = random.new(seed), network = Network { node_count: 5, links: [] }
  narrow_hop = rng.below(4)
  narrow_count = 1 + rng.below(3)
  for _ in 0..narrow_count {
    capacity = 60_000 / narrow_count + rng.below(100)
    network.links.push(Link { from: narrow_hop, to: network.node_count, capacity })
    network.links.push(Link { from: network.node_count, to: narrow_hop + 1, capacity: 100_000 })
    network.node_count += 1
  }

  narrow = List<Size>.filled_by(narrow_count, at => 2 * at)
  room = narrow.sum(link => network.links[link].capacity)
  for hop in 0..4 {
    if hop != narrow_hop {
      add_hop(edit network, edit rng, hop, hop + 1, room * 100 / (40 + rng.below(41)))
    }
  }

  // Every demand crosses the bottleneck.
  demands = List.filled_by(1 + rng.below(8), at => if at == 0 {
    Demand { from: 0, to: 4, amount: 1_000 }
  } else {
    Demand {
      from: rng.below(narrow_hop + 1),
      to: 4 - rng.below(4 - narrow_hop),
      amount: 1 + rng.below(99),
    }
  })

  (plan, time) = timed(() => solve(network, demands, options))
  best = Fraction(room, demands.sum(demand => demand.amount))
  is_right = plan.has_exact_prices and plan.bound == best and plan.links_by_price() == narrow
  report.check("seed {seed}, with {network.links.size} links", is_right, time, limit)
}

fn main() -> u8 {
  var report = Report()
  check_hops(edit report)
  exact = Options { exact_prices: true }
  for seed in 0..12 {
    options = [exact, Options { ..exact, tolerance: 0.5 }, Options { ..exact, max_rounds: 1 }]
    check_drawn(edit report, u64(seed), options[seed % 3])
  }

  report.exit_code()
}
