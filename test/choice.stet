// Choosing among 16 links should take seconds, even where each cut rules out few of the choices.

import manyflows { Demand, Link, Network, Offer, buy }
import random
import ./timing { Report, timed }

const limit = 30s

// Node 0 can be joined to a site, for a cost, and each site has an onward link to node 1.
data Site { capacity: Int, onward: Int, cost: Int }

data Problem { sites: List<Site>, amount: Int, is_two_way: Bool, has_side_traffic: Bool = false }

// Expects an order that costs its floor, and this much if it's known.
fn Problem.check(self, edit report: Report, name: Str, least: Int?) {
  var links = List<Link>(), offers = List<Offer>()
  var demands: List<Demand> = [Demand { from: 0, to: 1, amount: @amount }]
  for at, site in @sites {
    offers.push(Offer { link: links.size, step: 400, cost: site.cost, limit: 1 })
    links.push(Link { from: 0, to: 2 + at, capacity: site.capacity, is_two_way: @is_two_way })
    links.push(Link { from: 2 + at, to: 1, capacity: site.onward, is_two_way: @is_two_way })
    if @has_side_traffic {
      for other in 0..at {
        demands.push(Demand { from: 2 + at, to: 2 + other, amount: 1 })
      }
    }
  }

  network = Network { node_count: 2 + @sites.size, links }
  (outcome, time) = timed(() => buy(network, demands, offers))
  is_right = outcome is :reached(purchase)
    and purchase.floor == purchase.cost
    and (least is none or purchase.cost.to_integer().to_int() == least)
  report.check(name, is_right, time, limit)
}

fn check_known(edit report: Report) {
  equal = Problem {
    sites: List.filled(16, Site { capacity: 0, onward: 100, cost: 1 }),
    amount: 800,
    is_two_way: false,
  }

  equal.check(edit report, "equal sites", 8)
  Problem { ..equal, is_two_way: true, has_side_traffic: true }.check(
    edit report,
    "side traffic",
    9,
  )
  sites = List.filled_by(16, at => Site {
    capacity: 10,
    onward: 80 + 7 * at % 41,
    cost: 50 + 13 * at % 51,
  })

  Problem { sites, amount: 900, is_two_way: true }.check(edit report, "unequal sites", 530)
}

// With no side traffic, each site carries what its narrower link does. This tries every choice.
fn Problem.least_cost(self) -> Int? {
  var choices: List<(Int, Int)> = [(0, 0)]
  for site in @sites {
    choices = choices.flat_map(
      ((carried, cost)) => [
        (carried + min(site.capacity, site.onward), cost),
        (carried + min(site.capacity + 400, site.onward), cost + site.cost),
      ].list()
    )
  }

  choices.filter(choice => choice.0 >= @amount).map(choice => choice.1).min()
}

// About half of the sites are needed, and the less they differ, the more choices come close.
fn check_drawn(edit report: Report, seed: u64) {
  var rng = random.new(seed)
  spread = [2, 10, 50][Int(seed % 3)]
  sites = List.filled_by(16, _ => {
    Site { capacity: rng.below(2), onward: 100 + rng.below(spread), cost: 100 + rng.below(spread) }
  })

  has_side_traffic = seed % 2 == 1
  problem = Problem {
    sites,
    amount: 750 + rng.below(200),
    is_two_way: has_side_traffic or rng.below(2) == 0,
    has_side_traffic,
  }

  problem.check(
    edit report,
    "seed {seed}",
    if has_side_traffic { none } else { problem.least_cost() },
  )
}

fn main() -> u8 {
  var report = Report()
  check_known(edit report)
  for seed in 0..6 { check_drawn(edit report, u64(seed)) }
  report.exit_code()
}
