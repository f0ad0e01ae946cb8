// Traffic into a hub should take about as long to plan as traffic out of it.

import manyflows { Demand, Fraction, Link, Network, Offer, buy, solve }
import random
import ./shares { brackets }
import ./timing { Report, about, timed }

fn turned(demands: [Demand]) -> List<Demand> {
  demands.map(demand => Demand { ..demand, from: demand.to, to: demand.from })
}

fn check_star(edit report: Report) {
  var network = Network { node_count: 10_001, links: [] }, demands = List<Demand>()
  for site in 1..=10_000 {
    network.links.push(Link {
      from: site,
      to: 0,
      capacity: 100 + 37 * site % 901,
      is_two_way: true,
    })

    demands.push(Demand { from: site, to: 0, amount: 1 + site % 10 })
  }

  (_, outward_time) = timed(() => solve(network, turned(demands)))
  (plan, time) = timed(() => solve(network, demands))
  var is_right =
    brackets(plan, Fraction(10)) and plan.is_within(0.01) and plan.links_by_price()[0] == 8_108
  for at, routes in plan.routes {
    if routes.size != 1 or routes[0].nodes != [at + 1, 0] { is_right = false }
  }

  report.check("10,000 sites send to one hub", is_right, time, about(outward_time))
}

data Problem { network: Network, demands: List<Demand> }

// Each site hangs off a hub or an earlier site, by one link or by one each way. Each hub sends to
// most of the sites.
fn draw(edit rng: random.Rng, site_count: Size) -> Problem {
  hub_count = 1 + rng.below(3)
  fan_out = [20, 300, site_count][rng.below(3)]
  var links = List<Link>(), demands = List<Demand>()
  for node in 1..hub_count + site_count {
    parent = (node - 1) / fan_out
    is_trunk = node < hub_count or node * fan_out < hub_count + site_count
    capacity = (100 + rng.below(901)) * if is_trunk { 10_000 } else { 1 }
    is_two_way = rng.below(2) == 0
    links.push(Link { from: parent, to: node, capacity, is_two_way })
    if not is_two_way { links.push(Link { from: node, to: parent, capacity }) }
    for hub in 0..hub_count {
      if rng.below(10) > 0 {
        demands.push(Demand { from: hub, to: node, amount: 1 + rng.below(9) })
      }
    }
  }

  Problem { network: Network { node_count: hub_count + site_count, links }, demands }
}

// These networks are the same both ways, so turning the demands around leaves the best share.
fn check_drawn(edit report: Report, seed: u64) {
  var rng = random.new(seed)
  Problem { network, demands } = draw(edit rng, 4_000)
  inward = turned(demands)
  (outward_plan, outward_time) = timed(() => solve(network, demands))
  (plan, time) = timed(() => solve(network, inward))
  agrees =
    plan.share.compare(outward_plan.bound) <= 0 and outward_plan.share.compare(plan.bound) <= 0
  report.check("seed {seed}, into the hubs", agrees, time, about(outward_time))

  (mixed, mixed_time) = timed(() => solve(network, demands + inward))
  report.check("seed {seed}, both ways", mixed.is_within(0.01), mixed_time, about(outward_time * 2))
}

// The links of a few sites are down, and `buy` has to mend them.
fn check_outage(edit report: Report) {
  var network = Network { node_count: 10_001, links: [] }
  for site in 1..=10_000 {
    capacity = if site % 2_500 == 0 { 0 } else { 100 }
    network.links.push(Link { from: site, to: 0, capacity, is_two_way: true })
  }

  demands = List.filled_by(10_000, at => Demand { from: at + 1, to: 0, amount: 10 })
  down: List<Size> = [2_499, 4_999, 7_499, 9_999]
  (_, outward_time) = timed(() => solve(network, turned(demands)))
  (plan, time) = timed(() => solve(network, demands))
  is_right = plan.cut_off == down and plan.links_by_price() == down
  report.check("an outage", is_right, time, about(outward_time))

  offers = down.map(link => Offer { link, step: 5, cost: 1, limit: 9 })
  (_, outward_buy_time) = timed(() => buy(network, turned(demands), offers))
  (outcome, buy_time) = timed(() => buy(network, demands, offers))
  is_mended = outcome is :reached(purchase) and purchase.steps.all(count => 2 <= count <= 3)
  report.check("buying", is_mended, buy_time, about(outward_buy_time))
}

fn main() -> u8 {
  var report = Report()
  check_star(edit report)
  for seed in 1..=4 { check_drawn(edit report, u64(seed)) }
  check_outage(edit report)
  report.exit_code()
}
