// Rounds a plan for 100,000 demands, with capacities and amounts that are too large for a float.

import manyflows { Demand, Fraction, Link, Network, Options, solve }
import random

const node_count = 100

fn main() -> u8 {
  var rng = random.new(1), links = List<Link>()
  for at in 0..3 * node_count {
    // The first hundred make a ring.
    from = at % node_count
    to = (from + 1 + if at < node_count { 0 } else { rng.below(node_count - 1) }) % node_count
    links.push(Link { from, to, capacity: Int.max_value() - rng.below(1 << 62), is_two_way: true })
  }

  demands = List.filled_by(100_000, _ => {
    Demand { from: rng.below(node_count), to: rng.below(node_count), amount: rng.below(1 << 54) }
  })

  plan = solve(Network { node_count, links }, demands, Options { share_places: 6 })
  Console.print("{plan.share}, by {plan.routes.sum(routes => routes.size)} routes")

  for at, demand in demands {
    var total = Fraction(0)
    for route in plan.routes[at] { total = total.add(route.amount) }
    if total != plan.share.mul(Fraction(demand.amount)) { return 1 }
  }

  is_rounded = plan.share.mul(Fraction(1_000_000)).denominator.to_u64() == 1
  if is_rounded and plan.is_within(0.01) { 0 } else { 1 }
}
