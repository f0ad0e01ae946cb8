// Rounds a plan for 100,000 demands, with capacities and amounts that are too large for a float.

import manyflows { Demand, Fraction, Options, solve }
import random
import ./networks { draw_backbone }

const node_count = 100

fn draw_huge_capacity(edit rng: random.Rng) -> Int { Int.max_value() - rng.below(1 << 62) }

fn main() -> u8 {
  var rng = random.new(1)
  network = draw_backbone(edit rng, node_count, draw_huge_capacity)
  demands = List.filled_by(100_000, _ => {
    Demand { from: rng.below(node_count), to: rng.below(node_count), amount: rng.below(1 << 54) }
  })

  plan = solve(network, demands, Options { share_places: 6 })
  Console.print("{plan.share}, by {plan.routes.sum(routes => routes.size)} routes")

  for at, demand in demands {
    var total = Fraction(0)
    for route in plan.routes[at] { total = total.add(route.amount) }
    if total != plan.share.mul(Fraction(demand.amount)) { return 1 }
  }

  is_rounded = plan.share.mul(Fraction(1_000_000)).denominator.to_u64() == 1
  if is_rounded and plan.is_within(0.01) { 0 } else { 1 }
}
