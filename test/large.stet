// Solves a grid of 400 nodes with 10,000 demands, at a size that the other tests don't reach.

import manyflows { Demand, Fraction, Link, Network, Options, solve }
import ./shares { brackets }

const side = 20

fn main() -> u8 {
  var links = List<Link>(), demands = List<Demand>()
  for node in 0..side * side {
    if node % side < side - 1 {
      links.push(Link { from: node, to: node + 1, capacity: 100, is_two_way: true })
    }

    if node / side < side - 1 {
      links.push(Link { from: node, to: node + side, capacity: 100, is_two_way: true })
    }
  }

  // One unit goes from each node of the top five rows to each node of the bottom five.
  for from in 0..5 * side {
    for to in (side - 5) * side..side * side { demands.push(Demand { from, to, amount: 1 }) }
  }

  // Each demand has to cross one of the 20 links in the middle, and those can all be filled.
  best = Fraction(side * 100, demands.size)

  // It takes about 1,700 rounds. The limit makes a search that stalls fail the test, and not hang.
  plan = solve(Network { node_count: side * side, links }, demands, Options { max_rounds: 4_000 })
  route_count = plan.routes.sum(routes => routes.size)
  Console.print(
    "{plan.share.to_float()} to {plan.bound.to_float()}, with {route_count} routes, in {plan.rounds} rounds"
  )

  is_right = brackets(plan, best) and plan.is_within(0.01)

  // The bottlenecks are the downward links between the top five rows and the bottom five.
  dearest = plan.links_by_price().first_items(side).map(at => links[at])
  has_right_prices = dearest.size == side and dearest.all(link => {
    link.to == link.from + side and 4 <= link.from / side < side - 5
  })

  if is_right and has_right_prices and route_count <= 5 * demands.size { 0 } else { 1 }
}
