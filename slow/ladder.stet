// Asks for exact prices on a network whose best prices double at each rung of a ladder, so that no
// i128 could hold them all. It takes a minute or two, so the gate leaves it out.

import manyflows { Demand, Fraction, Link, Network, Options, solve }

// Rung `n` is link `n`, from node `4n` to node `4n + 1`. Above the first, its demand can use either
// that rung or all the rungs below it in a row. At the best share of 1, every rung is full, and
// each of those demands has sent 1 each way. So the two ways must cost the same.
fn ladder(rungs: Size) -> (Network, List<Demand>) {
  var links = List.filled_by(rungs, n => Link { from: 4 * n, to: 4 * n + 1, capacity: rungs - n })
  links[0].capacity += 1

  var demands = [Demand { from: 0, to: 1, amount: 2 }].list()
  for n in 1..rungs {
    (start, end, source, sink, below) = (4 * n, 4 * n + 1, 4 * n + 2, 4 * n + 3, 4 * (n - 1))
    for (from, to) in [(end, below), (source, start), (source, below), (end, sink), (1, sink)] {
      links.push(Link { from, to, capacity: 1_000_000 })
    }

    demands.push(Demand { from: source, to: sink, amount: 2 })
  }

  (Network { node_count: 4 * rungs, links }, demands)
}

fn main() -> u8 {
  rungs = 132
  (network, demands) = ladder(rungs)
  plan = solve(network, demands, Options { exact_prices: true, max_rounds: 1 })
  Console.print("the bound is {plan.bound}, and the lowest rung's price is {plan.prices[0]}")

  var is_right = plan.has_exact_prices and plan.bound == Fraction(1), below = plan.prices[0]
  for price in plan.prices[1..rungs] {
    is_right = is_right and price == below
    below = below.add(price)
  }

  if is_right and plan.links_by_price().size == rungs { 0 } else { 1 }
}
