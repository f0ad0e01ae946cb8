# manyflows

Finds what share of many simultaneous demands a network can carry (the *maximum concurrent flow*),
by the Garg-Könemann method. You get the share, the routes that carry it, a bound that no plan can
beat, and link prices that point to the links worth enlarging. Every number is an exact fraction.

Add it to a Stet project with `stet add PATH_TO_THIS_FOLDER net/manyflows`, and then:

```stet
import net/manyflows { Demand, Link, Network, solve }

fn main() {
  network = Network {
    node_count: 3,
    links: [Link { from: 0, to: 1, capacity: 100 }, Link { from: 1, to: 2, capacity: 10 }],
  }

  plan = solve(network, [Demand { from: 0, to: 2, amount: 20 }, Demand { from: 1, to: 2, amount: 10 }])
  Console.print("{plan.share} fits, and the best is at most {plan.bound.to_float().to_fixed(3)}")
  for routes in plan.routes {
    for route in routes { Console.print("{route.amount} along {route.nodes}") }
  }

  Console.print("enlarge link {plan.links_by_price()[0]}")
}
```
```text
1/3 fits, and the best is at most 0.335
20/3 along [0, 1, 2]
10/3 along [1, 2]
enlarge link 1
```

demo/main.stet plans a small backbone, and enlarges its dearest link until all the traffic fits.

## Using it
Nodes are numbered from 0, and links and demands by their positions in your lists. Capacities and
amounts are whole numbers in one unit of your choice. A link is one-way, unless it has
`is_two_way: true`, and then both directions share its capacity. `solve` fails with an `InputError`
for an unknown node, a negative number, or demands of which none needs the network.

| In a `Plan` | What it is |
|-|-|
| `share` | Every demand gets this times its amount. It's above 1 if there's room to spare. |
| `bound` | No plan has a larger share. |
| `routes[demand]` | The demand's routes, largest first, each with its `nodes`, `links` and `amount`. |
| `loads[link]` | The total on the link. |
| `prices[link]` | What one more unit of capacity would add to the bound. |
| `links_by_price()` | The links that have a price, dearest first. |
| `cut_off` | The demands that have no path. If there are any, the share and the bound are 0. |
| `is_within(tolerance)` | Whether the bound is at most `1 + tolerance` times the share. |

A `Fraction` prints as `20/3`, and has `to_float`, `compare`, `add`, `checked_sub`, `mul`, `is_zero`,
`numerator` and `denominator`. Make one with `Fraction(20, 3)`.

`solve` goes on until the bound is within 1% of the share. To change that, pass a third argument
such as `Options { tolerance: 0.001 }`. To limit the time, set its `max_rounds`. The plan may then be
further from its bound, but all else below still holds.

A price is a ceiling on the gain, since another link may become the bottleneck, so solve again to see
what an upgrade really gives. Prices are approximate: a small one may only reflect the tolerance,
and a link that's tiny beside its neighbors can share their price while the plan leaves it idle.
Routes are chosen for the share, and needn't be the shortest that would carry it.

## Speed
A round takes about one cheapest-path search for each source. A tolerance of 1% usually takes from a
hundred to a few thousand rounds, and one that's ten times finer takes ten or more times as many.
On one core, at 1%:

| Network | Links | Demands | Time | Memory |
|-|-:|-:|-:|-:|
| 100 nodes, random | 300 | 9,900 | 0.3 s | 13 MB |
| 1,024 nodes, a grid | 1,984 | 10,000 | 20 s | 250 MB |
| 1,000 nodes, random | 3,000 | 10,000 | 40 s | 33 MB |
| 1,000 nodes, random | 3,000 | 100,000 | 22 s | 150 MB |

## What's proved
The search runs in floats, and nothing is proved about it. Exact code then makes the plan from what
it proposes. For every plan that `solve` returns:
- The total on a link never exceeds its capacity, and `loads` has those totals.
- Each demand's routes add up to exactly `share` times its amount.
- No routes whatever, with any fractions as their amounts, carry a share above `bound`. So the true
  best share lies between `share` and `bound`.

It's also proved that `solve` fails for the bad input listed above, and for no other.

**Checked on every call:** each route follows real links from its demand's source to its destination,
and the bound is within the tolerance unless `max_rounds` was reached.

**Only tested:** that `solve` finishes and doesn't panic; that `prices` give the bound, and are highest
on the bottlenecks; `cut_off`; that no route visits a node twice; and a `Fraction`'s arithmetic and
printing. The tests audit plans for generated networks, with sizes from 0 to 2^62, and compare them
with maximum flows and with networks whose best share is known.
