# manyflows

This Stet package is for planning a network that many demands have to share. It does two jobs:
- `solve` finds what share of every demand the network can carry at once, which is known as the
  *maximum concurrent flow*. It also gives the routes that carry that share, a bound that no plan
  can beat, and link prices that point to the links worth enlarging.
- `buy` finds what capacity to order so that the traffic fits, and a floor that no such order can
  cost less than.

Every answer is in exact fractions. Read [Limits](#limits) before you order capacity, quote a share
or plan a large network.

## Finding what fits
Add the package to your project with `stet add PATH_TO_THIS_FOLDER net/manyflows`. Then put this in
src/main.stet, and run it with `stet run src/main.stet`.

```stet
import net/manyflows { Demand, Link, Network, solve }

fn main() {
  network = Network {
    node_count: 3,
    links: [Link { from: 0, to: 1, capacity: 100 }, Link { from: 1, to: 2, capacity: 10 }],
  }

  demands = [Demand { from: 0, to: 2, amount: 20 }, Demand { from: 1, to: 2, amount: 10 }]
  plan = solve(network, demands)
  Console.print("{plan.share} fits, and the best is at most {plan.bound.to_float().to_fixed(3)}")
  for routes in plan.routes {
    for route in routes { Console.print("{route.amount} along {route.nodes}") }
  }

  Console.print("enlarge link {plan.links_by_price()[0]}")
}
```
```text
1/3 fits, and the best is at most 0.333
20/3 along [0, 1, 2]
10/3 along [1, 2]
enlarge link 1
```

Nodes are numbered from 0, and links and demands by their positions in your lists. Capacities and
amounts are whole numbers, in one unit of your choice. A link is one-way unless it has
`is_two_way: true`, and then both directions share its capacity. A link of capacity 0 is *unbuilt*.
It carries nothing, but it can have a price, so it can stand for one that you might build.

`solve` fails with an `InputError` for an unknown node or a negative number, or if no demand needs
the network. Otherwise it returns a `Plan`.

| In a `Plan` | What it is |
|-|-|
| `share` | Every demand gets this times its amount. It's above 1 if there's room to spare. |
| `bound` | No plan has a larger share. |
| `routes[demand]` | These are the demand's routes, largest first, with their `nodes`, `links` and `amount`. |
| `loads[link]` | This is the total on the link. |
| `prices[link]` | One more unit of capacity would add this to the bound. |
| `links_by_price()` | This lists the links that have a price, dearest first, with ties by number. |
| `has_exact_prices` | If it's true, `bound` is the best share itself, and only links that hold the share back have prices. |
| `cut_off` | These demands have no path. If there are any, that's an *outage*, and the share and the bound are 0. |
| `is_within(tolerance)` | This says whether the bound is at most `1 + tolerance` times the share. |

You make a `Fraction` with `Fraction(20, 3)`, and it prints as `20/3`. It has `to_float`, `compare`,
`add`, `checked_sub`, `mul`, `is_zero`, `numerator` and `denominator`.

### Options
`solve` searches in rounds, by the Garg-Könemann method. To change how, pass a third argument such
as `Options { tolerance: 0.001 }`.

| Option | Default | What it does |
|-|-|-|
| `tolerance` | 0.01 | The search goes on until the bound is this near the share. It's above 0, and has up to six places. |
| `max_rounds` | none | The search stops after this many rounds, at least 1, even if it isn't yet within the tolerance. |
| `exact_prices` | false | The plan gets exact prices, by the simplex method, however large the network is. |
| `share_places` | none | The share is rounded down to this many decimal places, from 0 to 6, so that you can quote it. The routes' amounts and the loads are scaled to match. |

A problem is *exact* if it has `exact_prices` or at most 32 links, and its plan then has exact
prices, as any outage's does. Unbuilt links count toward the 32, and parallel links count as one.
Links are parallel if they're one-way with the same start and end, or two-way between the same two
nodes. Each still keeps its own number, capacity, load and price.

## Finding what to buy
```stet
import net/manyflows { Demand, Link, Network, Offer, buy }

fn main() {
  links: List<Link> = [
    Link { from: 0, to: 1, capacity: 10 },
    Link { from: 1, to: 2, capacity: 10 },
    Link { from: 0, to: 2, capacity: 0 },  // This one isn't built.
  ]

  offers = [
    Offer { link: 0, step: 10, cost: 3, limit: 5 },
    Offer { link: 1, step: 10, cost: 5, limit: 5 },
    Offer { link: 2, step: 25, cost: 15, limit: 1 },
  ]

  match buy(Network { node_count: 3, links }, [Demand { from: 0, to: 2, amount: 30 }], offers) {
    :reached(order) => Console.print("buy {order.steps} for {order.cost}, floor {order.floor}")
    :out_of_reach(plan) => Console.print("even everything only carries {plan.share}")
  }
}
```
```text
buy [0, 0, 1] for 15, floor 15
```

Each step of an offer adds `step` to its link's capacity and costs `cost`, and at most `limit` steps
can be bought. A link may have several offers, or none. A purchase *reaches* the target if the
enlarged network's best share is at least that. The target is 1, unless you pass a `Fraction` as the
fourth argument. The fifth is the `Options`, but `buy` ignores `max_rounds`, and never gives up.

If the target is out of reach, you get the plan with everything bought. Otherwise you get a
`Purchase`, in which no step is wasted, even a free one. For an exact problem it's a cheapest one,
within the limit that's given [below](#how-cheap-an-order-is).

| In a `Purchase` | What it is |
|-|-|
| `steps[offer]` | You should buy this many steps. |
| `cost` | This is their total, as a `big.Nat`. |
| `floor` | No purchase that reaches the target costs less. |
| `network` | This is the network with the steps added. |
| `plan` | This is a plan for that network, whose own `share` is at least the target. |

`buy` checks the network and the demands as `solve` does. It then fails with a `PurchaseError` for
the first offer that has an unknown link, a step below 1 or a negative cost or limit, or that with
the offers before it could take its link above 2^63 - 1. Last, it refuses a target of 0.

For a longer example, `stet run demo/main.stet` plans a backbone of six cities and buys for it.

## What's proved
The search and the simplex methods only suggest routes and prices, and aren't proved. The code that
makes an answer from them is. These hold for every plan that `solve` or `buy` returns, with or
without `share_places`:
- The total on a link never exceeds its capacity, and `loads` has those totals.
- Each demand's routes add up to exactly `share` times its amount.
- No routes whatever carry a share above `bound`, so the best share lies between `share` and
  `bound`.
- `bound` is the sum of each link's capacity times its price. If you change the capacities, the same
  sum still limits the share, so enlarging links that have no price never gets past `bound`.
- If `has_exact_prices` is true, taking any capacity from a link that has a price leaves the best
  share below `bound`.
- The capacity that the plan leaves idle, at its prices, adds up to at most `bound` minus `share`.
  So a dear link can't have much room, though that says little of a tiny one.
- `cut_off` lists, in order, exactly the demands above 0 that have no path of built links. If there
  are any, the share is 0.
- `links_by_price()` has each link that has a price, once, dearest first, with ties by number.

These are proved too:
- `solve` always ends, though not always soon or with a plan.
- `solve` and `buy` refuse all the bad input that's listed above, and name the first link, demand or
  offer at fault. The only other failure is `solve`'s `:tolerance_out_of_reach`, which only comes
  after ten million rounds, and never with `max_rounds` set.
- A purchase's `cost` is the total for its steps, and its `network` has just those steps added. Its
  plan is for that network, and one that's out of reach is for the network with everything bought.
- No purchase that reaches the target, by any routes whatever, costs less than `floor`.
- In an exact problem, the floor equals the cost, unless more than 100,000 purchases cost less than
  the floor.
- `share_places` never raises the share, and rounds it down except as [Limits](#quoting-a-share)
  says. The routes keep their paths and their order, and their amounts stay in proportion. The
  bound, the prices, `has_exact_prices`, `cut_off` and `rounds` don't change. Nor do a purchase's
  steps, cost, floor and network, or whether the target is in reach.
- A `Fraction`'s `add`, `checked_sub`, `mul` and `compare` are exact.

### Checked on every call
No answer that breaks one of these comes back, but that's because the code tests its own answer. If
the test failed, it would search on, give up or panic.
- Each route follows real links from its demand's source to its destination.
- The bound is within the tolerance of the share, unless `solve` ran all of its `max_rounds`.
- The bound is 0 in an outage.
- `has_exact_prices` is true for an exact problem and in an outage. If it's true, some routes carry
  exactly `bound`.
- A purchase's steps are within the offers' limits, and its plan's share is at least the target.
- With any one step fewer, a purchase wouldn't reach the target, and if `buy` says `:out_of_reach`,
  no purchase does. In a problem that isn't exact, both are only checked for the target times 1 plus
  the tolerance.

### Only tested
- `solve` reaches the tolerance without giving up, `buy` ends, and neither panics.
- `solve` takes no more than `max_rounds`, and a plan that's cut short has a share above 0 before
  it's rounded.
- The simplex method finds exact prices, so that the check above passes. The tests compare them with
  minimum cuts and with rings, in networks that are full of ties.
- Where bottlenecks tie, a link that's in all of them is preferred. Among unbuilt links, that's
  tested for one demand and for one hub.
- If building one link would end an outage, such a link is listed first.
- Without exact prices, a few large networks get prices on their known bottlenecks, and a part
  that's at most half full isn't listed before the bottleneck.
- Unbuilt links don't change the share.
- No route visits a node twice, and a demand's largest route is first.
- The floor and the cost stay near the cost of split steps, as Limits says. The tests also compare
  drawn problems with a model that tries every purchase.
- A `Fraction` is in lowest terms, and its printing and `to_float` are right.
- The scripts in test/ check some times. No time is proved.

`stet prove` checks the proofs, and `stet test --scripts` runs the tests, which audit plans with
sizes from 0 to 2^63 - 1. slow/ladder.stet tests prices that need over 128 bits. It takes a minute
or two, so it's only run by hand, after `stet build slow/ladder.stet`.

## Limits
### Acting on prices
- **Check `has_exact_prices` before you order capacity,** and if it's false, solve again with
  `exact_prices`. Other prices are approximate. A small one may only reflect the tolerance, and a
  link that's only close to being a bottleneck can be first, above all if it's tiny and bypasses
  several others. With a `max_rounds` below 33, don't rely on their order at all.
- Where bottlenecks tie, some of their links may have no price. With several demands, the first link
  listed may only help along with another. That's likelier if it's unbuilt, since only limited work
  goes into checking those.
- A price is a ceiling on the gain, since another link may become the bottleneck. Solve again to see
  what an upgrade really gives.
- The routes come from the search, so even with exact prices the share may be below the bound.
  They're chosen for the share, and needn't be the shortest that would carry it.

### Quoting a share
Printed to one place, a share of 0.66571 becomes 66.6%, which is more than the plan carries. With
`share_places: 3` it's exactly 66.5%.

**But a plan comes back unrounded if rounding would put its bound outside the tolerance.** At 1%, a
share of 1/3 becomes 0.333 with three places, and stays 1/3 with two. This is likeliest for a small
share, but none is safe, since the search may already have used up most of the tolerance. With three
places, the demo's network gives an unrounded share of about 0.244 for demands of 290, 170, 160 and
410. A purchase's plan also stays unrounded if it would fall below the target, which can't happen if
the target needs no more places.

So before you quote three places, check that `plan.share.mul(Fraction(1000)).denominator` is 1, and
ask for more if it isn't. A plan from `solve` that ran all of its `max_rounds` isn't held to the
tolerance, so it's always rounded. That can take its share and its routes' amounts to 0.

### How cheap an order is
- **An exact problem gets a cheapest order unless more than 100,000 purchases cost less than the
  floor.** Every purchase within the offers' limits counts, whether or not it reaches the target.
  Leaving out offers that you'd never buy may bring a problem under that number.
- Otherwise `buy` works as if steps could be split, rounds them up, and takes out those that it can
  do without. The gap between the cost and the floor is the most that a better order could save.
  **With steps that are large beside the traffic, the cost can be many times the cheapest.**
- Let m be 1 plus the tolerance, and L(t) the least cost of a share of t in split steps. The floor
  is always at least L(target / m). If target × m can be reached, the cost is at most L(target × m)
  plus one step of every offer. If it can't, on a network of over 32 links, the order may start from
  routes that ignore costs.
- In a problem that isn't exact, a best share below target × m may count as falling short. So **a
  network that only just reaches the target may be called out of reach,** or be sold steps that it
  doesn't need. The floor is true even then.

### Time and memory
These times are from one core, at the default tolerance. To repeat one, build its script with
`stet build test/NAME.stet -o tmp/NAME`, and run that.

| Script | Problem | Time |
|-|-|-:|
| quoted | `solve` for 100 nodes, 300 links and 100,000 demands | 0.7 s |
| large | `solve` for a grid of 400 nodes and 10,000 demands | 8 s |
| hub | `solve` for 10,000 sites that send to one hub | 0.2 s |
| outage | `solve` for 2,000 nodes and 1,000,000 demands that are all cut off | 0.4 s |
| bottleneck | Exact prices for 1,801 links, of which one is the bottleneck | 0.2 s |
| choice | `buy` choosing among 16 like links, for each of nine networks | up to 3 s |
| backbone | `buy` for 100 nodes, with offers on all 300 links and 9,900 demands | 11 s |

**The search.** A round takes a cheapest-path search for each source, and another each time that a
source's traffic fills a link, so a demand that needs thousands of parallel links is slow. Demands
that share a destination count as one source too. But if traffic only passes through a hub, from
each site to a different one, its time grows with the square of the sites. Memory grows with
`node_count`, even for nodes that have no links, so number your nodes without gaps.

**Fine tolerances.** A tolerance of 1% usually takes from a hundred to a few thousand rounds. One
that's ten times finer takes ten or more times as many, and now and then over 100,000. With up to 32
built links, where parallel ones all count, the simplex method finishes any tolerance. Above that,
one as fine as 0.000001 is slow for `buy`, and `solve` can take hours and then fail, so set
`max_rounds`.

**Exact prices.** Nothing limits their time, not even `max_rounds`. Where a few links are the
bottleneck and the rest have 5% or more to spare, they usually take as long as one to three
searches. They're slow where hundreds of links are full or nearly so, and a network of 300 such
links was stopped after 400 s. A good purchase leaves most links that full, so **leave
`exact_prices` off when you buy for a large backbone.** It can take minutes from about 90 links.

**Outages.** To find a link that would end an outage, `solve` may try each unbuilt link that's in the
way, and each try looks at every demand. Trying 599 links for 359,400 demands takes under 2 s.

**Unbuilt links.** Listing even thousands adds little time. But to `buy`, one that has an offer is
real, and counts toward those 90. Even without `exact_prices`, offers on all that 100 nodes could
have can take minutes. **Don't use a tiny capacity for a link that isn't built,** since filling it
costs a search in every round. A few hundred are bearable, but 4,650 took five minutes.

**Buying.** A backbone of 100 nodes takes from seconds to minutes, and can be slower with a few
large demands than with many small ones. A cheapest order's rivals may have to be ruled out almost
one by one, which is slower in three cases:
- With `exact_prices` and more than 512 links and sources together, each rival can take a search of
  its own, so choosing among 16 like links can take minutes.
- A rival that's too close for floats to tell takes some 50 times as long.
- Rivals that cost the same all have to be ruled out, and with thousands of offers at one cost,
  there can be far more than 100,000.
