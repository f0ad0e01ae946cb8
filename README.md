# manyflows

Finds what share of many simultaneous demands a network can carry (the *maximum concurrent flow*),
by the Garg-Könemann method. You get the share, the routes that carry it, a bound that no plan can
beat, and link prices that point to the links worth enlarging. Every number is an exact fraction.
If the traffic doesn't fit, `buy` finds what to order so that it does.

Add it to a Stet project with `stet add PATH_TO_THIS_FOLDER net/manyflows`, and then:

```stet
import net/manyflows { Demand, Link, Network, solve }

fn main() {
  network = Network {
    node_count: 3,
    links: [Link { from: 0, to: 1, capacity: 100 }, Link { from: 1, to: 2, capacity: 10 }],
  }

  plan = solve(network, [Demand { from: 0, to: 2, amount: 20 }, Demand { from: 1, to: 2, amount: 10 }])
  Console.print("{plan.share} fits, and the best is at most {plan.bound.to_float().to_fixed(3)}")
  for routes in plan.routes {
    for route in routes { Console.print("{route.amount} along {route.nodes}") }
  }

  Console.print("enlarge link {plan.links_by_price()[0]}")
}
```
```text
1/3 fits, and the best is at most 0.333
20/3 along [0, 1, 2]
10/3 along [1, 2]
enlarge link 1
```

demo/main.stet plans a small backbone, and finds the cheapest order that makes its traffic fit.

## Using it
Nodes are numbered from 0, and links and demands by their positions in your lists. Capacities and
amounts are whole numbers in one unit of your choice. A link is one-way, unless it has
`is_two_way: true`, and then both directions share its capacity. `solve` fails with an `InputError`
for an unknown node, a negative number, or demands of which none needs the network.

| In a `Plan` | What it is |
|-|-|
| `share` | Every demand gets this times its amount. It's above 1 if there's room to spare. |
| `bound` | No plan has a larger share. |
| `routes[demand]` | The demand's routes, largest first, each with its `nodes`, `links` and `amount`. |
| `loads[link]` | The total on the link. |
| `prices[link]` | What one more unit of capacity would add to the bound. |
| `has_exact_prices` | If true, `bound` is the best share itself. If false, that isn't known. |
| `links_by_price()` | The links that have a price, dearest first, with ties in their own order. |
| `cut_off` | The demands that have no path. If there are any, the share and the bound are 0. |
| `is_within(tolerance)` | Whether the bound is at most `1 + tolerance` times the share. |

A `Fraction` prints as `20/3`, and has `to_float`, `compare`, `add`, `checked_sub`, `mul`, `is_zero`,
`numerator` and `denominator`. Make one with `Fraction(20, 3)`.

`solve` goes on until the bound is within 1% of the share. To change that, pass a third argument
such as `Options { tolerance: 0.001 }`. To limit the time, set its `max_rounds`. The plan may then be
further from its bound, but all else below still holds. Without `max_rounds`, `solve` fails with
`:tolerance_out_of_reach` if ten million rounds aren't enough.

Routes are chosen for the share, and needn't be the shortest that would carry it.

## A share that can be quoted
A share such as 5000000000000000/7510713239984623 prints as 66.6%, which is more than the plan
carries. With `Options { share_places: 3 }` it's 133/200, or exactly 66.5%. The option takes a whole
number from 0 to 6, and is unset by default.

You get the plan that you would without it, with the share rounded down to that many decimal places.
Every route's amount and every load is scaled along with the share, and stays an exact fraction. The
paths and their order, the bound, the prices, `has_exact_prices`, `cut_off` and `rounds` don't
change. `buy` rounds its plans in the same way, and tells you to buy the same.

**A plan comes back unrounded if rounding would break another promise:**
- The bound has to stay within the tolerance of the share. At 1%, a share of 1/3 becomes 0.333 with
  three places, but stays 1/3 with two. A small share needs more places, and below about 0.2, three
  often aren't enough.
- A purchase's plan has to carry the target. With a target of 1/3, it isn't rounded to 0.333. This
  can't happen if the target itself needs no more places, as 1 doesn't.

So before you quote three places, check that `plan.share.mul(Fraction(1000)).denominator` is 1, and
ask for more if it isn't. A plan from `solve` that ran all of its `max_rounds` isn't held to the
tolerance, so it's always rounded. That can take its share to 0, and its routes' amounts with it.

## Prices
Check `has_exact_prices` before you order capacity. If it's true, the bound is the best share itself,
and a link has a price only if it holds the share back: taking any capacity from it would lower the
best share. Where bottlenecks tie, a link that's in all of them is preferred, and some of the others
may have no price. With several demands that link isn't always first, since one that only helps along
with another can be as dear or dearer. And only limited work then goes into checking an unbuilt link
that comes first, so where many bottlenecks tie, it may be in just some of them.

It's always true with `Options { exact_prices: true }`, in an outage, and on a network of up to 32
links, where parallel links count as one. Links are parallel if they're one-way with the same start
and the same end, or two-way between the same two nodes, written in either order. Their capacities
may differ, and each keeps its own number, load and price.

Exact prices come from the simplex method, after the search. On a larger network, without the
option, it solves for up to 128 of the dearest links, with a limit on the work. That usually finds a
bottleneck of a few links. It doesn't find one that's spread over a large grid, and the plan then
has the search's own prices. Those are approximate: a small one may only reflect the tolerance, and
**a link that's only close to being a bottleneck can be first,** above all if it's tiny and bypasses
several others. The more it bypasses, the less close it has to be. The search takes at least 33
rounds, so that links with plenty of room become cheap. With a lower `max_rounds`, don't rely on the
order of such prices.

**Use `exact_prices` when you'll act on the order of the links,** and a plan without it has
`has_exact_prices` false. Leave it off if you only need the share or the routes, which still come
from the search. Nothing limits its time, not even `max_rounds`. Where a few links are the
bottleneck and the rest have 5% or more to spare, it usually takes as long as one to three searches
at 1%, however many paths the traffic needs. It's slow where hundreds of links are full or nearly so,
which can be true of a random network or a grid. On one core, at 1%:

| Network | Links | Demands | Without it | With it |
|-|-:|-:|-:|-:|
| One link after three hops, each of 300 half-empty paths | 1,801 | 1 | 0.2 s | 0.2 s |
| Three hops, each of 20 equal paths | 121 | 1 | 0.03 s | 0.03 s |
| Three hops, each of 100 equal paths | 601 | 1 | 0.7 s | 4 s |
| 100 nodes, random | 300 | 9,900 | 0.7 s | 2 s |
| 1,000 nodes, random | 3,000 | 10,000 | 22 s | 44 s |
| 100 nodes, a grid | 180 | 100 | 0.1 s | 0.2 s |
| 196 nodes, a grid | 364 | 200 | 1.5 s | 3 s |
| 400 nodes, a grid | 760 | 1,000 | 7 s | 14 s |
| 100 nodes, random, with most links full | 300 | 9,900 | 0.3 s | stopped after 400 s |

A price is a ceiling on the gain, since another link may become the bottleneck, so solve again to see
what an upgrade really gives.

## Speed
A round takes about one cheapest-path search for each source, and another each time that a source's
traffic fills a link. So one demand that needs 4,000 parallel links takes 10 s. Memory grows with
`node_count`, even for nodes that have no links, so number your nodes without gaps.

Demands that share a destination count as one source too. So traffic into a hub takes about as long
as traffic out of it, which is under a second for 10,000 sites. That doesn't help traffic that only
passes through a hub, from each site to a different one: its time grows with the square of the sites.

Links of capacity 0 are left out of the search and the simplex method, and only priced at the end.
So listing a few, or all 4,650 that a backbone of 100 nodes could have, adds little to the time of
`solve` or `buy`, with or without `exact_prices`, and `solve` gives the same share. **Don't use a
tiny capacity for a link that isn't built.** Such a link is real, and filling it costs a search in
every round. With capacities of 1 between all other nodes, a backbone takes 1 s for 30 nodes, 20 s
for 50 and five minutes for 100. So keep such links to a few hundred. To `buy`, an unbuilt link that
has an offer is real too, and with offers on all 4,650 it takes from 40 s to several minutes. With
`exact_prices`, "Buying capacity" gives a much lower limit.

A tolerance of 1% usually takes from a hundred to a few thousand rounds, and one that's ten times
finer takes ten or more times as many, and now and then over 100,000. From round 4,096, a network of
up to 128 built links also tries the simplex method for its routes, and parallel links all count.
With up to 32 links, that finishes any tolerance. Above 32, one as fine as 0.000001 can take hours,
and then fail, so set `max_rounds`. On one core, at 1%:

| Network | Links | Demands | Time | Memory |
|-|-:|-:|-:|-:|
| 100 nodes, random | 300 | 9,900 | 0.6 s | 13 MB |
| 1,024 nodes, a grid | 1,984 | 10,000 | 45 s | 290 MB |
| 1,000 nodes, random | 3,000 | 10,000 | 21 s | 22 MB |
| 1,000 nodes, random | 3,000 | 100,000 | 23 s | 130 MB |

## Buying capacity
```stet
import net/manyflows { Demand, Link, Network, Offer, buy }

fn main() {
  links: List<Link> = [
    Link { from: 0, to: 1, capacity: 10 },
    Link { from: 1, to: 2, capacity: 10 },
    Link { from: 0, to: 2, capacity: 0 },  // This one isn't built.
  ]

  offers = [
    Offer { link: 0, step: 10, cost: 3, limit: 5 },
    Offer { link: 1, step: 10, cost: 5, limit: 5 },
    Offer { link: 2, step: 25, cost: 15, limit: 1 },
  ]

  match buy(Network { node_count: 3, links }, [Demand { from: 0, to: 2, amount: 30 }], offers) {
    :reached(order) => Console.print("buy {order.steps} for {order.cost}, floor {order.floor}")
    :out_of_reach(plan) => Console.print("even everything only carries {plan.share}")
  }
}
```
```text
buy [0, 0, 1] for 15, floor 15
```

Each step of an offer adds `step` to its link's capacity and costs `cost`, and at most `limit` steps
can be bought. A link may have several offers, or none. A purchase *reaches* the target if the
enlarged network's best share is at least that. The target is 1, unless you pass a `Fraction` as the
fourth argument. The fifth is the `Options`, whose `max_rounds` is ignored: `buy` never gives up.

| In a `Purchase` | What it is |
|-|-|
| `steps[offer]` | How many steps to buy. |
| `cost` | Their exact total, as a `big.Nat`. |
| `floor` | No purchase that reaches the target costs less. |
| `network` | The network with the steps added. |
| `plan` | A plan for that network, like one from `solve`. Its own `share` is at least the target. |

`:out_of_reach` has the plan with everything bought. `buy` checks the network and the demands as
`solve` does. It then fails with a `PurchaseError` for the first offer that has an unknown link, a
step below 1 or a negative cost or limit, or that with the offers before it could take its link
above 2^63 - 1. Last, it refuses a target of 0.

A problem is *exact* with `exact_prices`, or with up to 32 links, where parallel ones count as one.
Let m be 1 plus the tolerance, and L(t) the least cost of a share of t if steps could be split.
1. No step is wasted, even a free one. With any one step fewer, the purchase wouldn't reach the
   target.
2. If the problem is exact, you get a cheapest order and the floor equals its cost, **unless more
   than 100,000 different purchases cost less than the floor,** and so less than any order that
   would do. Every purchase within the limits counts, whether or not it reaches the target. So a
   higher limit only matters where it allows more purchases that are that cheap.
3. In any problem, the floor is at least L(target / m). If target × m can be reached, the cost is at
   most L(target × m) plus one step of every offer.
4. If the problem isn't exact, a best share below target × m may count as falling short, both for
   rule 1 and for `:out_of_reach`. The floor is true even then.

Beyond rule 2's limit, or in a problem that isn't exact, it buys split steps, rounds them up, and
takes out those that it can do without. You can still rely on rules 1, 3 and 4, and on the floor. If
that equals the cost, the order is a cheapest one, and otherwise the gap is the most that a better
order could save. It can be a lot where steps are large beside the traffic. It can also be a lot if
target × m is out of reach on a network of over 32 links, since the order may then start from routes
that ignore costs. Leaving out offers that you'd never buy may bring a problem within rule 2.

The search for a cheapest order may have to rule out its rivals almost one by one. For 16 offers on 32
links, that takes up to a few seconds. It's slower in three cases:
- With `exact_prices` and more than 512 links and sources together, each rival can take a search of
  its own. So choosing among 16 like links can take minutes there.
- A rival that's too close for floats to tell, such as one that falls short by a billionth, is checked
  exactly, which takes some 50 times as long.
- Rivals that cost the same are all ruled out together, which can be far more than 100,000. With
  3,200 offers at one cost on 32 unbuilt links, it takes from 5 s to over 20.

On one core, at 1%, with capacities of up to 1,000:

| Network, with an offer on each link or each unbuilt one | Links | Demands | Step | Time | Cost over floor |
|-|-:|-:|-:|-:|-:|
| 12 nodes, unbuilt, with 65,536 purchases | 16 | 132 | 1,000,000 | 0.1 s | 0 |
| 18 nodes, with 16 like links to choose from | 32 | 121 | 400 | 3 s | 0 |
| 16 nodes, random | 32 | 240 | 100 | 0.6 s | 8% |
| 16 nodes, random, with limits of 10^12 | 32 | 240 | 1 | 5 s | 0 |
| 100 nodes, random | 300 | 9,900 | 1 | 8 s | 1.4% |
| 100 nodes, random | 300 | 9,900 | 100 | 10 s | 4% |
| 100 nodes, random | 300 | 9,900 | 1,000 | 15 s | 19% |
| 100 nodes, random, unbuilt | 300 | 9,900 | 100 | 11 s | 1.7% |
| 100 nodes, a grid | 180 | 9,900 | 100 | 9 s | 1.2% |
| 100 nodes, random | 300 | 200 | 400 | 34 s | 11% |
| 200 nodes, random | 600 | 400 | 400 | 170 s | 10% |
| 20 nodes, random, with `exact_prices` | 60 | 380 | 100 | 6 s | 3% |
| 30 nodes, random, with `exact_prices` | 90 | 870 | 100 | 280 s | 3% |

**Leave `exact_prices` off for a large backbone.** A good purchase leaves most links nearly full,
which is where exact prices are slowest. With 300 links, even one exact `solve` of the enlarged
network was stopped after 400 s. **Count the unbuilt links that have offers,** since `buy` also
solves the network with all of them built. With traffic between all nodes, 40 built links and offers
on 32 others took 7 s, 48 and 48 took 19 s, and 76 built links with offers on those and on 60 others
was stopped after a minute. So from about 90 links in all, it can take minutes. A fine tolerance is
slow above 32 links too, as it is for `solve`: 0.000001 took 13 s with 45.

## What's proved
The search and the simplex methods only suggest routes and prices, and aren't proved. The code that
makes a plan from them is. For every plan that `solve` returns, with or without `share_places`:
- The total on a link never exceeds its capacity, and `loads` has those totals.
- Each demand's routes add up to exactly `share` times its amount.
- No routes whatever, with any fractions as their amounts, carry a share above `bound`. So the true
  best share lies between `share` and `bound`.
- `bound` is the sum of each link's capacity times its price. If you change the capacities, the same
  sum still limits the share. So enlarging links that have no price never gets past `bound`.
- If `has_exact_prices` is true, taking any capacity from a link that has a price leaves the best
  share below `bound`.
- The capacity that the plan leaves idle, at its prices, adds up to at most `bound` minus `share`.
  So a dear link can't have much room. That says little of a tiny link, and it doesn't prove that
  the dearest link is a bottleneck.
- `cut_off` lists, in order, exactly the demands above 0 that have no path with capacity on every
  link. If there are any, the share is 0.
- `links_by_price()` has each link that has a price, once, dearest first, with ties by link number.

It's also proved that:
- `solve` always ends. That doesn't say that it ends soon, or with a plan.
- It refuses all the bad input listed above, and names the first link or demand at fault. Its only
  other failure is `:tolerance_out_of_reach`, which only comes after ten million rounds of the
  search, and never with `max_rounds` set.
- A `Fraction`'s `add`, `checked_sub`, `mul` and `compare` are exact.

For `buy`, with or without `share_places`, it's proved that:
- `cost` is the total for the steps, and `network` has just those steps added.
- All that's listed above for a plan holds of its plans. A purchase's is for its `network`, and one
  that's out of reach is for the network with everything bought.
- No purchase that reaches the target, by any routes whatever, costs less than `floor`.
- With up to 32 links or `exact_prices`, the floor equals the cost, so no cheaper purchase reaches the
  target, unless more than 100,000 purchases cost less than the floor. For other problems, nothing is
  proved about how near the cost is to the cheapest, and with large steps it can be many times as much.
- It fails on just the bad input listed above, and names the first link, demand or offer at fault.

It isn't proved that `buy` ends.

Comparing an answer with `share_places` to the same call's answer without it, it's proved that:
- The share is never raised. It's rounded down to that many places, unless that would put the bound
  outside the tolerance or a purchase's plan below its target. Then the plan comes back unrounded.
  A plan from `solve` that ran all of its `max_rounds` is always rounded.
- The routes have the same paths in the same order, and their amounts are in proportion to the share.
  The bound, the prices, `has_exact_prices`, `cut_off` and `rounds` are the same.
- `buy` gives the same steps, cost, floor and network, and agrees on whether the target is in reach.

**Checked on every call.** No answer that breaks one of these comes back, but that's because the code
tests its own answer. If the test failed, it would search on, give up or panic.
- Each route follows real links from its demand's source to its destination.
- The bound is within the tolerance of the share, unless `solve` ran all of its `max_rounds`.
- The bound is 0 if a demand is cut off.
- If `has_exact_prices` is true, some routes carry exactly `bound`, so it's the best share. It's
  always true with `exact_prices`, in an outage and for up to 32 links.
- A purchase's steps are within the offers' limits, and its plan's share is at least the target.
- With any one step fewer, a purchase wouldn't reach the target. And if `buy` says `:out_of_reach`,
  no purchase reaches it. Above 32 links without `exact_prices`, both are only checked for the target
  times 1 plus the tolerance. So there, a network that only just reaches the target may be called
  out of reach, or be sold steps that it doesn't need.

**Only tested:**
- That `solve` reaches the tolerance, and doesn't give up or panic.
- That it takes no more than `max_rounds`, and that a plan that's cut short has a share above 0,
  unless `share_places` rounds it to 0.
- That the simplex method finds exact prices, so that the check above passes. The tests compare them
  with minimum cuts and with rings, in networks full of ties and near ties.
- That where bottlenecks tie, a link that's in all of them is preferred.
- That without `exact_prices`, a few larger networks get prices on their known bottlenecks.
- That if building one link would end an outage, such a link is listed first.
- That in a large network, a part that's at most half full isn't listed before the bottleneck.
- That no route visits a node twice, and that the largest is first.
- That `buy` returns and doesn't panic, and that the floor and the cost keep the limits in rule 3 of
  "Buying capacity". The tests also compare drawn problems with a model that tries every purchase.
- That links of capacity 0 don't change the share, and that among few or many of them, one demand's
  exact prices list a link that helps first. With several demands, that's tested for one hub.
- The times for hubs, unbuilt links, a narrow bottleneck and a choice among 16 links, by the scripts
  in test/. No time is proved.
- That a `Fraction` is in lowest terms, and its printing and `to_float`.

The tests also audit plans for generated networks, with sizes from 0 to 2^63 - 1.
`stet build slow/ladder.stet` makes a test of prices that need over 128 bits, which takes a minute.
