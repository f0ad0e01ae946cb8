# Notes

## Open questions
None.

## Rules that must always hold
1. No link is given more than its capacity, by even the smallest fraction.
2. Every demand gets exactly the same share of what it asked for.
3. Every route is a real path, from its demand's source to its destination.
4. No plan, however it was found, carries a larger share than the bound.
5. The bound is as close to the share as I asked for, unless I limited the work.
6. The highest prices are on the links that hold the share back. This holds in full for plans with
   `has_exact_prices`, where no other link has a price. Every plan has that with the `exact_prices`
   option, in an outage, or with up to 32 links, where parallel ones count as one. In other plans, a
   link that's only close to being a bottleneck can be first.
7. The bound is the sum of each link's capacity times its price.
8. `solve` always ends.
9. `solve` never gives up on good input before it has run its ten million rounds.
10. If a plan says that its prices are exact, its bound is the best share itself, so taking capacity
    from any link that has a price lowers the best share.
11. What I'm told to buy is within the offers, costs what I'm told, and carries the target without
    overloading any link. Its plan keeps rules 1 to 7 and 10.
12. No purchase that reaches the target, however it was found, costs less than the floor.
13. `buy` changes no plan that's made without offers, and makes none slower.
14. `share_places` never raises the share, and never changes a route's path, a price or what I'm
    told to buy.
15. `share_places` changes no answer that doesn't ask for it, and makes none slower.
16. In an exact problem, I'm told to buy a cheapest order, and the floor equals its cost, whenever at
    most 100,000 purchases cost less than a cheapest one. Every purchase within the limits counts,
    whether or not it reaches the target.
17. Listing unbuilt links, few or many, adds little to the time that exact prices take. To `buy`,
    one that has an offer counts as a real link.

## Other rules
- The same input always gives the same plan.
- `has_exact_prices` is true only in the cases that rule 6 lists, even if another plan's bound
  happens to be the best share. Exact prices don't make the routes exact, so the share may still be
  below the bound.
- A demand for 0 has no routes, and is never cut off. A demand from a node to itself gets its share
  on one route with no links, and doesn't limit the share.
- Parallel links, links from a node to itself and repeated demands are all accepted.
- A link of capacity 0 carries nothing, but can have a price, so it can stand for one that isn't
  built yet. If a demand is cut off, only such links have prices, and not one that the demand can
  get around. They all have the same price, except that if building one link would end the outage,
  such a link is first, with twice the price if it needs that.
- Links of capacity 0 don't change the routes that the search finds. They still count toward the 32
  links of an exact problem.
- A tolerance has six decimal places and is above 0. `max_rounds` is at least 1.
- `share_places`, from 0 to 6, rounds the finished plan's share down, and scales its routes' amounts
  and its loads to match. It leaves the plan as it is if that would put the bound outside the
  tolerance, or a purchase's plan below the target.
- A plan from `solve` that ran all of its `max_rounds` is always rounded, even to 0. Its routes then
  keep their paths, with amounts of 0. One that finished sooner is held to the tolerance.
- An `InputError` names the first link at fault, or if there's none, the first demand.
- A purchase reaches the target if the enlarged network's best share is at least the target. A
  problem is exact with the `exact_prices` option or up to 32 links, where parallel ones count as
  one. Below, m is 1 plus the tolerance, and L(t) is the least cost of a share of t in split steps.
  - No step is wasted, even a free one: with any one step fewer, the target wouldn't be reached.
  - The floor is at least L(target / m). If target × m can be reached, the cost is at most
    L(target × m) plus one step of every offer.
  - Only in a problem that isn't exact, a best share below target × m may count as falling short,
    both for wasted steps and for saying that the target is out of reach.
- The same input always gives the same purchase. If `solve` already carries the target, nothing is
  bought, and if it does with everything bought, the target is never called out of reach.
- `buy` has no limit on rounds. It ignores `max_rounds`, and never gives up after ten million.
- With the default options, `buy` takes minutes at most for a backbone of 100 nodes. With
  `exact_prices` it may take far longer.
- `buy` checks the network and the demands, then each offer, then the target. An offer with several
  faults is refused for the first of these: its link, its step, its cost, its limit, and the
  capacity that it could add.
