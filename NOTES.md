# Notes

## Open questions
None.

## Rules that must always hold
1. No link is given more than its capacity, by even the smallest fraction.
2. Every demand gets exactly the same share of what it asked for.
3. Every route is a real path, from its demand's source to its destination.
4. The bound is the sum of each link's capacity times its price, and no plan, however it was found,
   carries a larger share.
5. The bound is as close to the share as I asked for, unless I limited the work.
6. The highest prices are on the links that hold the share back. If a plan has `has_exact_prices`,
   its bound is the best share itself, so taking capacity from any link that has a price lowers the
   best share. Every plan has that with the `exact_prices` option, in an outage, or with up to 32
   links, where parallel ones count as one. In other plans, a link that's only close to being a
   bottleneck can be first.
7. `solve` always ends, and never gives up on good input before it has run its ten million rounds.
8. What I'm told to buy is within the offers, costs what I'm told, and carries the target without
   overloading any link. Its plan keeps rules 1 to 6.
9. No purchase that reaches the target, however it was found, costs less than the floor.
10. In an exact problem, I'm told to buy a cheapest order, and the floor equals its cost, whenever
    at most 100,000 purchases cost less than a cheapest one. Every purchase within the limits
    counts, whether or not it reaches the target.
11. `share_places` never raises the share, and never changes a route's path, a price or what I'm
    told to buy.
12. Listing unbuilt links, few or many, adds little to the time that exact prices take. To `buy`,
    one that has an offer counts as a real link.

## Other rules
- The same input always gives the same plan, or the same purchase.
- `has_exact_prices` is true only in the cases that rule 6 lists, even if another plan's bound
  happens to be the best share.
- A demand for 0 has no routes, and is never cut off. A demand from a node to itself gets its share
  on one route with no links, and doesn't limit the share.
- Parallel links, links from a node to itself and repeated demands are all accepted.
- Unbuilt links don't change the routes that the search finds.
- If a demand is cut off, only unbuilt links have prices, and not one that the demand can get
  around. They all have the same price, except that if building one link would end the outage, such
  a link is first, with twice the price if it needs that.
- If `solve` already carries the target, nothing is bought, and if it does with everything bought,
  the target is never called out of reach.
- With the default options, `buy` takes minutes at most for a backbone of 100 nodes.
- An `InputError` names the first link at fault, or if there's none, the first demand.
- An offer with several faults is refused for the first of these: its link, its step, its cost, its
  limit, and the capacity that it could add.
