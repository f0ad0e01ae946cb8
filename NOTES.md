# Notes

## Open questions
None.

## Rules that must always hold
1. No link is given more than its capacity, by even the smallest fraction.
2. Every demand gets exactly the same share of what it asked for.
3. Every route is a real path, from its demand's source to its destination.
4. No plan, however it was found, carries a larger share than the bound.
5. The bound is as close to the share as I asked for, unless I limited the work.
6. The highest prices are on the links that hold the share back. This holds in full for plans with
   `has_exact_prices`, where no other link has a price. Every plan has that with the `exact_prices`
   option, in an outage, or with up to 32 links, where parallel ones count as one. In other plans, a
   link that's only close to being a bottleneck can be first.
7. The bound is the sum of each link's capacity times its price.
8. `solve` always ends.
9. `solve` never gives up on good input before it has run its ten million rounds.
10. If a plan says that its prices are exact, its bound is the best share itself, so taking capacity
    from any link that has a price lowers the best share.

## Other rules
- The same input always gives the same plan.
- `has_exact_prices` is true only in the cases that rule 6 lists, even if another plan's bound
  happens to be the best share. Exact prices don't make the routes exact, so the share may still be
  below the bound.
- A demand for 0 has no routes, and is never cut off. A demand from a node to itself gets its share
  on one route with no links, and doesn't limit the share.
- Parallel links, links from a node to itself and repeated demands are all accepted.
- A link of capacity 0 carries nothing, but can have a price, so it can stand for one that isn't
  built yet. If a demand is cut off, only such links have prices, and not one that the demand can
  get around. They all have the same price, except that if building one link would end the outage,
  such a link is first, with twice the price if it needs that.
- A tolerance has six decimal places and is above 0. `max_rounds` is at least 1.
- An `InputError` names the first link at fault, or if there's none, the first demand.
