# Notes

## Open questions
- How exactly must rule 6 hold on a large network? Telling a bottleneck from a near tie takes an
  exact solution, which costs far more than the search there. Above 32 links that work is limited,
  to keep the speed, so a link that's close to being a bottleneck can still be first. Take 20
  parallel links of 400 on each of the hops 0-1, 1-2 and 2-3, a link of 1 from 1 to 3, and a demand
  from 0 to 3. The tiny link is first, and enlarging it gains nothing. The alternative is an option
  that lifts the limit.
- Should `links_by_price()` start with a link that helps by itself, even if it's not the dearest?
  With several demands the prices can't always say so. Take links of 2 from 0 to 3, 3 to 1, 1 to 0
  and 0 to 2, a two-way one between 1 and 2, and demands of 2 from 0 to 1 and from 1 to 2. Four links
  tie, and only the last two help alone. The alternative is a separate list of such links.
- SPEC.md doesn't say what happens if the search can't reach the tolerance. After ten million rounds
  `solve` fails, since returning a looser plan would break rule 5.
- May nodes be numbered sparsely, as by their ids elsewhere? Here every number below `node_count`
  takes memory, so a count of 2^40 runs out of it. The alternative is to renumber them on the way in.
- SPEC.md speaks of a "fraction" of the demands, and doesn't say whether it stops at 1. It doesn't
  here: a share of 3/2 tells a planner that every demand could grow by half.
- SPEC.md doesn't say whether a link runs one way or both. A link is one-way unless it's marked
  two-way, and then both directions share its one capacity.

## Rules that must always hold
1. No link is given more than its capacity, by even the smallest fraction.
2. Every demand gets exactly the same share of what it asked for.
3. Every route is a real path, from its demand's source to its destination.
4. No plan, however it was found, carries a larger share than the bound.
5. The bound is as close to the share as I asked for, unless I limited the work.
6. The highest prices are on the links that hold the share back.
7. The bound is the sum of each link's capacity times its price.
8. `solve` always ends.

## Other rules
- The same input always gives the same plan.
- A demand for 0 has no routes, and is never cut off. A demand from a node to itself gets its share
  on one route with no links, and doesn't limit the share.
- Parallel links, links from a node to itself and repeated demands are all accepted.
- A link of capacity 0 carries nothing, but can have a price, so it can stand for one that isn't
  built yet. If a demand is cut off, only such links have prices, and not one that the demand can
  get around. They all have the same price, except that if building one link would end the outage,
  such a link is first, with twice the price if it needs that.
- A tolerance has six decimal places and is above 0. `max_rounds` is at least 1.
- An `InputError` names the first link at fault, or if there's none, the first demand.
