// Settles ties among the bottlenecks, so that the link that's listed first is worth enlarging.

import big { Integer }
import ./allowance { Allowance }
import ./simplex { Simplex }
import ./solver { Columns, Solver }

// Returns the best prices, given the first solution for these links.
//
// Where cuts tie, only a link that's in all of them is worth enlarging by itself. So this goes on
// to find the best prices that most avoid the dearest links, and adds them in, until the link that
// comes first has stood up to that, or it's been tried and no link could.
pub fn settle_ties(
  edit solver: Solver,
  take links: List<Size>,
  columns: Columns,
  first: Simplex,
  edit allowance: Allowance,
) -> List<Integer> {
  var sums = solver.link_prices(links, first), challenged = Set<Size>()
  if not first.may_have_ties() { return sums }

  var always_priced = links.filter(link => not sums[link].is_zero())
  for _ in 0..links.size {
    // Dearest first, with ties by number, as the plan will list them.
    links.sort()
    links.sort_with((a, b) => sums[a].compare(sums[b]) > 0)
    was_challenged = not challenged.add(links[0])
    if was_challenged and (always_priced.has(links[0]) or always_priced.is_empty()) { break }
    simplex = solver.finish(links, columns, solver.start(links, columns), edit allowance) else break
    other = solver.link_prices(links, simplex)
    for link, price in other { sums[link] = sums[link].add(price) }
    always_priced.retain(link => not other[link].is_zero())
  }

  sums
}
