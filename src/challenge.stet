// Settles ties that involve unbuilt links. Those are only priced after the simplex has ended, so
// one can come first though it's in just some of the bottlenecks that tie.

import big { Integer }
import ./allowance { Allowance, round_work }
import ./built { complete_prices }
import ./bundles { Bundles }
import ./layout { Layout }
import ./problem { Demand, Network }
import ./simplex { Simplex }
import ./solver { Solver }
import ./usable { Usable }
import ./whole { as_short }

// The simplex at its end, and the bundles that are its resources, in the order of `links`. `usable`
// has those bundles' links.
pub data Solved { usable: Usable, bundles: Bundles, links: List<Size>, simplex: Simplex }

// While an unbuilt link comes first, this looks for best prices that leave it free, and adds them
// in. The simplex goes on from its end, with just that link added. Even so it can take far longer
// than it took to get there, so its work is limited, by the search's `rounds`.
pub fn Solved.challenge_unbuilt(
  self,
  network: Network,
  demands: [Demand],
  layout: Layout,
  rounds: Int,
  take sums: List<Integer>,
) -> List<Integer> {
  links = [@links.size] + @links
  var highest = sums[dearest(sums)]
  var allowance = Allowance.quarter_of_search(rounds, @usable.layout_from(layout))
  while allowance.work > 0 {
    decreases allowance.work

    // A link that's in every bottleneck would have had the highest price each time.
    first = dearest(sums)
    if @usable.has(first) or sums[first].compare(highest) < 0 { break }

    var wider = copy @bundles
    wider.members.push([first])
    wider_layout = Layout(wider.outline(network), demands)
    rough = whole.as_short(wider.cheapest(link => sums[link]))
    var solver = Solver(wider.capacities(network), demands, wider_layout, rough)
    start = @simplex.with_empty_resource()
    simplex = solver.finish(links, :paths, start, edit allowance) else break
    if not simplex.prices()[0].is_zero() { break }

    prices = complete_prices(network, layout, wider.link_prices(solver.link_prices(links, simplex)))
    for link, price in prices { sums[link] = sums[link].add(price) }
    highest = highest.add(prices[dearest(prices)])
    allowance.work -= max(round_work(layout), 1)
  }

  sums
}

// Of several links with the highest price, this is the first.
pub fn dearest(prices: [Integer]) -> Size {
  var first = 0
  for link, price in prices {
    if price.compare(prices[first]) > 0 { first = link }
  }

  first
}
