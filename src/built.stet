// The built links as a network of their own, for `solve` to search, and the prices that the other
// links get at the end. usable.stet says which links each job leaves out.

import big { Integer }
import ./bound { heights_in, raise_to_climbs }
import ./layout { Layout }
import ./problem { Demand, Network }
import ./routing { Proposal }
import ./tree { Tree }
import ./usable { Usable }
import ./whole { Whole, to_short }

// `numbers` has each link's number in the whole network.
pub data Built { network: Network, layout: Layout, usable: Usable, numbers: List<Size> }

pub fn Built.new(whole: Network, demands: [Demand]) -> Built {
  usable = Usable.built(whole)
  numbers = usable.links()
  network = Network { node_count: whole.node_count, links: numbers.map(link => whole.links[link]) }
  Built { layout: Layout(network, demands), network, usable, numbers }
}

// The same paths, in the whole network.
pub fn Built.renumbered(self, take proposals: List<List<Proposal>>) -> List<List<Proposal>> {
  routing.renumbered(proposals, link => @numbers[link])
}

// Prices for the whole network, given those of the built links.
pub fn Built.all_prices(self, whole: Network, layout: Layout, prices: [Integer]) -> List<Integer> {
  complete_prices(whole, layout, @usable.known_prices(prices))
}

// Gives each link that has no price one that's high enough to make no demand's path cheaper, and
// may scale them all. Every demand has to have a path of links that have prices.
pub fn complete_prices(network: Network, layout: Layout, prices: [Integer?]) -> List<Integer> {
  known = prices.map(price => price else Integer.from_int(0))
  if prices.all(price => price is not none) { return known }
  priced = Usable.priced(prices).layout_from(layout)
  short = to_short(known) else return prices_from_heights(network, layout, priced, known)
  prices_from_heights(network, layout, priced, short).map(price => Integer.from_i128(price))
}

// As in bound.stet, a link is priced at the most that it climbs. A node's height could be anything
// from what it saves on the way to the sinks up to what it costs to get there. This adds the two,
// so that a link which is no use without another only gets a part of their price.
fn prices_from_heights<Price: Whole>(
  network: Network,
  layout: Layout,
  priced: Layout,
  known: [Price],
) -> List<Price> {
  var climbs = List.filled(known.size, Price.zero())
  var tree = Tree<Price>.new(layout.node_count), distances = List<List<Price>>()
  for source in layout.sources {
    tree.grow(priced, source, known)
    var heights = heights_in(tree)
    to_sinks = source.sinks.map(sink => tree.costs[sink.node])
    tree.grow_back(priced, source, head_starts(to_sinks), known)
    for node, height in heights_in(tree) { heights[node] = heights[node].plus(height) }
    raise_to_climbs(edit climbs, network.links, heights)
    distances.push(to_sinks.map(distance => distance.plus(distance)))
  }

  // That leaves prices on links to dead ends, which go once the heights are taken from the sinks.
  var lowered = List.filled(known.size, Price.zero())
  for at, source in layout.sources {
    tree.grow_back(layout, source, head_starts(distances[at]), climbs)
    raise_to_climbs(edit lowered, network.links, heights_in(tree))
  }

  lowered
}

// What each distance lacks of the longest.
fn head_starts<Price: Whole>(distances: [Price]) -> List<Price> {
  var longest = Price.zero()
  for distance in distances {
    if longest.is_below(distance) { longest = distance }
  }

  distances.map(distance => longest.minus(distance))
}
