// The links that have capacity, as a network of their own. The others carry nothing, so the search
// leaves them out, and they only get their prices at the end.

import big { Integer }
import ./bound { heights_in, raise_to_climbs }
import ./bundles { Bundles }
import ./layout { Layout }
import ./problem { Demand, Network }
import ./routing { Proposal }
import ./tree { Tree }
import ./whole { Whole, to_short }

// `numbers` has each link's number in the whole network.
pub data Built { network: Network, layout: Layout, numbers: List<Size> }

pub fn Built.new(whole: Network, demands: [Demand]) -> Built {
  var numbers = List<Size>.filled_by(whole.links.size, link => link)
  numbers.retain(link => whole.links[link].capacity > 0)
  network = Network { node_count: whole.node_count, links: numbers.map(link => whole.links[link]) }
  Built { layout: Layout(network, demands), network, numbers }
}

// The same paths, in the whole network.
pub fn Built.renumbered(self, take proposals: List<List<Proposal>>) -> List<List<Proposal>> {
  routing.renumbered(proposals, link => @numbers[link])
}

// The built links' prices by their numbers in the whole network, and none for the other links.
pub fn Built.known_prices(self, whole: Network, prices: [Integer]) -> List<Integer?> {
  var by_link = List<Integer?>.filled(whole.links.size, none)
  for at, link in @numbers { by_link[link] = prices[at] }
  by_link
}

// Prices for the whole network, given those of the built links.
pub fn Built.all_prices(self, whole: Network, layout: Layout, prices: [Integer]) -> List<Integer> {
  complete_prices(whole, layout, @known_prices(whole, prices))
}

// Those of the whole network's bundles that have a built link. They keep their order, and their
// unbuilt links too, which share their price.
pub fn Built.bundles_among(self, all: Bundles) -> Bundles {
  is_built = Set.of(@numbers)
  all.keeping(link => is_built.has(link))
}

// Gives each link that has no price one that's high enough to make no demand's path cheaper, and
// may scale them all. Every demand has to have a path of links that have prices.
pub fn complete_prices(network: Network, layout: Layout, prices: [Integer?]) -> List<Integer> {
  known = prices.map(price => price else Integer.from_int(0))
  if prices.all(price => price is not none) { return known }
  priced = layout.keeping(link => prices[link] is not none)
  short = to_short(known) else return prices_from_heights(network, layout, priced, known)
  prices_from_heights(network, layout, priced, short).map(price => Integer.from_i128(price))
}

// As in bound.stet, a link is priced at the most that it climbs. A node's height could be anything
// from what it saves on the way to the sinks up to what it costs to get there. This adds the two,
// so that a link which is no use without another only gets a part of their price.
fn prices_from_heights<Price: Whole>(
  network: Network,
  layout: Layout,
  priced: Layout,
  known: [Price],
) -> List<Price> {
  var climbs = List.filled(known.size, Price.zero())
  var tree = Tree<Price>.new(layout.node_count), distances = List<List<Price>>()
  for source in layout.sources {
    tree.grow(priced, source, known)
    var heights = heights_in(tree)
    to_sinks = source.sinks.map(sink => tree.costs[sink.node])
    tree.grow_back(priced, source, head_starts(to_sinks), known)
    for node, height in heights_in(tree) { heights[node] = heights[node].plus(height) }
    raise_to_climbs(edit climbs, network.links, heights)
    distances.push(to_sinks.map(distance => distance.plus(distance)))
  }

  // That leaves prices on links to dead ends, which go once the heights are taken from the sinks.
  var lowered = List.filled(known.size, Price.zero())
  for at, source in layout.sources {
    tree.grow_back(layout, source, head_starts(distances[at]), climbs)
    raise_to_climbs(edit lowered, network.links, heights_in(tree))
  }

  lowered
}

// What each distance lacks of the longest.
fn head_starts<Price: Whole>(distances: [Price]) -> List<Price> {
  var longest = Price.zero()
  for distance in distances {
    if longest.is_below(distance) { longest = distance }
  }

  distances.map(distance => longest.minus(distance))
}
