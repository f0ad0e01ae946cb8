// Where all the traffic has the same two ends, its best paths show every bottleneck at once.
//
// More traffic could still cross a link that has room, or go back along a path and undo some of it.
// The nodes that it could get to from the start lie before every bottleneck, and those from which
// it could get to the end lie after every one. So enlarging a link helps just if it leads from the
// first of those sets to the second.

import big { Integer }
import ./bound { heights_in, raise_to_climbs }
import ./built { complete_prices }
import ./fraction { nat }
import ./layout { Layout }
import ./problem { Demand, Link, Network }
import ./tree { Tree }
import ./usable { Usable }
import ./witness { Witness }

// Prices the first bottleneck and the last, so a link that's in all of them is the dearest. The
// layout has to have one pair of ends, and the witness has to carry the best share.
pub fn outermost_prices(
  network: Network,
  demands: [Demand],
  layout: Layout,
  witness: Witness,
) -> List<Integer> {
  residual = residual_network(network, demands, witness)
  (ways, source) = (Layout(residual, demands), layout.sources[0])
  free = List<i128>.filled(residual.links.size, 0)
  var tree = Tree<i128>.new(network.node_count)
  tree.grow(ways, source, free)
  var heights = heights_in(tree)
  tree.grow_back(ways, source, source.sinks.map(_ => i128(0)), free)
  for node, height in heights_in(tree) { heights[node] += height }

  var climbs = List<i128>.filled(network.links.size, 0)
  raise_to_climbs(edit climbs, network.links, heights)
  built = Usable.built(network)
  known = built.known_prices(built.links().map(link => Integer.from_i128(climbs[link])))
  complete_prices(network, layout, known)
}

// The links that have room, and a link back along each step of the paths.
fn residual_network(network: Network, demands: [Demand], witness: Witness) -> Network {
  flow = (copy witness).to_flow(network, demands)
  var links = List<Link>(), steps = Set<(Size, Size)>()
  for at, link in network.links {
    if flow.sizes[at].compare(nat(link.capacity).mul(witness.scale)) < 0 { links.push(link) }
  }

  for portions in flow.portions {
    for portion in portions {
      for at in 0..portion.links.size { _ = steps.add((portion.nodes[at], portion.nodes[at + 1])) }
    }
  }

  for (from, to) in steps { links.push(Link { from: to, to: from, capacity: 1 }) }
  Network { node_count: network.node_count, links }
}
