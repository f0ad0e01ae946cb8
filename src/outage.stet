// Demands that the network can't carry any of, and the prices that show it.

import ./bound { Bound, bound_from }
import ./layout { Arc, Layout, are_grouped }
import ./problem { Demand, Link, Network, is_well_formed }
import ./reach { Exits, reached_from }
import ./rules { are_cut_off, can_reach }
import ./tree { Tree }
import ./witness { Witness }

// Returns the positions of the demands that have no path of built links, in order. `find_cure` may
// call this for every unbuilt link, so it does as little as it can for each demand.
pub fn cut_off_demands(network: Network, demands: [Demand], layout: Layout) -> List<Size> {
  proved require is_well_formed(network, demands), are_grouped(demands, layout.sources)
  claim are_cut_off(network, demands, result)

  mirror = network.mirrored()
  (exits, entrances) = (Exits(network), Exits(mirror))
  var is_cut_off = List.filled(demands.size, false)
  for done, source in layout.sources {
    invariant every j in 0..demands.size {
      if is_cut_off[j] { lacks_path(network, demands[j]) }
    }

    invariant every earlier in layout.sources[..done] {
      every sink in earlier.sinks {
        if lacks_path(network, demands[sink.demand]) { is_cut_off[sink.demand] }
      }
    }

    reached = if source.is_backward {
      reached_from(mirror, entrances, source.node)
    } else {
      reached_from(network, exits, source.node)
    }

    prove every sink in source.sinks {
      sink.node < reached.size and reached[sink.node] != lacks_path(network, demands[sink.demand])
    } by {
      reach.mirror_reaches_back(network, mirror, sink.node, source.node)
    }

    for sink in source.sinks {
      if not reached[sink.node] { is_cut_off[sink.demand] = true }
    }
  }

  var cut_off = List<Size>()
  for at in 0..demands.size {
    proof reach.reaches_itself(network, demands[at].from)
    if is_cut_off[at] { cut_off.push(at) }
  }

  cut_off
}

spec fn lacks_path(network: Network, demand: Demand) -> Bool {
  demand.amount > 0 and not can_reach(network, demand.from, demand.to)
}

// The bound of 0, with one price for all the unbuilt links that are in the way. If one of them
// would end the outage by itself, and the tie wouldn't list it first, it gets twice that price.
pub fn outage_bound(network: Network, demands: [Demand], layout: Layout, cut_off: [Size]) -> Bound {
  proved require is_well_formed(network, demands), are_grouped(demands, layout.sources)
  claim result.is_right(network, demands) and result.is_exact

  var prices = prices_in_the_way(network, layout, cut_off)
  priced = List<Size>.filled_by(prices.size, link => link).filter(link => prices[link] > 0)
  cure = find_cure(network, demands, layout, priced)
  if cure is some(link) and link != priced[0] { prices[link] *= 2 }
  bound_from(network, demands, layout, prices, kept: cure)
    .confirmed(network, demands, Witness.empty(demands))
}

// Returns the first of these unbuilt links that would give every demand a path if it were built.
fn find_cure(
  network: Network,
  demands: [Demand],
  layout: Layout,
  take suspects: List<Size>,
) -> Size? {
  proved require is_well_formed(network, demands), are_grouped(demands, layout.sources)

  backward = network.mirrored()
  while not suspects.is_empty() {
    decreases suspects.size

    suspect = suspects.remove(0)
    var mended = copy network
    mended.links[suspect].capacity = 1
    demand = demands[cut_off_demands(mended, demands, layout).first() else return suspect]

    // This demand is still cut off. It rules out all the links that wouldn't give it a path.
    before = reached_from(network, Exits(network), demand.from)
    after = reached_from(backward, Exits(backward), demand.to)
    suspects.retain(at => {
      link = network.links[at]
      (before[link.from] and after[link.to])
        or (link.is_two_way and before[link.to] and after[link.from])
    })
  }

  none
}

// Prices unbuilt links until no demand that's cut off has a free path. Only a link that's on some
// such path gets a price, since building any other wouldn't help.
fn prices_in_the_way(network: Network, layout: Layout, cut_off: [Size]) -> List<i128> {
  proved require every link in network.links {
    0 <= link.from < network.node_count and 0 <= link.to < network.node_count
  }

  is_cut_off = Set.of(cut_off)
  backward = network.mirrored()
  (exits, entrances) = (Exits(network), Exits(backward))
  var prices = List<i128>.filled(network.links.size, 0), tree = Tree<i128>.new(layout.node_count)
  for source in layout.sources {
    reached = if source.is_backward {
      reached_from(backward, entrances, source.node)
    } else {
      reached_from(network, exits, source.node)
    }

    // Each pass but the last prices at least one more link.
    for _ in 0..=network.links.size {
      var has_free_path = false
      tree.grow(layout, source, prices)
      for sink in source.sinks {
        if is_cut_off.has(sink.demand) and tree.reaches(sink.node) and tree.costs[sink.node] == 0 {
          prices[last_way_out(tree.path_to(layout, sink.node), reached)] = 1
          has_free_path = true
        }
      }

      if not has_free_path { break }
    }
  }

  prices
}

// The link by which a path leaves the reached nodes for good. Built links get around any before it.
fn last_way_out(path: [Arc], reached: [Bool]) -> Size {
  (path.last_where(arc => reached[arc.from]) else panic("a path starts at its source")).link
}
