// Demands that the network can't carry any of, and the prices that show it. A link is *closed* if
// its capacity is 0.

import ./layout { Arc, Layout }
import ./problem { Demand, Network, is_well_formed }
import ./reach { Exits, reached_from }
import ./rules { are_cut_off, can_reach }
import ./tree { Tree }

// Returns the positions of the demands that have no path of open links, in order.
pub fn cut_off_demands(network: Network, demands: [Demand]) -> List<Size> {
  proved require is_well_formed(network, demands)
  claim are_cut_off(network, demands, result)

  has_path = find_paths(network, demands)
  var cut_off = List<Size>()
  for at, demand in demands {
    if demand.amount > 0 and not has_path[at] { cut_off.push(at) }
  }

  cut_off
}

// Returns whether each demand has a path of open links.
fn find_paths(network: Network, demands: [Demand]) -> List<Bool> {
  proved require is_well_formed(network, demands)
  claim result.size == demands.size
  claim every j in 0..demands.size {
    result[j] == can_reach(network, demands[j].from, demands[j].to)
  }

  // In this order, one search serves all of a source's demands.
  var order = List<Size>.filled_by(demands.size, at => at)
  order.sort_by_int(at => demands[at].from)

  exits = Exits(network)
  var has_path = List.filled(demands.size, false), source = -1, reached = List<Bool>()
  for done, at in order {
    invariant every n in 0..reached.size { reached[n] == can_reach(network, source, n) }
    invariant every j in order[..done] {
      j < demands.size and has_path[j] == can_reach(network, demands[j].from, demands[j].to)
    }

    if demands[at].from != source {
      source = demands[at].from
      reached = reached_from(network, exits, source)
    }

    has_path[at] = reached[demands[at].to]
  }

  has_path
}

// Prices closed links until no demand that's cut off has a free path. Only a link that's on some
// such path gets a price, since opening any other wouldn't help.
pub fn outage_prices(network: Network, layout: Layout, cut_off: [Size]) -> List<i128> {
  proved require every link in network.links { 0 <= link.to < network.node_count }

  is_cut_off = Set.of(cut_off)
  exits = Exits(network)
  var prices = List<i128>.filled(network.links.size, 0), tree = Tree<i128>.new(layout.node_count)
  for source in layout.sources {
    reached = reached_from(network, exits, source.node)

    // Each pass but the last prices at least one more link.
    for _ in 0..=network.links.size {
      var has_free_path = false
      tree.grow(layout, source, prices)
      for sink in source.sinks {
        if is_cut_off.has(sink.demand) and tree.reaches(sink.node) and tree.costs[sink.node] == 0 {
          prices[last_way_out(tree.path_to(layout, sink.node), reached)] = 1
          has_free_path = true
        }
      }

      if not has_free_path { break }
    }
  }

  prices
}

// The link by which a path leaves the reached nodes for good. Open links get around any before it.
fn last_way_out(path: [Arc], reached: [Bool]) -> Size {
  (path.last_where(arc => reached[arc.from]) else panic("a path starts at its source")).link
}
