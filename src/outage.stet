// Demands that the network can't carry any of, and the prices that show it. A link is *closed* if
// its capacity is 0.

import ./layout { Layout }
import ./problem { Network }
import ./tree { Tree }

// Returns the positions of the demands that have no path of open links, in order.
pub fn cut_off_demands(network: Network, layout: Layout) -> List<Size> {
  closed_counts = network.links.map(link => Int(link.capacity == 0))
  var tree = Tree<Int>.new(layout.node_count), cut_off = List<Size>()
  for source in layout.sources {
    tree.grow(layout, source, closed_counts)
    for sink in source.sinks {
      if not tree.reaches(sink.node) or tree.costs[sink.node] > 0 { cut_off.push(sink.demand) }
    }
  }

  cut_off.sort()
  cut_off
}

// Prices closed links until no demand that's cut off has a free path. Only a link that's on some
// such path gets a price, since opening any other wouldn't help.
pub fn outage_prices(network: Network, layout: Layout, cut_off: [Size]) -> List<i128> {
  is_cut_off = Set.of(cut_off)
  var prices = List<i128>.filled(network.links.size, 0), tree = Tree<i128>.new(layout.node_count)
  for source in layout.sources {
    var has_free_path = true
    while has_free_path {
      has_free_path = false
      tree.grow(layout, source, prices)
      for sink in source.sinks {
        if is_cut_off.has(sink.demand) and tree.reaches(sink.node) and tree.costs[sink.node] == 0 {
          prices[first_closed_link(network, layout, tree, sink.node)] = 1
          has_free_path = true
        }
      }
    }
  }

  prices
}

fn first_closed_link(network: Network, layout: Layout, tree: Tree<i128>, sink: Size) -> Size {
  var first: Size? = none, node = sink
  while node != tree.order[0] {
    arc = layout.arcs[tree.last_arcs[node]]
    if network.links[arc.link].capacity == 0 { first = arc.link }
    node = arc.from
  }

  first else panic("every path of a demand that's cut off has a closed link")
}
