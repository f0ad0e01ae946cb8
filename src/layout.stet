// A problem that's arranged for searching: links by the node that they leave, and demands by an end
// that they share, so that one search for cheapest paths serves all of them.

import ./problem { Demand, Network }

// One direction of a link, as a search crosses it. A backward search goes against the traffic.
pub data Arc { from: Size, to: Size, link: Size }

// The far end of a demand that needs links, and its position among all the demands.
pub data Sink { node: Size, amount: F64, demand: Size }

// Where a search starts. A backward one starts where its demands end, and its sinks are their
// senders.
pub data Source { node: Size, sinks: List<Sink>, is_backward: Bool = false }

// The forward arcs come first, and then as many backward ones. Those that leave node `n` are
// `arcs[first_arc[n]..first_arc[n + 1]]`, where `n` is offset by `node_count` for backward ones.
pub data Layout { node_count: Size, arcs: List<Arc>, first_arc: List<Size>, sources: List<Source> }

// The sinks are just the demands that need links, each under a source at its other end.
pub spec fn are_grouped(demands: [Demand], sources: [Source]) -> Bool {
  (every source in sources { source.is_true_to(demands) })
    and (every j in 0..demands.size {
      if demands[j].needs_links() {
        any source in sources { source.has_demand(j) }
      }
    })
}

// Each sink names a demand that needs links, and whose ends are the source's node and the sink's.
spec fn Source.is_true_to(self, demands: [Demand]) -> Bool {
  every sink in @sinks {
    demands.get(sink.demand) is some(demand)
      and demand.needs_links()
      and demand.from == (if @is_backward { sink.node } else { @node })
      and demand.to == (if @is_backward { @node } else { sink.node })
  }
}

spec fn Source.has_demand(self, demand: Int) -> Bool {
  any sink in @sinks { sink.demand == demand }
}

pub fn Layout.new(network: Network, demands: [Demand]) -> Layout {
  claim are_grouped(demands, result.sources)

  var forward = List<Arc>()
  for at, link in network.links {
    forward.push(Arc { from: link.from, to: link.to, link: at })
    if link.is_two_way { forward.push(Arc { from: link.to, to: link.from, link: at }) }
  }

  var backward = forward.map(arc => Arc { ..arc, from: arc.to, to: arc.from })
  forward.sort_by_int(arc => arc.from)
  backward.sort_by_int(arc => arc.from)
  node_count = network.node_count
  first_arc = List<Size>.filled_by(2 * node_count + 1, node => if node < node_count {
    forward.partition_point(arc => arc.from < node)
  } else {
    forward.size + backward.partition_point(arc => arc.from < node - node_count)
  })

  Layout {
    node_count,
    arcs: forward + backward,
    first_arc,
    sources: sources_of(node_count, demands),
  }
}

// Whether all the demands that need links have the same start and the same end.
pub fn Layout.has_one_pair(self) -> Bool {
  [source] = @sources else return false
  source.sinks.all(sink => sink.node == source.sinks[0].node)
}

// The arcs that a search from this source can cross.
pub fn Layout.arcs_for(self, source: Source) -> [Arc] {
  middle = @first_arc[@node_count]
  if source.is_backward { @arcs[middle..] } else { @arcs[..middle] }
}

// Puts the nodes or the links of a path from the source in the order that the traffic takes.
pub fn Source.orient(self, take path: List<Size>) -> List<Size> {
  if @is_backward { path.reverse() }
  path
}

// Each source costs a search in every round. So demands are grouped by their destinations, or each
// by its busier end, if that takes under two thirds as many as grouping them by their senders.
fn sources_of(node_count: Size, demands: [Demand]) -> List<Source> {
  var sent = List.filled(node_count, 0), received = List.filled(node_count, 0)
  for (from, to) in Set.of(
    demands.filter(Demand.needs_links).map(demand => (demand.from, demand.to))
  ) {
    sent[from] += 1
    received[to] += 1
  }

  by_sender = group(demands, _ => false)
  by_destination = group(demands, _ => true)
  by_busier_end = group(demands, demand => received[demand.to] > sent[demand.from])
  fewer = if by_destination.size <= by_busier_end.size { by_destination } else { by_busier_end }
  if 3 * fewer.size < 2 * by_sender.size { fewer } else { by_sender }
}

fn group(demands: [Demand], goes_backward: fn(Demand) -> Bool) -> List<Source> {
  claim are_grouped(demands, result)

  var sources = Map<(Size, Bool), Source>()
  for at, demand in demands {
    invariant every key, source in sources {
      key == (source.node, source.is_backward) and source.is_true_to(demands)
    }

    invariant every j in 0..at {
      if demands[j].needs_links() {
        any _, source in sources { source.has_demand(j) }
      }
    }

    if not demand.needs_links() { continue }
    is_backward = goes_backward(demand)
    (node, far_end) = if is_backward { (demand.to, demand.from) } else { (demand.from, demand.to) }
    edit source =
      sources.get_or_insert((node, is_backward), Source { node, sinks: [], is_backward })
    source.sinks.push(Sink { node: far_end, amount: F64(demand.amount), demand: at })
  }

  sources.values()
}
