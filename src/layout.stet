// A problem that's arranged for searching: links by the node that they leave, and demands by their
// source, so that one search for cheapest paths serves all of a source's demands.

import ./problem { Demand, Network }

// One direction of a link.
pub data Arc { from: Size, to: Size, link: Size }

// A demand that needs links, and its position among all the demands.
pub data Sink { node: Size, amount: F64, demand: Size }
pub data Source { node: Size, sinks: List<Sink> }

// The arcs that leave node `n` are `arcs[first_arc[n]..first_arc[n + 1]]`.
pub data Layout { node_count: Size, arcs: List<Arc>, first_arc: List<Size>, sources: List<Source> }

pub fn Layout.new(network: Network, demands: [Demand]) -> Layout {
  var arcs = List<Arc>()
  for at, link in network.links {
    arcs.push(Arc { from: link.from, to: link.to, link: at })
    if link.is_two_way { arcs.push(Arc { from: link.to, to: link.from, link: at }) }
  }

  arcs.sort_by_int(arc => arc.from)
  first_arc = List<Size>.filled_by(network.node_count + 1, node => {
    arcs.partition_point(arc => arc.from < node)
  })

  Layout { node_count: network.node_count, arcs, first_arc, sources: group_by_source(demands) }
}

fn group_by_source(demands: [Demand]) -> List<Source> {
  var sources = Map<Size, Source>()
  for at, demand in demands {
    if not demand.needs_links() { continue }
    edit source = sources.get_or_insert(demand.from, Source { node: demand.from, sinks: [] })
    source.sinks.push(Sink { node: demand.to, amount: F64(demand.amount), demand: at })
  }

  sources.values()
}
