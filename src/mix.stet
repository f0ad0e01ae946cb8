// The paths in the simplex method's mix of columns, each of which sends every demand along its
// cheapest path at some prices. Demands with the same ends have the same paths.

import big { Integer, Nat }
import ./fraction { nat }
import ./layout { Layout }
import ./problem { Demand }
import ./routing { Portion, Proposal, linkless_proposals }
import ./simplex { Part }
import ./tree { Tree }
import ./witness { Witness }

// Its weight and its units are the totals of the parts that use it.
data Path { nodes: List<Size>, links: List<Size>, weight: F64 = 0.0, units: Nat = Nat.zero() }

pub type Mix { by_ends: Map<(Int, Int), List<Path>>, units: Nat }

pub fn Mix.new() -> Mix { Mix { by_ends: Map(), units: Nat.zero() } }

// Adds a part whose column came from these prices.
pub fn Mix.add(edit self, part: Part, edit tree: Tree<Integer>, layout: Layout, prices: [Integer]) {
  @units = @units.add(part.units)
  for source in layout.sources {
    tree.grow(layout, source, prices)
    for sink in Set.of(source.sinks.map(sink => sink.node)) {
      arcs = tree.path_to(layout, sink)
      nodes = source.orient([source.node] + arcs.map(arc => arc.to))
      links = source.orient(arcs.map(arc => arc.link))
      edit paths = @by_ends.get_or_insert((nodes[0], nodes[links.size]), [])
      at = paths.find_where(path => path.links == links) else paths.size
      if at == paths.size { paths.push(Path { nodes, links }) }
      paths[at].weight += part.amount
      paths[at].units = paths[at].units.add(part.units)
    }
  }
}

pub fn Mix.proposals(self, demands: [Demand]) -> List<List<Proposal>> {
  var proposals = linkless_proposals(demands)
  for at, demand in demands {
    if not demand.needs_links() { continue }
    proposals[at] = @by_ends[(demand.from, demand.to)].map(path => {
      Proposal { nodes: path.nodes, links: path.links, weight: path.weight }
    })
  }

  proposals
}

// The exact amounts, if the parts' units are `1 / scale` of every demand.
pub fn Mix.witness(self, demands: [Demand], scale: Nat) -> Witness {
  Witness { portions: demands.map(demand => @portions(demand)), parts: @units, scale }
}

fn Mix.portions(self, demand: Demand) -> List<Portion> {
  amount = nat(demand.amount)
  if amount.is_zero() { return [] }
  if demand.from == demand.to {
    return [Portion { nodes: [demand.from], links: [], size: @units.mul(amount) }]
  }

  @by_ends[(demand.from, demand.to)].map(path => {
    Portion { nodes: path.nodes, links: path.links, size: path.units.mul(amount) }
  })
}
