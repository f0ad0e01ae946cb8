// The paths in the simplex method's mix of columns, each of which sends every demand along its
// cheapest paths at some prices. Demands with the same ends have the same paths.

import big { Integer, Nat }
import ./blend { Blender, blend_parts }
import ./fraction { nat }
import ./layout { Layout }
import ./problem { Demand }
import ./routing { Portion, Proposal, linkless_proposals }
import ./simplex { Part }
import ./tree { Tree }
import ./witness { Witness }

// Its weight and its units are the totals of the parts that use it.
data Path { nodes: List<Size>, links: List<Size>, weight: F64 = 0.0, units: Nat = Nat.zero() }

pub type Mix { by_ends: Map<(Int, Int), Map<List<Size>, Path>>, units: Nat }

pub fn Mix.new() -> Mix { Mix { by_ends: Map(), units: Nat.zero() } }

// Adds a part whose column came from these prices, and from a blender if it's a blend.
pub fn Mix.add(
  edit self,
  part: Part,
  edit tree: Tree<Integer>,
  layout: Layout,
  prices: [Integer],
  blender: read Blender?,
) {
  parts = if blender is none { 1 } else { blend_parts }
  @units = @units.add(part.units.mul(nat(parts)))
  for source in layout.sources {
    tree.grow(layout, source, prices)
    for sink in Set.of(source.sinks.map(sink => sink.node)) {
      strands = if blender is some(known) { known.strands(source, sink, tree, prices) } else { [] }
      for strand in strands {
        @add_path(strand.path.nodes, strand.path.links, part, strand.parts)
      }

      if strands.is_empty() {
        arcs = tree.path_to(layout, sink)
        nodes = source.orient([source.node] + arcs.map(arc => arc.to))
        @add_path(nodes, source.orient(arcs.map(arc => arc.link)), part, parts)
      }
    }
  }
}

fn Mix.add_path(edit self, nodes: [Size], links: [Size], part: Part, times: Int) {
  edit path = @by_ends.get_or_insert((nodes[0], nodes[links.size]), Map())
    .get_or_insert_by(links, () => Path { nodes, links })
  path.weight += part.amount * F64(times)
  path.units = path.units.add(part.units.mul(nat(times)))
}

pub fn Mix.proposals(self, demands: [Demand]) -> List<List<Proposal>> {
  var proposals = linkless_proposals(demands)
  for at, demand in demands {
    if not demand.needs_links() { continue }
    proposals[at] = @by_ends[(demand.from, demand.to)].map((_, path) => {
      Proposal { nodes: path.nodes, links: path.links, weight: path.weight }
    })
  }

  proposals
}

// The exact amounts, if the parts' units are `1 / scale` of every demand.
pub fn Mix.witness(self, demands: [Demand], scale: Nat) -> Witness {
  Witness { portions: demands.map(demand => @portions(demand)), parts: @units, scale }
}

fn Mix.portions(self, demand: Demand) -> List<Portion> {
  amount = nat(demand.amount)
  if amount.is_zero() { return [] }
  if demand.from == demand.to {
    return [Portion { nodes: [demand.from], links: [], size: @units.mul(amount) }]
  }

  @by_ends[(demand.from, demand.to)].map((_, path) => {
    Portion { nodes: path.nodes, links: path.links, size: path.units.mul(amount) }
  })
}
