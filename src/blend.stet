// Columns for the simplex method that divide each demand among paths that a search has found.
//
// Where a few links have prices, a great many paths are equally cheap. A column with just one of
// them overfills it, so it would take a column for each path that the traffic needs. A *blend*
// costs the same, but has all the search's paths that are cheapest, in the search's proportions.

import ./layout { Source }
import ./problem { Demand }
import ./routing { Proposal }
import ./tree { PathCost, Tree }

// A blend cuts each demand into this many parts, and counts as that many plain columns.
pub const blend_parts = 1 << 20

// The paths for each pair of ends.
pub type Blender { by_ends: Map<(Int, Int), List<Proposal>> }

pub data Strand { path: read Proposal, parts: Int }

pub fn Blender.new(demands: [Demand], take proposals: List<List<Proposal>>) -> Blender {
  var by_ends = Map<(Int, Int), List<Proposal>>()
  for at, paths in take proposals {
    by_ends.get_or_insert((demands[at].from, demands[at].to), []).append(paths)
  }

  Blender { by_ends }
}

// Divides the parts among the known paths to a sink that are as cheap as the tree's, if any are.
pub fn Blender.strands<Cost: PathCost>(
  self,
  source: Source,
  sink: Size,
  tree: Tree<Cost>,
  prices: [Cost],
) -> List<Strand> {
  ends: (Int, Int) = if source.is_backward { (sink, source.node) } else { (source.node, sink) }
  var strands = List<Strand>(), total = 0.0
  for path in @by_ends[ends] {
    var cost = Cost.zero()
    for link in path.links { cost = cost.plus(prices[link]) }
    if tree.costs[sink].is_below(cost) { continue }
    strands.push(Strand { path, parts: 0 })
    total += path.weight
  }

  // Rounding a small part up could swamp a small link, so the largest takes what's left over.
  largest = strands.find_max_by(strand => strand.path.weight) else return strands
  for edit strand in strands {
    strand.parts = (strand.path.weight / total * F64(blend_parts)).to_int(0, blend_parts)
      else panic("weights are positive and finite")
  }

  strands[largest].parts += blend_parts - strands.sum(strand => strand.parts)
  strands.retain(strand => strand.parts > 0)
  strands
}
