// Breaks the flow from one source into a few paths for each of its demands.
//
// The search only keeps a total for each arc, since on a mesh nearly every round finds new paths.

import ./layout { Layout, Sink, Source }
import ./routing { Proposal }

data Inflow { from: Size, link: Size, amount: F64 }

// The flow that no path has taken yet, by the node that it enters.
type Remainder { source: Size, inflows: Map<Size, List<Inflow>> }

// A step back from `node`, along the inflow at this position in its list.
data Step { node: Size, inflow: Size }

// Adds paths to `proposals` for each of the source's demands. `flow` has an amount for each arc,
// and gives every sink the share `carried`. The last part of a demand, up to the fraction
// `negligible`, gets no paths of its own, as it would take many tiny ones.
pub fn propose_paths(
  edit proposals: [List<Proposal>],
  layout: Layout,
  source: Source,
  flow: Map<Size, F64>,
  carried: F64,
  negligible: F64,
) {
  var remainder = Remainder { source: source.node, inflows: Map() }
  for at, amount in flow {
    arc = layout.arcs[at]
    remainder.inflows.get_or_insert(arc.to, [])
      .push(Inflow { from: arc.from, link: arc.link, amount })
  }

  // Small demands go first, since a large one's rounding errors could use up all of their flow.
  for sink in source.sinks.sorted_by(sink => sink.amount) {
    needed = carried * sink.amount
    var left = needed

    // Each path but the last uses up the flow on some arc.
    for _ in 0..=flow.size {
      if left <= needed * negligible { break }
      steps = remainder.walk_back(sink.node) else break
      Proposal { nodes, links, weight } = take remainder.take_path(steps, left)
      left -= weight
      proposals[sink.demand].push(Proposal {
        nodes: source.orient(nodes),
        links: source.orient(links),
        weight,
      })
    }
  }
}

// Finds a way back from `sink` to the source that visits no node twice, trying wide inflows first.
fn Remainder.walk_back(self, sink: Size) -> List<Step>? {
  var steps = List<Step>(), seen = Set.of([sink]), node = sink
  while node != @source {
    // A step leads to a new node, of which there are only so many, or else it's a step back.
    decreases (Int.max_value() - seen.size, steps.size)

    if @widest_inflow(node, seen) is some(inflow) {
      steps.push(Step { node, inflow })
      node = @inflows[node][inflow].from
      _ = seen.add(node)
    } else {
      node = (try steps.pop()).node
    }
  }

  steps
}

fn Remainder.widest_inflow(self, node: Size, seen: Set<Size>) -> Size? {
  claim if result is some(at) { not seen.has(@inflows[node][at].from) }

  var widest: Size? = none, width = 0.0
  for at, inflow in try @inflows.get(node) {
    if inflow.amount > width and not seen.has(inflow.from) { (widest, width) = (at, inflow.amount) }
  }

  widest
}

// Takes all that the path can carry, up to `wanted`.
fn Remainder.take_path(edit self, steps: [Step], wanted: F64) -> Proposal {
  var path = Proposal { nodes: [@source], links: [], weight: wanted }
  for step in steps {
    path.weight = min(path.weight, @inflows[step.node][step.inflow].amount)
  }

  for step in reverse steps {
    edit inflow = @inflows[step.node][step.inflow]
    inflow.amount -= path.weight
    path.nodes.push(step.node)
    path.links.push(inflow.link)
  }

  path
}
