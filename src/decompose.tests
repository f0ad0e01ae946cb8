import ./samples { demands_of, one_way }

// Each link is (from, to, flow). Returns the nodes and the weight of each demand's paths.
fn paths_of(links: [(Int, Int, Int)], wanted: [(Int, Int, Int)]) -> List<List<(List<Size>, F64)>> {
  layout = Layout(one_way(5, links), demands_of(wanted))
  var flow = Map<Size, F64>()
  for at, arc in layout.arcs { flow[at] = F64(links[arc.link].2) }
  var proposals = wanted.map(_ => List<Proposal>())
  propose_paths(edit proposals, layout, layout.sources[0], flow, 1.0, 0.001)
  proposals.map(paths => paths.map(path => (path.nodes, path.weight)))
}

test "flow that passes through one sink is left for the next" {
  expect paths_of([(0, 1, 7), (1, 2, 5), (0, 2, 3)], [(0, 2, 8), (0, 1, 2)])
    == [[([0, 1, 2], 5.0), ([0, 2], 3.0)], [([0, 1], 2.0)]]
}

test "flow that goes in a circle is left out" {
  expect paths_of([(0, 1, 4), (1, 2, 9), (2, 3, 9), (3, 1, 9), (1, 4, 4)], [(0, 4, 4)])
    == [[([0, 1, 4], 4.0)]]
}

test "a sliver gets no path" {
  expect paths_of([(0, 1, 1), (1, 2, 1), (0, 2, 9_999)], [(0, 2, 10_000)]) == [[([0, 2], 9_999.0)]]
}

test "a demand that's lost in a larger one's rounding still gets a path" {
  huge = 1 << 62
  expect paths_of([(0, 1, huge + 1), (1, 2, huge)], [(0, 2, huge), (0, 1, 1)])
    == [[([0, 1, 2], F64(huge))], [([0, 1], 1.0)]]
}
