import ./samples { SmallLink, SmallNode, demands_of, drawn_network, one_way, plain_costs }

test "a tree takes a cheap detour, and stops at its last sink" {
  network = one_way(4, [(0, 2, 1), (0, 1, 1), (1, 2, 1), (2, 3, 1)])
  layout = Layout(network, demands_of([(0, 2, 1), (0, 2, 5), (0, 3, 0)]))
  var tree = Tree<F64>.new(4)
  tree.grow(layout, layout.sources[0], [5.0, 1.0, 1.5, 1.0])
  expect tree.order == [0, 1, 2] and tree.costs[2] == 2.5
  expect layout.arcs[tree.last_arcs[2]].link == 2
  expect not tree.reaches(3)
}

test "a link's load is the total for the sinks beyond it" {
  network = one_way(4, [(0, 1, 1), (1, 2, 1), (0, 3, 1)])
  layout = Layout(network, demands_of([(0, 2, 4), (0, 1, 30), (0, 2, 5)]))
  var tree = Tree<i128>.new(4), inflows = List.filled(4, 7.0), loads = List<(Size, F64)>()
  tree.grow(layout, layout.sources[0], [1, 1, 1])
  tree.carry(
    layout,
    layout.sources[0],
    edit inflows,
    sink => sink.amount,
    (link, load) => { loads.push((link, load)) },
  )

  expect loads == [(1, 9.0), (0, 39.0)] and inflows == [39.0, 39.0, 9.0, 0.0]
}

test "a tree that's reused finds the cheapest paths" (
  links: List<SmallLink>,
  ends: List<(SmallNode, SmallNode)>,
) {
  network = drawn_network(links)
  prices = links.map(link => Int(link.capacity))
  layout = Layout(network, demands_of(ends.map(((from, to)) => (Int(from), Int(to), 1))))
  var tree = Tree<i128>.new(network.node_count)
  for source in layout.sources {
    tree.grow(layout, source, prices.map(price => i128(price)))
    searched = if source.is_backward { network.mirrored() } else { network }
    expected = plain_costs(searched, prices, source.node)
    for sink in source.sinks {
      expect tree.reaches(sink.node) == (expected[sink.node] is not none)
    }

    for node in tree.order[1..] {
      arc = layout.arcs[tree.last_arcs[node]]
      expect tree.costs[node] == expected[node]
      expect arc.to == node and tree.costs[node] == tree.costs[arc.from] + prices[arc.link]
    }
  }
}
