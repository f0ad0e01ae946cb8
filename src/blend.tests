import ./layout { Layout }
import ./samples { demands_of, one_way }

// Three parallel links, of which a search used the first two. Returns each strand's link and parts.
fn strands_at(prices: [i128]) -> List<(Size, Int)> {
  demands = demands_of([(0, 1, 5)])
  layout = Layout(one_way(2, [(0, 1, 9); 3]), demands)
  blender = Blender(demands, [
    [
      Proposal { nodes: [0, 1], links: [0], weight: 1.0 },
      Proposal { nodes: [0, 1], links: [1], weight: 2.0 },
    ],
  ])

  var tree = Tree<i128>.new(2)
  tree.grow(layout, layout.sources[0], prices)
  blender.strands(layout.sources[0], 1, tree, prices)
    .map(strand => (strand.path.links[0], strand.parts))
}

test "a blend has all of a demand, on the known paths that are cheapest" {
  expect strands_at([4, 4, 4]) == [(0, blend_parts / 3), (1, blend_parts - blend_parts / 3)]
  expect strands_at([4, 5, 4]) == [(0, blend_parts)]
  expect strands_at([4, 4, 3]).is_empty()
}
