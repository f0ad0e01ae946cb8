import ./samples { demands_of, offers_of, one_way }

// Links 0 and 3 are parallel.
const network = one_way(3, [(1, 2, 0), (0, 1, 5), (0, 2, 0), (1, 2, 50), (2, 0, 0)])

test "an unbuilt link is only usable if a step of it can be bought" {
  expect Usable.built(network).links() == [1, 3]
  usable = Usable.built_or_offered(network, offers_of([(2, 1, 1, 1), (4, 1, 0, 0)]))
  expect usable.links() == [1, 2, 3] and usable.left_out() == [0, 4]
}

test "the usable links keep their numbers, and their bundles keep their order" {
  usable = Usable.built(network)
  layout = usable.layout_from(Layout(network, demands_of([(0, 2, 1)])))
  expect layout.arcs_for(layout.sources[0]).map(arc => arc.link) == [1, 3]
  expect usable.bundles_from(Bundles(network)).members == [[0, 3], [1]]
}
