import ./samples { one_way }

test "a bundle has the links with the same ends, which may be swapped if they're two-way" {
  var network = one_way(3, [(0, 1, 1), (1, 0, 2), (0, 1, 3), (1, 0, 4), (0, 1, 5), (0, 2, 6)])
  network.links[2].is_two_way = true
  network.links[3].is_two_way = true
  bundles = Bundles(network)
  expect bundles.members == [[0, 4], [1], [2, 3], [5]]
  expect bundles.capacities(network) == [6, 2, 7, 6]
}

test "a bundle's capacity may be too large for one link" {
  network = one_way(2, List.filled(3, (0, 1, Int.max_value())))
  expect Bundles(network).capacities(network) == [3 * i128(Int.max_value())]
}
