import ./samples { demands_of, one_way }

test "a demand is cut off by an unbuilt link, a link that runs the wrong way, or none" {
  network = one_way(5, [(0, 1, 5), (1, 2, 0), (3, 0, 5)])
  demands = demands_of([(0, 4, 1), (3, 2, 1), (0, 1, 1), (0, 3, 1), (0, 2, 0), (4, 4, 1)])
  expect cut_off_demands(network, demands, Layout(network, demands)) == [0, 1, 3]
}

test "each unbuilt link that would let a demand through gets a price, and a dead end doesn't" {
  network = one_way(5, [(0, 1, 5), (1, 2, 0), (0, 3, 0), (3, 2, 5), (0, 4, 0)])
  expect prices_in_the_way(network, Layout(network, demands_of([(0, 2, 1)])), [0])
    == [0, 1, 1, 0, 0]
}
