import ./samples { demands_of, one_way }

// Each source's node, whether it's backward, and its number of sinks.
fn grouping(demands: [(Int, Int, Int)]) -> List<(Size, Bool, Size)> {
  Layout(one_way(5, []), demands_of(demands)).sources
    .map(source => (source.node, source.is_backward, source.sinks.size))
}

test "one search serves all that a hub sends, and another all that it receives" {
  (outward, inward) = ([(0, 1, 1), (0, 2, 1), (0, 3, 1)], [(1, 0, 1), (2, 0, 1), (3, 0, 1)])
  expect grouping(outward) == [(0, false, 3)]
  expect grouping(inward) == [(0, true, 3)]
  expect grouping(outward[..] + inward[..]) == [(0, false, 3), (0, true, 3)]
}

test "demands stay with their senders if little would be saved" {
  expect grouping([(0, 1, 1), (1, 2, 1), (2, 3, 1), (4, 3, 1)]).all(source => not source.1)
}
