// Merging only looks at a path's links.
fn path(take links: List<Size>, weight: F64) -> Proposal { Proposal { nodes: [], links, weight } }

test "a detour moves to the shorter path, even though a link that they share is full" {
  var headroom = Headroom { by_link: [0.0, 5.0, 0.0, 0.0] }
  expect headroom.merge([path([0, 2, 3], 4.0), path([0, 1], 1.0)]) == [path([0, 1], 5.0)]
  expect headroom.by_link == [0.0, 1.0, 4.0, 4.0]
}

test "a path stays where there's no room for all of it" {
  var headroom = Headroom { by_link: [3.0, 0.0, 0.0] }
  expect headroom.merge([path([0], 9.0), path([1], 4.0), path([2], 2.0)])
    == [path([0], 11.0), path([1], 4.0)]
  expect headroom.by_link == [1.0, 0.0, 2.0]
}
