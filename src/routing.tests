import ./samples { demands_of, one_way }

fn direct(link: Size, weight: F64) -> Proposal { Proposal { nodes: [0, 1], links: [link], weight } }

test "demands that meet on a link share it in proportion" {
  network = one_way(3, [(0, 1, 100), (1, 2, 10)])
  routing = fill(network, demands_of([(0, 2, 20), (1, 2, 10)]), [
    [Proposal { nodes: [0, 1, 2], links: [0, 1], weight: 7.0 }],
    [Proposal { nodes: [1, 2], links: [1], weight: 0.1 }],
  ])

  expect routing.share == Fraction(1, 3)
  expect routing.routes.map(routes => routes[0].amount) == [Fraction(20, 3), Fraction(10, 3)]
  expect routing.loads == [Fraction(20, 3), Fraction(10)]
}

test "a demand is split by weight, with the largest route first" {
  network = one_way(2, [(0, 1, 10), (0, 1, 60)])
  routing = fill(network, demands_of([(0, 1, 8)]), [[direct(0, 1.0), direct(1, 3.0)]])
  expect routing.share == Fraction(5)
  expect routing.routes[0].map(route => route.amount) == [Fraction(30), Fraction(10)]
}

test "a sliver on a tiny link is dropped, and doesn't hold the share back" {
  huge = Int.max_value()
  network = one_way(2, [(0, 1, 1), (0, 1, huge)])
  routing = fill(network, demands_of([(0, 1, huge)]), [[direct(0, 1.0), direct(1, F64(huge))]])
  expect routing.share == Fraction(1) and routing.routes[0].size == 1
}

test "a path has to follow the links from the source to the destination" {
  network = one_way(3, [(0, 1, 1), (1, 2, 1), (2, 0, 1)])
  demand = Demand { from: 0, to: 2, amount: 1 }
  expect follows_links(network, demand, [0, 1, 2], [0, 1])
  expect not follows_links(network, demand, [0, 2], [2])
  expect not follows_links(network, demand, [0, 1], [0])
  expect not follows_links(network, demand, [1, 2], [1])
  expect not follows_links(network, demand, [0, 2], [3])
  expect not follows_links(network, demand, [], [])
}
