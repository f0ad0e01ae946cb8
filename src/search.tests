import ./samples { demands_of, one_way, two_way }

// Fails unless the search closes in on `best` to within 1%, in no more than `max_rounds`.
fn settle(network: Network, demands: [(Int, Int, Int)], best: F64, max_rounds: Int) -> Search {
  layout = Layout(network, demands_of(demands))
  var search = Search(network, layout, 0.01)
  loop {
    search.run_round(layout)
    expect search.rounds <= max_rounds
    expect search.share <= best * 1.000001 and best <= search.bound * 1.000001
    if search.has_reached(0.01) { return search }
  }
}

test "a demand spreads over unequal paths" {
  _ = settle(one_way(3, [(0, 2, 10), (0, 1, 30), (1, 2, 90)]), [(0, 2, 80)], 0.5, 500)
}

test "demands share a ring" {
  ring = two_way(4, [(0, 1, 10), (1, 2, 10), (2, 3, 10), (3, 0, 10)])
  _ = settle(ring, [(0, 2, 8), (1, 3, 8)], 1.25, 500)
}

test "a small bottleneck is found among large links that are nearly as full" {
  var links: List<(Int, Int, Int)> = [(0, 1, 1_000)]
  var demands: List<(Int, Int, Int)> = [(0, 1, 1)]
  for node in 1..50 {
    links.push((node, node + 1, (1_015 + node) * 1_000_000_000))
    demands.push((node, node + 1, 1_000_000_000))
  }

  prices = settle(one_way(51, links), demands, 1_000.0, 2_500).short_prices()
  expect prices.find_max_by(price => price) == 0
}

test "another round never makes the share worse, or the bound once the search is warm" {
  network = one_way(3, [(0, 2, 10), (0, 1, 30), (1, 2, 90), (0, 1, 7)])
  layout = Layout(network, demands_of([(0, 2, 80), (1, 2, 33)]))
  var search = Search(network, layout, 0.01)
  for _ in 0..200 {
    (share, bound, was_warm) = (search.share, search.bound, search.is_warm)
    search.run_round(layout)
    expect search.share >= share
    if was_warm { expect search.bound <= bound }
  }
}

test "a small link with room to spare is cheaper than a large bottleneck" {
  network = one_way(2, [(0, 1, 400_000), (1, 0, 1_000)])
  demands = [(0, 1, 400_000), (1, 0, 1_000), (0, 1, 100_000), (0, 1, 100_000), (0, 1, 1_000)]
  prices = settle(network, demands, 400.0 / 601.0, 500).short_prices()
  expect prices[0] > prices[1]
}

test "a budget is spent on the link with the lowest fare, until that's full" {
  // The budget buys all 20 of link 1, and then 10 of link 2.
  demands = demands_of([(0, 1, 80)])
  layout = Layout(one_way(2, [(0, 1, 10), (0, 1, 20), (0, 1, 500)]), demands)
  var search = Search.with_budget([10.0, 20.0, 500.0], [0.0, 0.01, 0.08], layout, 0.01)
  while not search.has_reached(0.01) {
    search.run_round(layout)
    expect search.rounds <= 500
  }

  expect search.share <= 0.500001 and 0.499999 <= search.bound
  paths = search.proposals(layout, demands)[0]
  dear_part = paths.filter(path => path.links == [2]).sum(path => path.weight)
  expect (dear_part / paths.sum(path => path.weight) - 0.25).abs() < 0.01
}
