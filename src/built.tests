import ./samples {
  SmallLink, SmallNode, demands_of, drawn_network, one_way, plain_costs, with_ring,
}
import ./problem { Link }

fn completed(network: Network, demands: [Demand], prices: [Integer]) -> List<Integer> {
  Built(network, demands).all_prices(network, Layout(network, demands), prices)
}

test "a link with no capacity is priced like the path that it would replace" {
  network = one_way(3, [(0, 2, 0), (0, 1, 5), (1, 2, 50)])
  unit = Integer.from_int(1).shl(each(0, 300))
  expect completed(network, demands_of([(0, 2, 5)]), [unit.mul_int(7), unit])
    == [16, 14, 2].map(price => unit.mul_int(price))
}

test "the unbuilt links make no path cheaper, and no built link dearer" (
  links: List<SmallLink>,
  ends: List<(SmallNode, SmallNode)>,
) {
  // A built link's price is its capacity, and the even ones aren't built.
  var network = drawn_network(links)
  for edit link in network.links { link.capacity *= link.capacity % 2 }
  network = with_ring(network, 99)
  network.links.push(Link { from: 0, to: 2, capacity: 0 })
  demands = demands_of(ends.map(((from, to)) => (Int(from), Int(to), 1)))
  built = Built(network, demands)
  before = built.network.links.map(link => link.capacity)
  after = completed(network, demands, before.map(price => Integer.from_int(price)))
    .map(price => price.to_int() else panic("the prices are small"))

  for at, link in built.numbers { expect after[link] <= 2 * before[at] }
  for demand in demands {
    expect plain_costs(network, after, demand.from)[demand.to]
      == plain_costs(built.network, before, demand.from)[demand.to].map(cost => 2 * cost)
  }
}
