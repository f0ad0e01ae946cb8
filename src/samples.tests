// Short ways to write networks and demands in tests.

import ./offers { Offer }
import ./problem { Demand, Link, Network }

// Each link is (from, to, capacity).
pub fn one_way(node_count: Size, links: [(Int, Int, Int)]) -> Network {
  Network { node_count, links: links.map(((from, to, capacity)) => Link { from, to, capacity }) }
}

pub fn two_way(node_count: Size, links: [(Int, Int, Int)]) -> Network {
  var network = one_way(node_count, links)
  for edit link in network.links { link.is_two_way = true }
  network
}

// Each demand is (from, to, amount).
pub fn demands_of(demands: [(Int, Int, Int)]) -> List<Demand> {
  demands.map(((from, to, amount)) => Demand { from, to, amount })
}

// Each offer is (link, step, cost, limit).
pub fn offers_of(offers: [(Int, Int, Int, Int)]) -> List<Offer> {
  offers.map(((link, step, cost, limit)) => Offer { link, step, cost, limit })
}

// A one-way link from each node to the next, with these capacities, and from the last to the first.
pub fn ring_of(capacities: [Int]) -> List<Link> {
  List.filled_by(capacities.size, from => {
    Link { from, to: (from + 1) % capacities.size, capacity: capacities[from] }
  })
}

// Without this, most generated networks would leave some demand cut off.
pub fn with_ring(take network: Network, capacity: Int) -> Network {
  network.links.append(ring_of(List.filled(network.node_count, capacity)))
  network
}

// Two links in a row, and one around them that isn't built.
pub fn row() -> Network { one_way(3, [(0, 1, 10), (1, 2, 10), (0, 2, 0)]) }

// The demo's network and traffic.
pub fn six_cities() -> (Network, List<Demand>) {
  network = two_way(6, [
    (0, 1, 200),
    (0, 2, 400),
    (1, 3, 100),
    (2, 3, 200),
    (1, 4, 100),
    (3, 4, 200),
    (3, 5, 100),
    (4, 5, 40),
  ])

  (network, demands_of([(0, 3, 250), (0, 4, 120), (2, 5, 110), (1, 5, 100)]))
}

// Three hops in a row, each of `width` two-link paths, and a tiny link around the last two hops.
pub fn fabric(width: Size) -> Network {
  var links: List<(Int, Int, Int)> = [(1, 3, 1)]
  for path in 0..3 * width {
    links.extend([(path / width, 4 + path, 400), (4 + path, path / width + 1, 400)])
  }

  one_way(4 + 3 * width, links)
}

// Generated tests take these. With so few nodes, links and demands often overlap.
const small_node_count = 5

pub type SmallNode = Int where 0 <= it < small_node_count

pub data SmallLink { from: SmallNode, to: SmallNode, capacity: u8, is_two_way: Bool }

pub type SmallDemand = (SmallNode, SmallNode, u8)

pub fn drawn_network(links: [SmallLink]) -> Network {
  Network {
    node_count: small_node_count,
    links: links.map(link => {
      Link { from: link.from, to: link.to, capacity: link.capacity, is_two_way: link.is_two_way }
    }),
  }
}

// The first demand is always one that needs the network.
pub fn drawn_demands(wanted: [SmallDemand]) -> List<Demand> {
  demands_of([(0, 3, 7)]) + wanted.map(((from, to, amount)) => Demand { from, to, amount })
}

// The cost of the cheapest path to each node, if it has one, by Bellman and Ford's method.
pub fn plain_costs(network: Network, prices: [Int], from: Int) -> List<Int?> {
  var costs = List<Int?>.filled(network.node_count, none)
  costs[from] = 0
  for _ in 0..network.node_count {
    for at, link in network.links {
      extend_path(edit costs, link.from, link.to, prices[at])
      if link.is_two_way { extend_path(edit costs, link.to, link.from, prices[at]) }
    }
  }

  costs
}

fn extend_path(edit costs: [Int?], from: Int, to: Int, price: Int) {
  cost = (costs[from] else return) + price
  costs[to] = min(cost, costs[to] else cost)
}
