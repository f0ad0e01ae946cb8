// Short ways to write networks and demands in tests.

import ./problem { Demand, Link, Network }

// Each link is (from, to, capacity).
pub fn one_way(node_count: Size, links: [(Int, Int, Int)]) -> Network {
  Network { node_count, links: links.map(((from, to, capacity)) => Link { from, to, capacity }) }
}

pub fn two_way(node_count: Size, links: [(Int, Int, Int)]) -> Network {
  var network = one_way(node_count, links)
  for edit link in network.links { link.is_two_way = true }
  network
}

// Each demand is (from, to, amount).
pub fn demands_of(demands: [(Int, Int, Int)]) -> List<Demand> {
  demands.map(((from, to, amount)) => Demand { from, to, amount })
}
