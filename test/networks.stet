// The networks, traffic and offers that several scripts and tests use.

import manyflows { Demand, Link, Network, Offer }
import random

// For each distance in turn, a two-way link from each node to the one that far along. A distance of
// 1 makes a ring.
pub fn spans(node_count: Size, distances: [Int], capacity: Int) -> List<Link> {
  distances.flat_map(distance => List.filled_by(node_count, from => {
    Link { from, to: (from + distance) % node_count, capacity, is_two_way: true }
  }))
}

// A ring of links of 100, and then this many unbuilt links that span three nodes or seven.
pub fn ring(node_count: Size, unbuilt_count: Size, distances: [Int] = [1]) -> Network {
  unbuilt = spans(node_count, [3, 7], 0)
  Network { node_count, links: spans(node_count, distances, 100) + unbuilt[..unbuilt_count] }
}

// A row of one-way links of 100, and then an unbuilt link from each later node back to node 0.
pub fn row_with_ways_back(node_count: Size) -> Network {
  onward = List.filled_by(node_count - 1, from => Link { from, to: from + 1, capacity: 100 })
  back = onward.map(link => Link { from: link.to, to: 0, capacity: 0 })
  Network { node_count, links: onward + back }
}

// A two-way ring, and twice as many links across it, of which some may be one-way.
pub fn draw_backbone(
  edit rng: random.Rng,
  node_count: Size,
  draw_capacity: fn(edit random.Rng) -> Int,
  has_one_way: Bool = false,
) -> Network {
  links = List.filled_by(3 * node_count, at => {
    (from, is_on_ring) = (at % node_count, at < node_count)
    to = (from + 1 + if is_on_ring { 0 } else { rng.below(node_count - 1) }) % node_count
    capacity = draw_capacity(edit rng)
    Link { from, to, capacity, is_two_way: is_on_ring or not has_one_way or rng.below(3) > 0 }
  })

  Network { node_count, links }
}

pub fn draw_usual_capacity(edit rng: random.Rng) -> Int { 100 + rng.below(901) }

// An unbuilt two-way link between every two nodes that aren't joined.
pub fn missing_links(network: Network) -> List<Link> {
  joined = Set.of(network.links.map(link => (max(link.from, link.to), min(link.from, link.to))))
  var links = List<Link>()
  for from in 0..network.node_count {
    for to in 0..from {
      if not joined.has((from, to)) { links.push(Link { from, to, capacity: 0, is_two_way: true }) }
    }
  }

  links
}

pub type Traffic = into_hub | out_of_hub | between_all | across

// `amount` is given each demand's two ends, in order.
pub fn Traffic.demands(
  self,
  node_count: Size,
  hub: Int,
  amount: fn(Int, Int) -> Int,
) -> List<Demand> {
  var demands = List<Demand>()
  for from in 0..node_count {
    for to in 0..node_count {
      is_wanted = match self {
        :into_hub => to == hub and from != hub
        :out_of_hub => from == hub and to != hub
        :between_all => to < from
        :across => from == hub and to == (hub + node_count / 2) % node_count
      }

      if is_wanted { demands.push(Demand { from, to, amount: amount(from, to) }) }
    }
  }

  demands
}

// Each other node sends 10 to node 0.
pub fn into_hub(node_count: Size) -> List<Demand> {
  Traffic.into_hub.demands(node_count, 0, (_, _) => 10)
}

// Each node sends 1 to each other node, in order of source and then of destination.
pub fn all_pairs(node_count: Size) -> List<Demand> {
  List
    .filled_by(node_count * node_count, at => {
      Demand { from: at / node_count, to: at % node_count, amount: 1 }
    })
    .filter(Demand.needs_links)
}

// One step of 100 on each of these links. The costs go round from 10 to 16, and `shift` says how
// far round they start.
pub fn offers_on(network: Network, is_offered: fn(Link) -> Bool, shift: Int = 0) -> List<Offer> {
  var offers = List<Offer>()
  for at, link in network.links {
    if is_offered(link) {
      offers.push(Offer { link: at, step: 100, cost: 10 + (shift + offers.size) % 7, limit: 1 })
    }
  }

  offers
}
