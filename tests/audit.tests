// Audits plans for generated networks as a user could, with only the package's public names.

import graph
import manyflows { Demand, Fraction, Link, Network, Options, solve }
import random
import ../src/samples { with_ring }
import ../test/shares { brackets }
import ./checks { audit_prices, audit_routes }

const node_count = 6

type Node = Int where 0 <= it < node_count
type Magnitude = Int where 0 <= it <= 54

// The size is shifted left by the magnitude, in the tests that use it.
data Pair { from: Node, to: Node, size: u8, magnitude: Magnitude, is_two_way: Bool }

type FewPairs = List<Pair> where it.size <= 12

fn network_from(pairs: [Pair], is_shifted: Bool) -> Network {
  links = pairs.map(pair => {
    Link {
      from: pair.from,
      to: pair.to,
      capacity: size_of(pair, is_shifted),
      is_two_way: pair.is_two_way,
    }
  })

  Network { node_count, links }
}

// The first demand is always one that needs the network.
fn demands_from(pairs: [Pair], is_shifted: Bool) -> List<Demand> {
  others =
    pairs.map(pair => Demand { from: pair.from, to: pair.to, amount: size_of(pair, is_shifted) })
  [Demand { from: 0, to: 3, amount: 7 }] + others
}

fn size_of(pair: Pair, is_shifted: Bool) -> Int {
  if is_shifted { Int(pair.size) << pair.magnitude } else { pair.size }
}

fn audit(network: Network, demands: [Demand]) {
  plan = solve(network, demands, Options { tolerance: 0.05 })
  audit_routes(network, demands, plan)
  audit_prices(network, demands, plan)
  expect plan.bound.compare(plan.share.mul(Fraction(105, 100))) <= 0
  expect plan.share.is_zero() == not plan.cut_off.is_empty()
}

test "any network's plan passes the audit" (links: List<Pair>, demands: List<Pair>) {
  audit(network_from(links, false), demands_from(demands, false))
}

test "turning every link and demand around changes neither the bound nor what's cut off" (
  links: FewPairs,
  wanted: FewPairs,
  sites: [u8; 5],
  has_ring: Bool,
) {
  // Node 0 is a hub, so one of the two problems has more sources than destinations.
  drawn = network_from(links, false)
  network = if has_ring { with_ring(drawn, 20) } else { drawn }
  demands = demands_from(wanted, false)
    + List.filled_by(5, at => Demand { from: 0, to: at + 1, amount: sites[at] })
  backward = Network {
    node_count,
    links: network.links.map(link => Link { ..link, from: link.to, to: link.from }),
  }

  turned = demands.map(demand => Demand { ..demand, from: demand.to, to: demand.from })
  (plan, mirrored) = (solve(network, demands), solve(backward, turned))
  expect plan.bound == mirrored.bound and plan.cut_off == mirrored.cut_off
  audit_routes(backward, turned, mirrored)
  audit_prices(backward, turned, mirrored)
}

test "an outage's plan passes the audit when one link's price is doubled" {
  links: List<Link> = [
    Link { from: 0, to: 3, capacity: 0 },
    Link { from: 0, to: 3, capacity: 0, is_two_way: true },
  ]

  demands = [Demand { from: 0, to: 3, amount: 7 }, Demand { from: 3, to: 0, amount: 1 }]
  audit(Network { node_count, links }, demands)
}

test "a connected network's plan passes the audit" (links: List<Pair>, demands: List<Pair>) {
  audit(with_ring(network_from(links, false), 20), demands_from(demands, false))
}

test "sizes may differ by any factor" (links: List<Pair>, demands: List<Pair>, ring: Magnitude) {
  audit(with_ring(network_from(links, true), 1 << ring), demands_from(demands, true))
}

test "sizes may be the largest that there are" (links: FewPairs, wanted: FewPairs) {
  var network = with_ring(network_from(links, false), each(1, Int.max_value()))
  for edit link in network.links {
    if link.capacity > 100 { link.capacity = Int.max_value() - link.capacity % 3 }
  }

  var demands = demands_from(wanted, false)
  for edit demand in demands {
    if demand.amount > 100 { demand.amount = Int.max_value() }
  }

  audit(network, demands)
}

// The prices of a network with many links are refined for some of them, or not at all.
test "a network with many links passes the audit" (seed: u64, demands: FewPairs) {
  var rng = random.new(seed), network = with_ring(network_from([], false), 20)
  for _ in 0..each(30, 150) {
    (from, to) = (rng.below(node_count), rng.below(node_count))
    network.links.push(Link { from, to, capacity: rng.below(5), is_two_way: rng.below(2) == 0 })
  }

  audit(network, demands_from(demands, false))
}

test "links that aren't built change neither the share, nor the loads, nor the rounds" (
  links: FewPairs,
  unbuilt: List<Pair>,
  wanted: FewPairs,
) {
  built = with_ring(network_from(links.filter(link => link.size > 0), false), 20)
  listed = network_from(unbuilt, false).links.map(link => Link { ..link, capacity: 0 })
  network = Network { node_count, links: listed + built.links }
  demands = demands_from(wanted, false)
  (plan, plain) = (solve(network, demands), solve(built, demands))
  expect plan.share == plain.share and plan.rounds == plain.rounds
  expect plan.loads[listed.size..] == plain.loads
  audit_routes(network, demands, plan)
  audit_prices(network, demands, plan)
}

test "with exact prices, cutting each link into a row of links leaves the bound as it was" (
  links: FewPairs,
  wanted: FewPairs,
  is_shifted: Bool,
) {
  short = with_ring(network_from(links, is_shifted), 20)
  var long = Network { node_count, links: [] }
  for link in short.links {
    nodes = [link.from] + List.filled_by(5, at => long.node_count + at) + [link.to]
    for at in 1..nodes.size {
      long.links.push(Link { ..link, from: nodes[at - 1], to: nodes[at] })
    }

    long.node_count += 5
  }

  demands = demands_from(wanted, is_shifted)
  plan = solve(long, demands, Options { exact_prices: true, max_rounds: 40 })
  expect plan.has_exact_prices and plan.bound == solve(short, demands).bound
  audit_routes(long, demands, plan)
}

// By itself, the search takes about a million rounds for these, and some never get there.
test "the finest tolerance is soon reached" (links: FewPairs, wanted: FewPairs, is_shifted: Bool) {
  network = with_ring(network_from(links, is_shifted), 20)
  demands = demands_from(wanted, is_shifted)
  plan = solve(network, demands, Options { tolerance: 0.000001, max_rounds: 5_000 })
  expect plan.bound.compare(plan.share.mul(Fraction(1_000_001, 1_000_000))) <= 0
  audit_routes(network, demands, plan)
  audit_prices(network, demands, plan)

  // So the best share is known to six places, and an ordinary plan's prices have to give it.
  expect solve(network, demands).bound.compare(plan.share.mul(Fraction(1_000_001, 1_000_000))) <= 0
}

test "a plan that's cut short is still true" (links: List<Pair>, wanted: List<Pair>, rounds: Node) {
  network = with_ring(network_from(links, true), 20)
  demands = demands_from(wanted, true)
  plan = solve(network, demands, Options { max_rounds: rounds + 1 })
  expect plan.rounds <= rounds + 1 and not plan.share.is_zero()
  audit_routes(network, demands, plan)
  audit_prices(network, demands, plan)
}

test "one demand's best share is its maximum flow" (links: List<Pair>) {
  network = with_ring(network_from(links, false), 20)
  var arcs = List<(Int, Int)>(), capacities = List<u32>()
  for link in network.links {
    arcs.extend([(link.from, link.to), (link.to, link.from)])
    capacities.extend([u32(link.capacity), if link.is_two_way { u32(link.capacity) } else { 0 }])
  }

  reference = graph.Network.from_edges(node_count, arcs) else panic("the nodes exist")
  best = Fraction(reference.max_flow(0, 3, capacities).total, 7)
  plan = solve(network, demands_from([], false), Options { tolerance: 0.05 })
  expect brackets(plan, best)
}

test "the dearest link is the one narrow bridge, and enlarging it helps" (
  links: List<Pair>,
  wanted: List<Pair>,
) {
  // Whatever else the network has, its ring is wide enough for all the demands within it.
  var network = with_ring(network_from(links, false), 1_000_000)
  bridge = network.links.size
  network.node_count += 1
  network.links.push(Link { from: 4, to: node_count, capacity: 5_000 })
  demands = demands_from(wanted, false) + [Demand { from: 0, to: node_count, amount: 10_000 }]

  before = solve(network, demands)
  expect before.links_by_price()[0] == bridge

  network.links[bridge].capacity += 1_000
  after = solve(network, demands)
  expect after.share.compare(before.bound) > 0
  expect after.share.compare(before.bound.add(before.prices[bridge].mul(Fraction(1_000)))) <= 0
}
