// Audits plans for generated networks as a user could, with only the package's public names.

import graph
import manyflows { Demand, Fraction, Link, Network, Options, Plan, solve }
import random

const node_count = 6

type Node = Int where 0 <= it < node_count
type Magnitude = Int where 0 <= it <= 54

// The size is shifted left by the magnitude, in the tests that use it.
data Pair { from: Node, to: Node, size: u8, magnitude: Magnitude, is_two_way: Bool }

type FewPairs = List<Pair> where it.size <= 12

fn network_of(pairs: [Pair], is_shifted: Bool) -> Network {
  links = pairs.map(pair => {
    Link {
      from: pair.from,
      to: pair.to,
      capacity: size_of(pair, is_shifted),
      is_two_way: pair.is_two_way,
    }
  })

  Network { node_count, links }
}

// The first demand is always one that needs the network.
fn demands_of(pairs: [Pair], is_shifted: Bool) -> List<Demand> {
  others =
    pairs.map(pair => Demand { from: pair.from, to: pair.to, amount: size_of(pair, is_shifted) })
  [Demand { from: 0, to: 3, amount: 7 }] + others
}

fn size_of(pair: Pair, is_shifted: Bool) -> Int {
  if is_shifted { Int(pair.size) << pair.magnitude } else { pair.size }
}

// Without this, most generated networks would leave some demand cut off.
fn with_ring(take network: Network, capacity: Int) -> Network {
  for from in 0..node_count {
    network.links.push(Link { from, to: (from + 1) % node_count, capacity })
  }

  network
}

pub fn audit_routes(network: Network, demands: [Demand], plan: Plan) {
  var loads = network.links.map(_ => Fraction(0))
  for at, demand in demands {
    var total = Fraction(0)
    for route in plan.routes[at] {
      expect route.nodes.first() == demand.from and route.nodes.last() == demand.to
      expect Set.of(route.nodes).size == route.links.size + 1 and not route.amount.is_zero()
      for step, number in route.links {
        link = network.links[number]
        ends: (Int, Int) = (route.nodes[step], route.nodes[step + 1])
        expect ends == (link.from, link.to) or (link.is_two_way and ends == (link.to, link.from))
        loads[number] = loads[number].add(route.amount)
      }

      total = total.add(route.amount)
    }

    expect total == plan.share.mul(Fraction(demand.amount))
    for later in 1..plan.routes[at].size {
      expect plan.routes[at][later].amount.compare(plan.routes[at][later - 1].amount) <= 0
    }
  }

  expect loads == plan.loads
  for at, link in network.links { expect loads[at].compare(Fraction(link.capacity)) <= 0 }
}

// Works out the bound again, from the prices alone.
pub fn audit_prices(network: Network, demands: [Demand], plan: Plan) {
  var worth = Fraction(0), bill = Fraction(0)
  for at, link in network.links {
    worth = worth.add(plan.prices[at].mul(Fraction(link.capacity)))
  }

  expect worth == plan.bound

  for demand in demands {
    if demand.amount == 0 { continue }
    distance = cheapest(network, plan.prices, demand) else {
      expect plan.bound.is_zero()
      return
    }

    bill = bill.add(distance.mul(Fraction(demand.amount)))
  }

  expect bill == Fraction(1)
}

fn cheapest(network: Network, prices: [Fraction], demand: Demand) -> Fraction? {
  var costs = List<Fraction?>.filled(network.node_count, none)
  costs[demand.from] = Fraction(0)
  for _ in 1..network.node_count {
    for at, link in network.links {
      extend_path(edit costs, link.from, link.to, prices[at])
      if link.is_two_way { extend_path(edit costs, link.to, link.from, prices[at]) }
    }
  }

  costs[demand.to]
}

fn extend_path(edit costs: [Fraction?], from: Int, to: Int, price: Fraction) {
  cost = (costs[from] else return).add(price)
  if costs[to] is some(known) and known.compare(cost) <= 0 { return }
  costs[to] = cost
}

fn audit(network: Network, demands: [Demand]) {
  plan = solve(network, demands, Options { tolerance: 0.05 })
  audit_routes(network, demands, plan)
  audit_prices(network, demands, plan)
  expect plan.bound.compare(plan.share.mul(Fraction(105, 100))) <= 0
  expect plan.share.is_zero() == not plan.cut_off.is_empty()
}

test "any network's plan passes the audit" (links: List<Pair>, demands: List<Pair>) {
  audit(network_of(links, false), demands_of(demands, false))
}

test "turning every link and demand around changes neither the bound nor what's cut off" (
  links: FewPairs,
  wanted: FewPairs,
  sites: [u8; 5],
  has_ring: Bool,
) {
  // Node 0 is a hub, so one of the two problems has more sources than destinations.
  drawn = network_of(links, false)
  network = if has_ring { with_ring(drawn, 20) } else { drawn }
  demands = demands_of(wanted, false)
    + List.filled_by(5, at => Demand { from: 0, to: at + 1, amount: sites[at] })
  backward = Network {
    node_count,
    links: network.links.map(link => Link { ..link, from: link.to, to: link.from }),
  }

  turned = demands.map(demand => Demand { ..demand, from: demand.to, to: demand.from })
  (plan, mirrored) = (solve(network, demands), solve(backward, turned))
  expect plan.bound == mirrored.bound and plan.cut_off == mirrored.cut_off
  audit_routes(backward, turned, mirrored)
  audit_prices(backward, turned, mirrored)
}

test "an outage's plan passes the audit when one link's price is doubled" {
  links: List<Link> = [
    Link { from: 0, to: 3, capacity: 0 },
    Link { from: 0, to: 3, capacity: 0, is_two_way: true },
  ]

  demands = [Demand { from: 0, to: 3, amount: 7 }, Demand { from: 3, to: 0, amount: 1 }]
  audit(Network { node_count, links }, demands)
}

test "a connected network's plan passes the audit" (links: List<Pair>, demands: List<Pair>) {
  audit(with_ring(network_of(links, false), 20), demands_of(demands, false))
}

test "sizes may differ by any factor" (links: List<Pair>, demands: List<Pair>, ring: Magnitude) {
  audit(with_ring(network_of(links, true), 1 << ring), demands_of(demands, true))
}

test "sizes may be the largest that there are" (links: FewPairs, wanted: FewPairs) {
  var network = with_ring(network_of(links, false), each(1, Int.max_value()))
  for edit link in network.links {
    if link.capacity > 100 { link.capacity = Int.max_value() - link.capacity % 3 }
  }

  var demands = demands_of(wanted, false)
  for edit demand in demands {
    if demand.amount > 100 { demand.amount = Int.max_value() }
  }

  audit(network, demands)
}

// The prices of a network with many links are refined for some of them, or not at all.
test "a network with many links passes the audit" (seed: u64, demands: FewPairs) {
  var rng = random.new(seed), network = with_ring(network_of([], false), 20)
  for _ in 0..each(30, 150) {
    (from, to) = (rng.below(node_count), rng.below(node_count))
    network.links.push(Link { from, to, capacity: rng.below(5), is_two_way: rng.below(2) == 0 })
  }

  audit(network, demands_of(demands, false))
}

test "links that aren't built change neither the share, nor the loads, nor the rounds" (
  links: FewPairs,
  unbuilt: List<Pair>,
  wanted: FewPairs,
) {
  built = with_ring(network_of(links.filter(link => link.size > 0), false), 20)
  listed = network_of(unbuilt, false).links.map(link => Link { ..link, capacity: 0 })
  network = Network { node_count, links: listed + built.links }
  demands = demands_of(wanted, false)
  (plan, plain) = (solve(network, demands), solve(built, demands))
  expect plan.share == plain.share and plan.rounds == plain.rounds
  expect plan.loads[listed.size..] == plain.loads
  audit_routes(network, demands, plan)
  audit_prices(network, demands, plan)
}

test "with exact prices, cutting each link into a row of links leaves the bound as it was" (
  links: FewPairs,
  wanted: FewPairs,
  is_shifted: Bool,
) {
  short = with_ring(network_of(links, is_shifted), 20)
  var long = Network { node_count, links: [] }
  for link in short.links {
    nodes = [link.from] + List.filled_by(5, at => long.node_count + at) + [link.to]
    for at in 1..nodes.size {
      long.links.push(Link { ..link, from: nodes[at - 1], to: nodes[at] })
    }

    long.node_count += 5
  }

  demands = demands_of(wanted, is_shifted)
  plan = solve(long, demands, Options { exact_prices: true, max_rounds: 40 })
  expect plan.has_exact_prices and plan.bound == solve(short, demands).bound
  audit_routes(long, demands, plan)
}

// By itself, the search takes about a million rounds for these, and some never get there.
test "the finest tolerance is soon reached" (links: FewPairs, wanted: FewPairs, is_shifted: Bool) {
  network = with_ring(network_of(links, is_shifted), 20)
  demands = demands_of(wanted, is_shifted)
  plan = solve(network, demands, Options { tolerance: 0.000001, max_rounds: 5_000 })
  expect plan.bound.compare(plan.share.mul(Fraction(1_000_001, 1_000_000))) <= 0
  audit_routes(network, demands, plan)
  audit_prices(network, demands, plan)

  // So the best share is known to six places, and an ordinary plan's prices have to give it.
  expect solve(network, demands).bound.compare(plan.share.mul(Fraction(1_000_001, 1_000_000))) <= 0
}

test "a plan that's cut short is still true" (links: List<Pair>, wanted: List<Pair>, rounds: Node) {
  network = with_ring(network_of(links, true), 20)
  demands = demands_of(wanted, true)
  plan = solve(network, demands, Options { max_rounds: rounds + 1 })
  expect plan.rounds <= rounds + 1 and not plan.share.is_zero()
  audit_routes(network, demands, plan)
  audit_prices(network, demands, plan)
}

test "one demand's best share is its maximum flow" (links: List<Pair>) {
  network = with_ring(network_of(links, false), 20)
  var arcs = List<(Int, Int)>(), capacities = List<u32>()
  for link in network.links {
    arcs.extend([(link.from, link.to), (link.to, link.from)])
    capacities.extend([u32(link.capacity), if link.is_two_way { u32(link.capacity) } else { 0 }])
  }

  reference = graph.Network.from_edges(node_count, arcs) else panic("the nodes exist")
  best = Fraction(reference.max_flow(0, 3, capacities).total, 7)
  plan = solve(network, demands_of([], false), Options { tolerance: 0.05 })
  expect plan.share.compare(best) <= 0 and best.compare(plan.bound) <= 0
}

test "the dearest link is the one narrow bridge, and enlarging it helps" (
  links: List<Pair>,
  wanted: List<Pair>,
) {
  // Whatever else the network has, its ring is wide enough for all the demands within it.
  var network = with_ring(network_of(links, false), 1_000_000)
  bridge = network.links.size
  network.node_count += 1
  network.links.push(Link { from: 4, to: node_count, capacity: 5_000 })
  demands = demands_of(wanted, false) + [Demand { from: 0, to: node_count, amount: 10_000 }]

  before = solve(network, demands)
  expect before.links_by_price()[0] == bridge

  network.links[bridge].capacity += 1_000
  after = solve(network, demands)
  expect after.share.compare(before.bound) > 0
  expect after.share.compare(before.bound.add(before.prices[bridge].mul(Fraction(1_000)))) <= 0
}
