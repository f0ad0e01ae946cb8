// Only the links that hold the share back have prices. These tests find those links without the
// package, in networks where they nearly tie with others.

import graph
import manyflows { Demand, Fraction, Link, Network, Options, Plan, solve }
import random
import ../src/samples { ring_of }

const node_count = 6

type Node = Int where 0 <= it < node_count
type Hundreds = Int where 0 <= it <= 2
type Extra = Int where 0 <= it <= 2
type Magnitude = Int where 0 <= it <= 54

// Its capacity is 0, 400 or 800, and up to 2 more, so many cuts are within the tolerance of the
// best.
data DrawnLink { from: Node, to: Node, size: Hundreds, extra: Extra, is_two_way: Bool }

type DrawnLinks = List<DrawnLink> where it.size <= 20

// The chain of links from the first node to the last keeps that demand from being cut off.
fn near_ties(drawn: [DrawnLink], chain: [Extra]) -> Network {
  var links = drawn.map(link => {
    Link {
      from: link.from,
      to: link.to,
      capacity: 400 * link.size + link.extra,
      is_two_way: link.is_two_way,
    }
  })

  for from, extra in chain {
    links.push(Link { from, to: from + 1, capacity: 400 + extra })
  }

  Network { node_count, links }
}

// The maximum flow from the first node to the last, once a link's capacity has been changed.
fn max_flow(network: Network, changed: Size, change: Int) -> Int {
  var arcs = List<(Int, Int)>(), capacities = List<u32>()
  for at, link in network.links {
    capacity = u32(if at == changed { link.capacity + change } else { link.capacity })
    arcs.extend([(link.from, link.to), (link.to, link.from)])
    capacities.extend([capacity, if link.is_two_way { capacity } else { 0 }])
  }

  reference = graph.Network.from_edges(network.node_count, arcs) else panic("the nodes exist")
  reference.max_flow(0, node_count - 1, capacities).total
}

test "one demand's prices are on a minimum cut" (drawn: DrawnLinks, chain: [Extra; 5]) {
  network = near_ties(drawn, chain)
  best = max_flow(network, 0, 0)
  options = each(Options {}, Options { tolerance: 0.5 }, Options { max_rounds: 1 })
  plan = solve(network, [Demand { from: 0, to: node_count - 1, amount: 40 }], options)
  expect plan.bound == Fraction(best, 40)
  for link in plan.links_by_price() {
    if network.links[link].capacity > 0 { expect max_flow(network, link, -1) < best }
  }
}

test "if enlarging any one link helps, enlarging the dearest does" (
  drawn: DrawnLinks,
  chain: [Extra; 5],
  has_exact_ties: Bool,
) {
  var network = near_ties(drawn, chain)
  if has_exact_ties {
    for edit link in network.links { link.capacity /= 400 }
  }

  best = max_flow(network, 0, 0)
  helps = List.filled_by(network.links.size, link => max_flow(network, link, 1) > best)
  plan = solve(network, [Demand { from: 0, to: node_count - 1, amount: 40 }])
  expect helps[plan.links_by_price()[0]] == helps.has(true)
}

test "among many links that aren't built, exact prices list one that helps first" (
  drawn: DrawnLinks,
  seed: u64,
) {
  set_time_limit(120s)

  // Four nodes have no built link, and the cuts are full of ties.
  var rng = random.new(seed), network = near_ties(drawn, [0; 5])
  for edit link in network.links { link.capacity /= 400 }
  network.node_count += 4
  for from in 0..network.node_count {
    for to in 0..network.node_count {
      if rng.below(2) == 0 {
        network.links.push(Link { from, to, capacity: 0, is_two_way: rng.below(4) == 0 })
      }
    }
  }

  rng.shuffle(edit network.links)
  best = max_flow(network, 0, 0)
  helps = List.filled_by(network.links.size, link => max_flow(network, link, 1) > best)
  demands = [Demand { from: 0, to: node_count - 1, amount: 40 }]
  plan = solve(network, demands, Options { exact_prices: true, tolerance: 0.1 })
  expect plan.bound == Fraction(best, 40)
  expect helps[plan.links_by_price()[0]] == helps.has(true)
}

test "an unbuilt link to a dead end has no price, and a direct one comes before a detour" {
  // Nodes 2 to 41 are dead ends, and each of the next forty is on a detour that isn't built.
  var links: List<Link> = [Link { from: 0, to: 1, capacity: 10 }]
  for node in 2..82 { links.push(Link { from: 0, to: node, capacity: 0 }) }
  for node in 42..82 { links.push(Link { from: node, to: 1, capacity: 0 }) }
  links.push(Link { from: 0, to: 1, capacity: 0, is_two_way: true })

  options = Options { exact_prices: each(false, true) }
  plan = solve(Network { node_count: 82, links }, [Demand { from: 0, to: 1, amount: 5 }], options)
  expect plan.prices[1..=40].all(price => price.is_zero())
  expect Set.of(plan.links_by_price().first_items(2)) == Set.of([0, 121])
}

test "with traffic into a hub, an unbuilt link around all of the bottlenecks that tie is first" (
  seed: u64,
) {
  // Two senders meet at node 6, and fill each link from there to the hub. Any nodes could be
  // joined.
  var links = List.filled_by(6, to => Link { from: to + 1, to, capacity: 100 })
  for from in [7, 8] { links.push(Link { from, to: 6, capacity: 100 }) }
  for from in 0..9 {
    for to in 0..from { links.push(Link { from, to, capacity: 0, is_two_way: true }) }
  }

  var rng = random.new(seed)
  rng.shuffle(edit links)
  demands = [Demand { from: 7, to: 0, amount: 10 }, Demand { from: 8, to: 0, amount: 10 }]
  plan = solve(Network { node_count: 9, links }, demands, Options { exact_prices: true })
  first = links[plan.links_by_price()[0]]
  expect plan.bound == Fraction(5) and first.from >= 6 and first.to == 0
}

type Width = Int where 2 <= it <= 30

// One of the parallel links that a link was split into.
data Strand { of: Size, link: Link }

// Splits each large link into `width` parallel ones of unequal capacities, and shuffles them all.
fn strands_of(network: Network, width: Width, seed: u64) -> List<Strand> {
  var rng = random.new(seed), strands = List<Strand>()
  for of, link in network.links {
    var left = link.capacity
    for _ in 1..if link.capacity < 400 { 1 } else { width } {
      capacity = rng.below(link.capacity / width + 1)
      is_swapped = link.is_two_way and rng.below(2) == 0
      (from, to) = if is_swapped { (link.to, link.from) } else { (link.from, link.to) }
      strands.push(Strand { of, link: Link { ..link, from, to, capacity } })
      left -= capacity
    }

    strands.push(Strand { of, link: Link { ..link, capacity: left } })
  }

  rng.shuffle(edit strands)
  strands
}

// The bound is the maximum flow, links with prices are on a minimum cut, and if enlarging any one
// link of `whole` helps, the dearest is part of such a link.
fn expect_exact(plan: Plan, whole: Network, strands: [Strand]) {
  best = max_flow(whole, 0, 0)
  expect plan.has_exact_prices and plan.bound == Fraction(best, 40)
  helps = List.filled_by(whole.links.size, link => max_flow(whole, link, 1) > best)
  expect helps[strands[plan.links_by_price()[0]].of] == helps.has(true)
  for link in plan.links_by_price() {
    if strands[link].link.capacity > 0 { expect max_flow(whole, strands[link].of, -1) < best }
  }
}

test "however many parallel links there are, one demand's prices are on a minimum cut" (
  drawn: DrawnLinks,
  chain: [Extra; 5],
  width: Width,
  seed: u64,
) {
  whole = near_ties(drawn, chain)
  strands = strands_of(whole, width, seed)
  network = Network { node_count, links: strands.map(strand => strand.link) }
  options = each(Options { tolerance: 0.1 }, Options { max_rounds: 1 })
  plan = solve(network, [Demand { from: 0, to: node_count - 1, amount: 40 }], options)
  expect_exact(plan, whole, strands)
}

test "with no parallel links, prices that are asked or said to be exact are on a minimum cut" (
  drawn: DrawnLinks,
  chain: [Extra; 5],
  seed: u64,
  exact_prices: Bool,
) {
  // Each strand ends at a node of its own, from which a link with plenty of room goes on.
  whole = near_ties(drawn, chain)
  var strands = List<Strand>(), nodes = node_count
  for strand in strands_of(whole, 4, seed) {
    strands.push(Strand { ..strand, link: Link { ..strand.link, to: nodes } })
    strands.push(Strand { ..strand, link: Link { ..strand.link, from: nodes, capacity: 1_000 } })
    nodes += 1
  }

  network = Network { node_count: nodes, links: strands.map(strand => strand.link) }
  options = Options { tolerance: 0.1, max_rounds: each(1, 1_000), exact_prices }
  plan = solve(network, [Demand { from: 0, to: node_count - 1, amount: 40 }], options)
  if exact_prices or plan.has_exact_prices { expect_exact(plan, whole, strands) }
}

test "where two demands compete for a detour, enlarging the dearest link helps" (
  seed: u64,
  length: Node,
  size: u8,
) {
  // One demand has a row of three or more links to itself, and shares a detour with the other.
  amount = 100 * (Int(size) + 1)
  row = [0] + List.filled_by(length + 2, at => at + 3) + [1]
  var links =
    List.filled_by(row.size - 1, at => Link { from: row[at], to: row[at + 1], capacity: amount })
  links.push(Link { from: 1, to: 0, capacity: amount })
  links.push(Link { from: 0, to: 2, capacity: amount })
  links.push(Link { from: 1, to: 2, capacity: amount, is_two_way: true })
  var rng = random.new(seed)
  rng.shuffle(edit links)

  var network = Network { node_count: row.size + 1, links }
  demands = [Demand { from: 0, to: 1, amount }, Demand { from: 1, to: 2, amount }]
  before = solve(network, demands)
  network.links[before.links_by_price()[0]].capacity += amount / 2
  expect solve(network, demands).share.compare(before.bound) > 0
}

test "an outage's prices are on a cut that has no link to spare" (drawn: DrawnLinks) {
  // Only the largest links are built, and none of the last node's.
  var network = near_ties(drawn, [0; 5])
  for edit link in network.links {
    if link.capacity < 800 or max(link.from, link.to) == node_count - 1 { link.capacity = 0 }
  }

  plan = solve(network, [Demand { from: 0, to: node_count - 1, amount: 40 }])
  expect plan.cut_off == [0]

  // With every other link built, nothing gets through until one that has a price is built too.
  for at, price in plan.prices {
    if price.is_zero() { network.links[at].capacity = 1 }
  }

  expect max_flow(network, 0, 0) == 0
  for link in plan.links_by_price() { expect max_flow(network, link, 1) > 0 }
}

test "if building any one link ends an outage, building the dearest does" (
  drawn: DrawnLinks,
  ends: [(Node, Node); 2],
  others: Extra,
) {
  // Only the largest links are built.
  var network = near_ties(drawn, [0; 5])
  for edit link in network.links {
    if link.capacity < 800 { link.capacity = 0 }
  }

  demands = [Demand { from: 0, to: node_count - 1, amount: 40 }]
    + ends[..others].map(((from, to)) => Demand { from, to, amount: 7 })
  plan = solve(network, demands, Options { max_rounds: 1 })
  if plan.cut_off.is_empty() { return }

  ends_it = List.filled_by(network.links.size, at => {
    var built = copy network
    built.links[at].capacity += 1
    solve(built, demands, Options { max_rounds: 1 }).cut_off.is_empty()
  })

  if ends_it.has(true) { expect ends_it[plan.links_by_price()[0]] }
}

// A demand's amount is shifted left by its magnitude.
data DrawnDemand { from: Node, to: Node, size: u8, magnitude: Magnitude }

test "on a one-way ring, only the fullest links have prices" (
  drawn: List<DrawnDemand>,
  spares: [Extra; 6],
) {
  var demands = [Demand { from: 0, to: 3, amount: 7 }] + drawn.first_items(2).map(demand => {
    Demand { from: demand.from, to: demand.to, amount: Int(demand.size) << demand.magnitude }
  })

  // Each demand has one path. A link has room for those that cross it, and up to 2 more.
  var needs = List.filled(node_count, 0)
  for demand in demands {
    for step in 0..(demand.to - demand.from).floor_mod(node_count) {
      needs[(demand.from + step) % node_count] += demand.amount
    }
  }

  links = ring_of(List.filled_by(node_count, from => needs[from] + spares[from]))
  plan = solve(Network { node_count, links }, demands)
  for at, link in links {
    if needs[at] > 0 {
      expect plan.bound.compare(Fraction(link.capacity, needs[at])) <= 0
    }
  }

  expect not plan.links_by_price().is_empty()
  for at in plan.links_by_price() {
    expect needs[at] > 0 and Fraction(links[at].capacity, needs[at]) == plan.bound
  }
}

// Four demands just fit, and several cuts tie, so the best share is exactly 1.
fn plan_with_tied_cuts(amounts: [Int; 4]) -> Plan {
  [a, b, c, d] = amounts
  built = [(0, 4, a + b), (4, 3, a), (4, 2, b), (1, 5, c), (0, 2, d), (2, 3, d), (3, 4, d)]
  unbuilt = [(0, 1, 0), (5, 3, 0), (5, 4, 0), (1, 2, 0), (1, 5, 0), (4, 5, 0)]
  var links = (built[..] + unbuilt[..]).map(((from, to, capacity)) => Link { from, to, capacity })
  links[0].is_two_way = true
  links[6].is_two_way = true

  wanted = [(0, 3, a), (0, 2, b), (1, 5, c), (0, 4, d)]
  demands = wanted.map(((from, to, amount)) => Demand { from, to, amount })
  solve(Network { node_count, links }, demands)
}

test "the bound is exact where cuts tie and the amounts are huge" {
  amounts = [220413509422841869, 450243787067361473, 439846231529601360, 171721032745879056]
  expect plan_with_tied_cuts(amounts).bound == Fraction(1)
}

test "the bound is exact where cuts tie, whatever the amounts" (seed: u64) {
  var rng = random.new(seed), amounts = [0; 4]
  limit = 1 << each(2, 31, 62)
  for edit amount in amounts { amount = 1 + rng.below(limit - 1) }
  expect plan_with_tied_cuts(amounts).bound == Fraction(1)
}

test "a tiny link that bypasses a long chain has no price, wherever the bottleneck is listed" {
  length = each(2, 20, 60, 120)
  capacity = each(400, 1 << 62)
  var links = List.filled_by(length, at => Link { from: at + 1, to: at + 2, capacity })
  links.push(Link { from: 1, to: length + 1, capacity: 1 })
  bottleneck = each(0, length / 2, length + 1)
  links.insert(bottleneck, Link { from: 0, to: 1, capacity })

  network = Network { node_count: length + 2, links }
  plan = solve(network, [Demand { from: 0, to: length + 1, amount: 40 }])
  expect plan.links_by_price() == [bottleneck] and plan.bound == Fraction(capacity, 40)
}

test "a tiny bypass has no price when a large mesh is behind it" {
  var links: List<Link> = [
    Link { from: 100, to: 101, capacity: 400 },
    Link { from: 101, to: 102, capacity: 400 },
    Link { from: 102, to: 0, capacity: 400 },
    Link { from: 101, to: 0, capacity: 1 },
  ]

  for node in 0..100 {
    if node % 10 < 9 {
      links.push(Link { from: node, to: node + 1, capacity: 300 + node })
    }

    if node < 90 {
      links.push(Link { from: node, to: node + 10, capacity: 400 - node })
    }
  }

  demands = List.filled_by(100, to => Demand { from: 100, to, amount: 1 })
  plan = solve(Network { node_count: 103, links }, demands)
  expect plan.links_by_price() == [0] and plan.bound == Fraction(4)
}
