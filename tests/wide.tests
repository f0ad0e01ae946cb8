// A bottleneck that's spread over too many links to solve exactly leaves the plan with the search's
// own prices. A link with plenty of room still mustn't come first.

import manyflows { Demand, Link, Network, Options, solve }

data Problem { network: Network, demands: List<Demand> }

// One demand just fills 140 parallel links.
fn trunk() -> Problem {
  links = List.filled(140, Link { from: 0, to: 1, capacity: 1_000 })
  Problem {
    network: Network { node_count: 2, links },
    demands: [Demand { from: 0, to: 1, amount: 140_000 }],
  }
}

// Each pair of nodes has a link, and a demand that just fills it.
fn full_mesh(node_count: Size) -> Problem {
  var links = List<Link>(), demands = List<Demand>()
  for from in 0..node_count {
    for to in 0..from {
      links.push(Link { from, to, capacity: 1_000, is_two_way: true })
      demands.push(Demand { from, to, amount: 1_000 })
    }
  }

  Problem { network: Network { node_count, links }, demands }
}

// Adds a separate network with a demand of its own, and returns whether the dearest link is there.
fn is_side_dearest(take problem: Problem, side: Network, demand: Demand, options: Options) -> Bool {
  first_node = problem.network.node_count
  first_link = problem.network.links.size
  problem.network.node_count += side.node_count
  for link in side.links {
    problem.network.links.push(Link {
      ..link,
      from: first_node + link.from,
      to: first_node + link.to,
    })
  }

  problem.demands.push(Demand {
    ..demand,
    from: first_node + demand.from,
    to: first_node + demand.to,
  })

  solve(problem.network, problem.demands, options).links_by_price()[0] >= first_link
}

test "a link that's half empty isn't listed before a full trunk" {
  side = Network { node_count: 2, links: [Link { from: 0, to: 1, capacity: 20 }] }
  demand = Demand { from: 0, to: 1, amount: 10 }
  expect not is_side_dearest(trunk(), side, demand, Options { tolerance: 0.05 })
}

test "a tiny bypass of links that are nine tenths empty isn't listed before a full mesh" {
  links: List<Link> = [
    Link { from: 0, to: 2, capacity: 1 },
    Link { from: 0, to: 1, capacity: 100 },
    Link { from: 1, to: 2, capacity: 100 },
  ]

  demand = Demand { from: 0, to: 2, amount: 10 }
  expect not is_side_dearest(full_mesh(12), Network { node_count: 3, links }, demand, Options {})
}

const side_nodes = 6

type Node = Int where 0 <= it < side_nodes
type Magnitude = Int where 0 <= it <= 4

// Its capacity is `magnitude` to the fourth power, so it may be unbuilt, tiny or large.
data DrawnLink { from: Node, to: Node, magnitude: Magnitude, is_two_way: Bool }

type DrawnLinks = List<DrawnLink> where it.size <= 12

test "no link of a network that's at most half full is listed before a wide bottleneck" (
  drawn: DrawnLinks,
  amount: u8,
  is_mesh: Bool,
  is_loose: Bool,
) {
  // This chain alone has room for twice the demand, whatever else is drawn.
  demand = Demand { from: 0, to: side_nodes - 1, amount: Int(amount) + 1 }
  var links = List.filled_by(side_nodes - 1, from => {
    Link { from, to: from + 1, capacity: 2 * demand.amount }
  })

  for link in drawn {
    capacity = Int(link.magnitude).pow(4)
    links.push(Link { from: link.from, to: link.to, capacity, is_two_way: link.is_two_way })
  }

  wide = if is_mesh { full_mesh(12) } else { trunk() }
  options = Options { tolerance: if is_loose { 0.5 } else { 0.05 } }
  expect not is_side_dearest(wide, Network { node_count: side_nodes, links }, demand, options)
}
