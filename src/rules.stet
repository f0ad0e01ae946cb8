// What it means for routes to carry a share of the demands. The claims use these terms both for the
// plan that's returned and for any rival to it. Amounts are counted in units of `1 / scale`.

import big { Nat }
import ./fraction { Fraction }
import ./problem { Demand, Link, Network }

// `links[i]` is the number of the link that takes the route from `nodes[i]` to `nodes[i + 1]`.
pub data Route { nodes: List<Size>, links: List<Size>, amount: Fraction }

pub spec fn joins(link: Link, from: Int, to: Int) -> Bool {
  (from, to) == (link.from, link.to) or (link.is_two_way and (to, from) == (link.from, link.to))
}

pub spec fn connects(network: Network, from: Int, to: Int, nodes: [Size], links: [Size]) -> Bool {
  nodes.size == links.size + 1
    and nodes[0] == from
    and nodes[links.size] == to
    and every i in 0..links.size {
      links[i] < network.links.size and joins(network.links[links[i]], nodes[i], nodes[i + 1])
    }
}

pub spec fn is_path(network: Network, demand: Demand, nodes: [Size], links: [Size]) -> Bool {
  connects(network, demand.from, demand.to, nodes, links)
}

// A path of any length.
pub spec data Walk { nodes: List<Size>, links: List<Size> }

pub spec fn is_built_walk(network: Network, from: Int, to: Int, walk: Walk) -> Bool {
  connects(network, from, to, walk.nodes, walk.links)
    and every i in 0..walk.links.size { network.links[walk.links[i]].capacity > 0 }
}

// Some path between the two nodes has capacity on every link.
pub spec fn can_reach(network: Network, from: Int, to: Int) -> Bool {
  any walk: Walk { is_built_walk(network, from, to, walk) }
}

// These are the positions, in order, of all the demands that ask for something and have no way to
// get it.
pub spec fn are_cut_off(network: Network, demands: [Demand], positions: [Size]) -> Bool {
  (every j in positions { j < demands.size })
    and (every i in 1..positions.size { positions[i - 1] < positions[i] })
    and every j in 0..demands.size {
      positions.has(j)
        == (demands[j].amount > 0 and not can_reach(network, demands[j].from, demands[j].to))
    }
}

// The routes all lead from the demand's source to its destination, and add up to its share.
pub spec fn serves(
  network: Network,
  demand: Demand,
  routes: [Route],
  share_units: Int,
  scale: Int,
) -> Bool {
  (every route in routes {
    is_path(network, demand, route.nodes, route.links) and route.amount.is_whole_at(scale)
  }) and routes.sum(route => route.amount.units(scale)) == share_units * demand.amount
}

// What one demand's routes put on a link.
pub spec fn load(routes: [Route], link: Int, scale: Int) -> Int {
  routes.sum(route => route.amount.units(scale) * route.links.count(used => used == link))
}

pub spec fn total_load(routes: [List<Route>], link: Int, scale: Int) -> Int {
  routes.sum(of_demand => load(of_demand, link, scale))
}

// Every demand gets this share, by the routes at its position, whatever the links can hold.
pub spec fn carries(
  network: Network,
  demands: [Demand],
  routes: [List<Route>],
  share: Fraction,
  scale: Int,
) -> Bool {
  share.is_whole_at(scale) and routes.size == demands.size and every j in 0..demands.size {
    serves(network, demands[j], routes[j], share.units(scale), scale)
  }
}

// Every demand gets this share, and no link is overloaded.
pub spec fn is_feasible(
  network: Network,
  demands: [Demand],
  routes: [List<Route>],
  share: Fraction,
  scale: Int,
) -> Bool {
  carries(network, demands, routes, share, scale) and every e in 0..network.links.size {
    total_load(routes, e, scale) <= network.links[e].capacity * scale
  }
}

// No routes at all carry a larger share than this. An `every` over Int would stop at 64 bits, and
// leave out routes with a larger common denominator, as most of this package's own plans have.
pub spec fn is_upper_bound(network: Network, demands: [Demand], bound: Fraction) -> Bool {
  every routes: List<List<Route>>, share: Fraction, scale: Nat {
    if is_feasible(network, demands, routes, share, scale.value()) { share.is_at_most(bound) }
  }
}

// Some routes carry this share. If it's an upper bound too, it's the best share itself.
pub spec fn is_attainable(network: Network, demands: [Demand], share: Fraction) -> Bool {
  any routes: List<List<Route>>, scale: Nat {
    is_feasible(network, demands, routes, share, scale.value())
  }
}

// Both are one-way with the same start and end, or both are two-way between the same nodes.
pub spec fn are_parallel(a: Link, b: Link) -> Bool {
  a.is_two_way == b.is_two_way and joins(a, b.from, b.to)
}

// How many links there are, if those that are parallel count as one.
pub spec fn bundle_count(links: [Link]) -> Int {
  last = links.last() else return 0
  earlier = links[..links.size - 1]
  bundle_count(earlier) + if earlier.any(link => are_parallel(link, last)) { 0 } else { 1 }
}

// Prices have a scale of their own. This is a link's price in units of `1 / price_scale`.
pub spec fn price_units(prices: [Fraction], link: Int, price_scale: Int) -> Int {
  if 0 <= link < prices.size { prices[link].units(price_scale) } else { 0 }
}

// The sum of each link's capacity times its price.
pub spec fn worth(network: Network, prices: [Fraction], price_scale: Int) -> Int {
  range_list(0, prices.size)
    .sum(e => (network.links.get(e)?.capacity else 0) * price_units(prices, e, price_scale))
}

// The sum of each link's load times its price.
pub spec fn cost(routes: [List<Route>], scale: Int, prices: [Fraction], price_scale: Int) -> Int {
  range_list(0, prices.size)
    .sum(e => price_units(prices, e, price_scale) * total_load(routes, e, scale))
}

// The bound is the network's worth at these prices, and the prices are the reason for it: any
// routes that carry a share cost at least that share.
pub spec fn prices_give_bound(
  network: Network,
  demands: [Demand],
  prices: [Fraction],
  price_scale: Int,
  bound: Fraction,
) -> Bool {
  prices.size == network.links.size
    and (every price in prices { price.is_whole_at(price_scale) })
    and bound.is_ratio(worth(network, prices, price_scale), price_scale)
    and every routes: List<List<Route>>, share: Fraction, scale: Nat {
      if carries(network, demands, routes, share, scale.value()) {
        share.units(scale.value()) * price_scale <= cost(routes, scale.value(), prices, price_scale)
      }
    }
}
