// Why any prices at all bound the best share. This module has only proofs.
//
// Charge each route its amount times the price of its path. Counted link by link, the total is at
// most the network's *worth*, the sum of each capacity times its price. Counted demand by demand,
// it's at least the share times the *bill*, the sum of each amount times its cheapest path's price.
// So no share is more than the worth divided by the bill.

import big { Nat }
import ./fraction { Fraction }
import ./problem { Demand, Link, Network }
import ./rules {
  Route, carries, cost, is_feasible, is_path, is_upper_bound, load, price_units, prices_give_bound,
  serves, total_load, worth,
}

spec fn price_of(prices: [Int], link: Int) -> Int { prices.get(link) else 0 }

spec fn path_price(prices: [Int], links: [Size]) -> Int {
  links.sum(link => price_of(prices, link))
}

// Every path for the demand costs at least `distance`.
pub spec fn costs_at_least(network: Network, prices: [Int], demand: Demand, distance: Int) -> Bool {
  every nodes: List<Size>, links: List<Size> {
    if is_path(network, demand, nodes, links) { path_price(prices, links) >= distance }
  }
}

spec fn height_of(heights: [Int], node: Int) -> Int { heights.get(node) else 0 }

// The price is at least the height that the link gains, in each direction that it can be used.
pub spec fn covers_climb(price: Int, link: Link, heights: [Int]) -> Bool {
  climb = height_of(heights, link.to) - height_of(heights, link.from)
  price >= climb and (not link.is_two_way or price >= -climb)
}

pub spec fn covers_climbs(network: Network, prices: [Int], heights: [Int]) -> Bool {
  prices.size == network.links.size
    and every e in 0..prices.size { covers_climb(prices[e], network.links[e], heights) }
}

pub spec fn worth_of(links: [Link], prices: [Int]) -> Int {
  range_list(0, links.size).sum(e => (links.get(e)?.capacity else 0) * price_of(prices, e))
}

pub spec fn bill_of(demands: [Demand], distances: [Int]) -> Int {
  range_list(0, demands.size).sum(j => (demands.get(j)?.amount else 0) * (distances.get(j) else 0))
}

pub proof fn paths_pay_for_their_climb(
  network: Network,
  prices: [Int],
  heights: [Int],
  demand: Demand,
) {
  require covers_climbs(network, prices, heights)
  claim costs_at_least(
    network,
    prices,
    demand,
    height_of(heights, demand.to) - height_of(heights, demand.from),
  )

  prove every nodes: List<Size>, links: List<Size> {
    if is_path(network, demand, nodes, links) {
      path_price(prices, links) >= height_of(heights, demand.to) - height_of(heights, demand.from)
    }
  } by {
    prefix_pays_for_its_climb(network, prices, heights, demand, nodes, links, links.size)
  }
}

proof fn prefix_pays_for_its_climb(
  network: Network,
  prices: [Int],
  heights: [Int],
  demand: Demand,
  nodes: [Size],
  links: [Size],
  steps: Int,
) {
  require covers_climbs(network, prices, heights), 0 <= steps <= links.size
  claim if is_path(network, demand, nodes, links) {
    path_price(prices, links[..steps])
      >= height_of(heights, nodes[steps]) - height_of(heights, nodes[0])
  }

  if steps > 0 {
    prefix_pays_for_its_climb(network, prices, heights, demand, nodes, links, steps - 1)
  }
}

pub proof fn raising_prices_keeps_distances(
  network: Network,
  before: [Int],
  after: [Int],
  demand: Demand,
  distance: Int,
) {
  require before.size == after.size, every e in 0..before.size { before[e] <= after[e] }
  require costs_at_least(network, before, demand, distance)
  claim costs_at_least(network, after, demand, distance)
}

// What the routes are charged.
spec fn charge(prices: [Int], routes: [Route], scale: Int) -> Int {
  routes.sum(route => route.amount.units(scale) * path_price(prices, route.links))
}

proof fn path_price_by_link(prices: [Int], links: [Size]) {
  claim path_price(prices, links)
    == range_list(0, prices.size).sum(e => price_of(prices, e) * links.count(used => used == e))

  if links.last() is some(last) {
    rest = links[..links.size - 1]
    path_price_by_link(prices, rest)
    all = range_list(0, prices.size)
    if last < prices.size {
      sum_differs_at(
        all,
        last,
        e => price_of(prices, e) * links.count(used => used == e),
        e => price_of(prices, e) * rest.count(used => used == e),
      )
    }
  }
}

proof fn charge_by_link(prices: [Int], routes: [Route], scale: Int) {
  claim charge(prices, routes, scale)
    == range_list(0, prices.size).sum(e => price_of(prices, e) * load(routes, e, scale))

  all = range_list(0, prices.size)
  prove every route in routes {
    route.amount.units(scale) * path_price(prices, route.links)
      == all.sum(e => toll(prices, route, e, scale))
  } by {
    path_price_by_link(prices, route.links)
    sum_scaled(
      all,
      route.amount.units(scale),
      e => price_of(prices, e) * route.links.count(used => used == e),
      e => toll(prices, route, e, scale),
    )
  }

  prove every e in all {
    price_of(prices, e) * load(routes, e, scale)
      == routes.sum(route => toll(prices, route, e, scale))
  } by {
    sum_scaled(
      routes,
      price_of(prices, e),
      route => route.amount.units(scale) * route.links.count(used => used == e),
      route => toll(prices, route, e, scale),
    )
  }

  sum_by_rows_or_columns(
    routes,
    all,
    (route, e) => toll(prices, route, e, scale),
    route => route.amount.units(scale) * path_price(prices, route.links),
    e => price_of(prices, e) * load(routes, e, scale),
  )
}

// What one route is charged for one link.
spec fn toll(prices: [Int], route: Route, link: Int, scale: Int) -> Int {
  route.amount.units(scale) * price_of(prices, link) * route.links.count(used => used == link)
}

proof fn charges_by_link(prices: [Int], routes: [List<Route>], scale: Int) {
  claim routes.sum(of_demand => charge(prices, of_demand, scale))
    == range_list(0, prices.size).sum(e => price_of(prices, e) * total_load(routes, e, scale))

  all = range_list(0, prices.size)
  prove every of_demand in routes {
    charge(prices, of_demand, scale)
      == all.sum(e => price_of(prices, e) * load(of_demand, e, scale))
  } by {
    charge_by_link(prices, of_demand, scale)
  }

  sum_by_rows_or_columns(
    routes,
    all,
    (of_demand, e) => price_of(prices, e) * load(of_demand, e, scale),
    of_demand => charge(prices, of_demand, scale),
    e => price_of(prices, e) * total_load(routes, e, scale),
  )
}

proof fn charge_covers_distance(
  network: Network,
  prices: [Int],
  demand: Demand,
  distance: Int,
  routes: [Route],
  share_units: Int,
  scale: Int,
) {
  require costs_at_least(network, prices, demand, distance)
  require serves(network, demand, routes, share_units, scale)
  claim charge(prices, routes, scale) >= share_units * (demand.amount * distance)

  sum_le(
    routes,
    route => distance * route.amount.units(scale),
    route => route.amount.units(scale) * path_price(prices, route.links),
  )
}

pub spec fn are_distances(
  network: Network,
  prices: [Int],
  demands: [Demand],
  distances: [Int],
) -> Bool {
  distances.size == demands.size
    and every j in 0..demands.size { costs_at_least(network, prices, demands[j], distances[j]) }
}

proof fn charges_cover_bill(
  network: Network,
  prices: [Int],
  demands: [Demand],
  distances: [Int],
  routes: [List<Route>],
  share: Fraction,
  scale: Int,
  done: Int,
) {
  require are_distances(network, prices, demands, distances), 0 <= done <= demands.size
  require carries(network, demands, routes, share, scale)
  claim routes[..done].sum(of_demand => charge(prices, of_demand, scale))
    >= share.units(scale)
      * range_list(0, done).sum(j => (demands.get(j)?.amount else 0) * (distances.get(j) else 0))

  if done > 0 {
    last = done - 1
    charges_cover_bill(network, prices, demands, distances, routes, share, scale, last)
    charge_covers_distance(
      network,
      prices,
      demands[last],
      distances[last],
      routes[last],
      share.units(scale),
      scale,
    )
  }
}

// Divided by the bill, whole prices become fractions that give the bound.
pub proof fn scaled_prices_give_bound(
  network: Network,
  prices: [Int],
  demands: [Demand],
  distances: [Int],
  scaled: [Fraction],
  bound: Fraction,
) {
  require prices.size == network.links.size, scaled.size == prices.size
  require are_distances(network, prices, demands, distances)
  require every e in 0..prices.size { scaled[e].is_ratio(prices[e], bill_of(demands, distances)) }
  require bound.is_ratio(worth_of(network.links, prices), bill_of(demands, distances))
  claim prices_give_bound(network, demands, scaled, bill_of(demands, distances), bound)

  bill = bill_of(demands, distances)
  prove every e in 0..prices.size {
    scaled[e].is_whole_at(bill) and price_units(scaled, e, bill) == price_of(prices, e)
  } by {
    fraction.units_of_ratio(scaled[e], prices[e], bill)
  }

  prove worth(network, scaled, bill) == worth_of(network.links, prices)
  prove every routes: List<List<Route>>, share: Fraction, denominator: Nat {
    if carries(network, demands, routes, share, denominator.value()) {
      share.units(denominator.value()) * bill <= cost(routes, denominator.value(), scaled, bill)
    }
  } by {
    scale = denominator.value()
    charges_by_link(prices, routes, scale)
    charges_cover_bill(network, prices, demands, distances, routes, share, scale, demands.size)
    sum_same(
      range_list(0, prices.size),
      e => price_of(prices, e) * total_load(routes, e, scale),
      e => price_units(scaled, e, bill) * total_load(routes, e, scale),
    )
  }
}

pub proof fn cost_is_within_worth(
  network: Network,
  prices: [Fraction],
  price_scale: Int,
  routes: [List<Route>],
  scale: Int,
) {
  require prices.size == network.links.size, price_scale > 0
  require every e in 0..prices.size {
    total_load(routes, e, scale) <= network.links[e].capacity * scale
  }

  claim cost(routes, scale, prices, price_scale) <= scale * worth(network, prices, price_scale)

  all = range_list(0, prices.size)
  sum_le(
    all,
    e => price_units(prices, e, price_scale) * total_load(routes, e, scale),
    e => scale * ((network.links.get(e)?.capacity else 0) * price_units(prices, e, price_scale)),
  )

  sum_scaled(
    all,
    scale,
    e => (network.links.get(e)?.capacity else 0) * price_units(prices, e, price_scale),
    e => scale * ((network.links.get(e)?.capacity else 0) * price_units(prices, e, price_scale)),
  )
}

proof fn ratios_keep_order(
  share: Fraction,
  units: Int,
  scale: Int,
  bound: Fraction,
  value: Int,
  bill: Int,
) {
  require share.is_ratio(units, scale), bound.is_ratio(value, bill), units * bill <= scale * value
  claim share.is_at_most(bound)
}

pub proof fn prices_bound_the_share(
  network: Network,
  demands: [Demand],
  prices: [Fraction],
  price_scale: Int,
  bound: Fraction,
) {
  require prices_give_bound(network, demands, prices, price_scale, bound)
  claim is_upper_bound(network, demands, bound)

  prove every routes: List<List<Route>>, share: Fraction, denominator: Nat {
    if is_feasible(network, demands, routes, share, denominator.value()) { share.is_at_most(bound) }
  } by {
    scale = denominator.value()
    cost_is_within_worth(network, prices, price_scale, routes, scale)
    ratios_keep_order(
      share,
      share.units(scale),
      scale,
      bound,
      worth(network, prices, price_scale),
      price_scale,
    )
  }
}
