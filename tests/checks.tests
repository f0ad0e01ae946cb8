// What the tests in this folder expect of a plan. It's all worked out as a user could, with only
// the package's public names.

import big { Nat }
import manyflows { Demand, Fraction, Network, Plan, SharePlaces }

pub fn audit_routes(network: Network, demands: [Demand], plan: Plan) {
  var loads = network.links.map(_ => Fraction(0))
  for at, demand in demands {
    var total = Fraction(0)
    for route in plan.routes[at] {
      expect route.nodes.first() == demand.from and route.nodes.last() == demand.to
      expect Set.of(route.nodes).size == route.links.size + 1 and not route.amount.is_zero()
      for step, number in route.links {
        link = network.links[number]
        ends: (Int, Int) = (route.nodes[step], route.nodes[step + 1])
        expect ends == (link.from, link.to) or (link.is_two_way and ends == (link.to, link.from))
        loads[number] = loads[number].add(route.amount)
      }

      total = total.add(route.amount)
    }

    expect total == plan.share.mul(Fraction(demand.amount))
    for later in 1..plan.routes[at].size {
      expect plan.routes[at][later].amount.compare(plan.routes[at][later - 1].amount) <= 0
    }
  }

  expect loads == plan.loads
  for at, link in network.links { expect loads[at].compare(Fraction(link.capacity)) <= 0 }
}

// Works out the bound again, from the prices alone.
pub fn audit_prices(network: Network, demands: [Demand], plan: Plan) {
  var worth = Fraction(0), bill = Fraction(0)
  for at, link in network.links {
    worth = worth.add(plan.prices[at].mul(Fraction(link.capacity)))
  }

  expect worth == plan.bound

  for demand in demands {
    if demand.amount == 0 { continue }
    distance = cheapest(network, plan.prices, demand) else {
      expect plan.bound.is_zero()
      return
    }

    bill = bill.add(distance.mul(Fraction(demand.amount)))
  }

  expect bill == Fraction(1)
}

fn cheapest(network: Network, prices: [Fraction], demand: Demand) -> Fraction? {
  var costs = List<Fraction?>.filled(network.node_count, none)
  costs[demand.from] = Fraction(0)
  for _ in 1..network.node_count {
    for at, link in network.links {
      extend_path(edit costs, link.from, link.to, prices[at])
      if link.is_two_way { extend_path(edit costs, link.to, link.from, prices[at]) }
    }
  }

  costs[demand.to]
}

fn extend_path(edit costs: [Fraction?], from: Int, to: Int, price: Fraction) {
  cost = (costs[from] else return).add(price)
  if costs[to] is some(known) and known.compare(cost) <= 0 { return }
  costs[to] = cost
}

// Finds the largest share with this many places that isn't above the given one, a bit at a time.
pub fn cut_to(share: Fraction, places: SharePlaces) -> Fraction {
  var units = 0
  for bit in reverse 0..62 {
    if Fraction(units + (1 << bit), 10.pow(places)).compare(share) <= 0 { units += 1 << bit }
  }

  Fraction(units, 10.pow(places))
}

// The plan is the plain one with this share, and with all of its amounts and loads in proportion.
pub fn expect_scaled(plan: Plan, plain: Plan, share: Fraction) {
  if share == plain.share {
    expect plan == plain
    return
  }

  factor = share.mul(Fraction.from_nats(plain.share.denominator, plain.share.numerator))
  var expected = Plan { ..plain, share, common_denominator: plan.common_denominator }
  expected.loads = plain.loads.map(load => load.mul(factor))
  for edit routes in expected.routes {
    for edit route in routes { route.amount = route.amount.mul(factor) }
  }

  expect plan == expected
  scale = Fraction.from_nats(plan.common_denominator, Nat.from_u64(1))
  amounts = plan.routes.flat_map(routes => routes.map(route => route.amount))
  for number in [share] + plan.loads + amounts {
    expect number.mul(scale).denominator == Nat.from_u64(1)
  }
}
