// Audits purchases for generated problems against a slow model that tries every purchase.

import big { Nat }
import manyflows {
  Demand, Fraction, Link, Network, Offer, Options, Plan, Purchase, SharePlaces, buy, solve,
}
import ../src/samples { ring_of }
import ./checks { audit_prices, audit_routes, cut_to, expect_scaled }

const node_count = 4

type Node = Int where 0 <= it < node_count
type Small = Int where 0 <= it <= 9
type Limit = Int where 0 <= it <= 2

data DrawnLink { from: Node, to: Node, capacity: Small, is_two_way: Bool }
data DrawnOffer { link: Small, step: Small, cost: Small, limit: Limit, wanted: Limit }

type DrawnLinks = List<DrawnLink> where it.size <= 3
type DrawnDemands = List<(Node, Node, Small)> where it.size <= 2

// The target is the best share with each offer's wanted steps, so that it's often just reached,
// times 1, 0.9 or 1.1.
data Drawn {
  ring: [Small; 4],
  links: DrawnLinks,
  demands: DrawnDemands,
  offers: [DrawnOffer; 3],
  nudge: Limit,
}

data Problem { network: Network, demands: List<Demand>, offers: List<Offer>, target: Fraction }

// Capacities, amounts and steps are multiplied by the unit.
fn problem_of(drawn: Drawn, unit: Int = 1) -> Problem {
  links = ring_of(drawn.ring.map(capacity => capacity * unit)) + drawn.links.map(link => {
    Link {
      from: link.from,
      to: link.to,
      capacity: link.capacity * unit,
      is_two_way: link.is_two_way,
    }
  })

  var problem = Problem {
    network: Network { node_count, links },
    demands: [Demand { from: 0, to: 1, amount: 7 * unit }]
      + drawn.demands.map(((from, to, amount)) => Demand { from, to, amount: amount * unit }),
    offers: drawn.offers.map(offer => Offer {
      link: offer.link % links.size,
      step: (offer.step + 1) * unit,
      cost: offer.cost,
      limit: 2 - offer.limit,
    }),
    target: Fraction(1),
  }

  best = problem.best_share(drawn.offers.map(offer => 2 - max(offer.wanted, offer.limit)))
  if not best.is_zero() {
    problem.target = best.mul(Fraction([10, 9, 11][drawn.nudge], 10))
  }

  problem
}

fn Problem.enlarged(self, steps: [Int]) -> Network {
  var network = copy @network
  for at, offer in @offers { network.links[offer.link].capacity += offer.step * steps[at] }
  network
}

fn Problem.best_share(self, steps: [Int]) -> Fraction {
  solve(@enlarged(steps), @demands, Options { max_rounds: 1, exact_prices: true }).bound
}

fn Problem.reaches(self, steps: [Int], share: Fraction) -> Bool {
  @best_share(steps).compare(share) >= 0
}

fn Problem.cost(self, steps: [Int]) -> Int {
  List.filled_by(steps.size, at => steps[at] * @offers[at].cost).sum()
}

fn Problem.least_cost(self, share: Fraction) -> Int? {
  var purchases: List<List<Int>> = [[]]
  for offer in @offers {
    purchases = purchases.flat_map(steps => List.filled_by(offer.limit + 1, more => steps + [more]))
  }

  purchases.sort_by(steps => @cost(steps))
  purchases.first_where(steps => @reaches(steps, share)).map(steps => @cost(steps))
}

// The same problem with more than 32 links. The new ones lead nowhere.
fn Problem.padded(take self) -> Problem {
  for _ in 0..33 {
    @network.links.push(Link { from: 0, to: @network.node_count, capacity: 1 })
    @network.node_count += 1
  }

  self
}

// The same problem with more than 100,000 purchases. The new ones are of no use.
fn Problem.with_useless_offer(take self, cost: Int) -> Problem {
  @network.links.push(Link { from: 0, to: 0, capacity: 0 })
  @offers.push(Offer { link: @network.links.size - 1, step: 1, cost, limit: 100_000 })
  self
}

fn whole(number: Nat) -> Int {
  number.to_integer().to_int() else panic("the costs are small")
}

// Checks what holds for every problem, and returns the purchase if there is one.
fn Problem.audit(self, options: Options, safe_share: Fraction) -> Purchase? {
  purchase = match buy(@network, @demands, @offers, @target, options) {
    :reached(found) => found
    :out_of_reach(plan) => {
      everything = @offers.map(offer => offer.limit)
      audit_routes(@enlarged(everything), @demands, plan)
      expect plan.share.compare(@target) < 0 and not @reaches(everything, safe_share)
      return none
    }
  }

  Purchase { steps, network, plan, .. } = purchase
  expect network == @enlarged(steps) and whole(purchase.cost) == @cost(steps)
  audit_routes(network, @demands, plan)
  audit_prices(network, @demands, plan)
  expect plan.share.compare(@target) >= 0 and plan.is_within(options.tolerance)
  expect plan.routes.all(routes => Set.of(routes.map(route => route.links)).size == routes.size)

  for at, offer in @offers {
    expect 0 <= steps[at] <= offer.limit
    if steps[at] == 0 { continue }
    var fewer = copy steps
    fewer[at] -= 1
    expect not @reaches(fewer, safe_share)
  }

  purchase
}

test "an exact problem with few purchases gets a cheapest one" (drawn: Drawn, is_large: Bool) {
  set_time_limit(120s)
  problem = problem_of(drawn)
  posed = if is_large { problem.padded() } else { problem }
  purchase = posed.audit(Options { exact_prices: is_large }, problem.target) else return
  expect whole(purchase.cost) == problem.least_cost(problem.target)
  expect purchase.floor == purchase.cost and purchase.plan.has_exact_prices
}

// Each step costs from 1 to 10, and six are enough, so under 100,000 purchases are cheaper.
test "with any higher limits, the order is still a cheapest one, and no dearer" (
  drawn: Drawn,
  is_large: Bool,
  is_huge: Bool,
) {
  set_time_limit(120s)
  var problem = problem_of(drawn)
  for edit offer in problem.offers { offer.cost += 1 }
  least = problem.least_cost(problem.target) else return
  for edit offer in problem.offers {
    offer.limit = if is_huge { 1_000_000_000_000 } else { 1_000 }
  }

  posed = if is_large { problem.padded() } else { problem }
  purchase = posed.audit(Options { exact_prices: is_large }, problem.target)
    else panic("higher limits reach what the lower ones did")
  expect whole(purchase.cost) <= least and purchase.floor == purchase.cost
}

test "an exact problem with many purchases wastes nothing, and has a true floor" (
  drawn: Drawn,
  is_large: Bool,
  is_huge: Bool,
) {
  set_time_limit(120s)

  // With a cost of 1, all of the useless purchases are cheaper than any other that has a cost.
  var problem = problem_of(drawn, if is_huge { (1 << 56) + 1 } else { 1 })
  for edit offer in problem.offers { offer.cost *= 1_000_000 }
  posed = (if is_large { problem.padded() } else { problem }).with_useless_offer(each(0, 1))
  options = Options { exact_prices: is_large, tolerance: if is_large { 0.01 } else { 0.000001 } }
  purchase = posed.audit(options, problem.target) else return
  expect problem.least_cost(problem.target) is some(least) and whole(purchase.floor) <= least
}

test "a problem that isn't exact is only judged within its tolerance" (
  drawn: Drawn,
  is_huge: Bool,
) {
  set_time_limit(120s)
  problem = problem_of(drawn, if is_huge { (1 << 56) + 1 } else { 1 })
  safe_share = problem.target.mul(Fraction(105, 100))
  purchase = problem.padded().audit(Options { tolerance: 0.05 }, safe_share) else return
  expect problem.least_cost(problem.target) is some(least) and whole(purchase.floor) <= least
}

// The share is rounded down if it's then still within 5% of the bound, and no less than `least`.
fn expect_rounded(plan: Plan, plain: Plan, places: SharePlaces, least: Fraction) {
  share = cut_to(plain.share, places)
  is_near = plain.bound.compare(share.mul(Fraction(105, 100))) <= 0
  expect_scaled(
    plan,
    plain,
    if is_near and share.compare(least) >= 0 { share } else { plain.share },
  )
}

test "the share's places change nothing about a purchase but its plan's amounts" (
  drawn: Drawn,
  places: SharePlaces,
  is_large: Bool,
) {
  set_time_limit(120s)
  problem = if is_large { problem_of(drawn).padded() } else { problem_of(drawn) }
  Problem { network, demands, offers, target } = problem
  plain = buy(network, demands, offers, target, Options { tolerance: 0.05 })
  rounded = buy(network, demands, offers, target, Options { tolerance: 0.05, share_places: places })
  match (rounded, plain) {
    (:reached(purchase), :reached(before)) => {
      expect Purchase { ..purchase, plan: before.plan } == before
      expect_rounded(purchase.plan, before.plan, places, target)
    }
    (:out_of_reach(plan), :out_of_reach(before)) =>
      expect_rounded(plan, before, places, Fraction(0))
    else => panic("the places don't decide whether the target can be reached")
  }
}

// Two ways lead from node 0 to node 1: link 0, and links 1 and 2 in a row. Nothing is built, and
// each link has one offer, whose steps are 1. This is what it costs to send an amount the cheaper
// way first.
fn split_cost(offers: [Offer], amount: F64) -> F64? {
  ways = [(offers[0].cost, offers[0].limit), (offers[1].cost + offers[2].cost, offers[1].limit)]
  var left = amount, cost = 0.0
  for (price, room) in ways.sorted() {
    cost += F64(price) * min(left, F64(room))
    left -= min(left, F64(room))
  }

  if left > 0.0 { none } else { cost }
}

test "the floor and the cost are within the tolerance of the split costs" (
  costs: [u8; 3],
  rooms: [u16; 2],
  percent: u8,
  is_large: Bool,
) {
  set_time_limit(120s)
  limits = [Int(rooms[0]) + 1_000, Int(rooms[1]) + 1_000]
  amount = (limits[0] + limits[1]) * (percent % 98 + 1) / 100
  links = [(0, 1), (0, 2), (2, 1)].map(((from, to)) => Link { from, to, capacity: 0 })
  problem = Problem {
    network: Network { node_count, links },
    demands: [Demand { from: 0, to: 1, amount }],
    offers: List.filled_by(3, link => {
      Offer { link, step: 1, cost: costs[link], limit: limits[min(link, 1)] }
    }),
    target: Fraction(1),
  }

  posed = if is_large { problem.padded() } else { problem }
  purchase = posed.audit(Options {}, if is_large { Fraction(101, 100) } else { Fraction(1) })
    else panic("there's room for 2% more")
  least = split_cost(problem.offers, F64(amount) / 1.01) else panic("there's room")
  best = split_cost(problem.offers, F64(amount)) else panic("there's room")
  most = split_cost(problem.offers, F64(amount) * 1.01) else panic("there's room")
  expect least <= F64(whole(purchase.floor)) <= best
  expect F64(whole(purchase.cost)) <= most + F64(problem.cost([1, 1, 1]))
}
