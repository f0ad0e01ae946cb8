// Offers of more capacity, the checks that they pass on the way in, and what it means to buy them.
// A *purchase* is a list of steps, with a number for each offer.

import big { Nat }
import ./fraction { Fraction, nat }
import ./problem { Demand, Link, Network }
import ./rules { Route, carries, is_feasible, is_upper_bound, total_load }

// Each step adds `step` to the link's capacity and costs `cost`. At most `limit` can be bought.
pub data Offer { link: Int, step: Int, cost: Int, limit: Int }

// A case that has a number holds the position of the offer that's at fault.
pub type PurchaseError =
  | offer_link_unknown(Size)
  | step_below_one(Size)
  | negative_cost(Size)
  | negative_limit(Size)
  | capacity_too_large(Size)
  | zero_target

pub PurchaseError is Shown {
  fn text(self) -> Text {
    match self {
      :offer_link_unknown(offer) => "offer {offer} names a link that isn't in the network"
      :step_below_one(offer) => "offer {offer} has a step below 1"
      :negative_cost(offer) => "offer {offer} has a negative cost"
      :negative_limit(offer) => "offer {offer} has a negative limit"
      :capacity_too_large(offer) => "offer {offer} could take its link's capacity above 2^63 - 1"
      :zero_target => "the target has to be above 0"
    }
  }
}

// The capacity that the first `count` offers could add to a link.
spec fn most_added(offers: [Offer], count: Int, link: Int) -> Int {
  offers.first_items(max(count, 0))
    .sum(offer => if offer.link == link { offer.step * offer.limit } else { 0 })
}

spec fn is_good_offer(network: Network, offers: [Offer], at: Int) -> Bool {
  0 <= at < offers.size
    and 0 <= offers[at].link < network.links.size
    and offers[at].step >= 1
    and offers[at].cost >= 0
    and offers[at].limit >= 0
    and not could_overflow(network, offers, at)
}

spec fn could_overflow(network: Network, offers: [Offer], at: Int) -> Bool {
  offer = offers.get(at) else return false
  capacity = network.links.get(offer.link)?.capacity else 0
  capacity + most_added(offers, at + 1, offer.link) > Int.max_value()
}

pub spec fn is_good_request(network: Network, offers: [Offer], target: Fraction) -> Bool {
  are_good_before(network, offers, offers.size) and target.numerator.value() > 0
}

spec fn are_good_before(network: Network, offers: [Offer], end: Int) -> Bool {
  end <= offers.size and every at in 0..end { is_good_offer(network, offers, at) }
}

// The error is true of the first offer at fault, or if there's none, of the target.
pub spec fn is_first_offer_fault(
  network: Network,
  offers: [Offer],
  target: Fraction,
  error: PurchaseError,
) -> Bool {
  match error {
    :offer_link_unknown(at) => at < offers.size
      and are_good_before(network, offers, at)
      and not (0 <= offers[at].link < network.links.size)
    :step_below_one(at) =>
      at < offers.size and are_good_before(network, offers, at) and offers[at].step < 1
    :negative_cost(at) =>
      at < offers.size and are_good_before(network, offers, at) and offers[at].cost < 0
    :negative_limit(at) =>
      at < offers.size and are_good_before(network, offers, at) and offers[at].limit < 0
    :capacity_too_large(at) =>
      are_good_before(network, offers, at) and could_overflow(network, offers, at)
    :zero_target => are_good_before(network, offers, offers.size) and target.numerator.value() == 0
  }
}

pub fn check_request(network: Network, offers: [Offer], target: Fraction) fails PurchaseError {
  claim succeeds == is_good_request(network, offers, target)
  claim if fails error { is_first_offer_fault(network, offers, target, error) }

  var ceilings = network.links.map(link => link.capacity)
  for at, offer in offers {
    invariant ceilings.size == network.links.size and are_good_before(network, offers, at)
    invariant every e in 0..ceilings.size {
      ceilings[e] == network.links[e].capacity + most_added(offers, at, e)
    }

    if not (0 <= offer.link < network.links.size) { fail :offer_link_unknown(at) }
    if offer.step < 1 { fail :step_below_one(at) }
    if offer.cost < 0 { fail :negative_cost(at) }
    if offer.limit < 0 { fail :negative_limit(at) }
    ceiling = i128(offer.step) * offer.limit + ceilings[offer.link]
    if ceiling > Int.max_value() { fail :capacity_too_large(at) }
    ceilings[offer.link] = Int(ceiling)
  }

  if target.is_zero() { fail :zero_target }
}

pub spec fn is_purchase(offers: [Offer], steps: [Int]) -> Bool {
  steps.size == offers.size and every at in 0..offers.size { 0 <= steps[at] <= offers[at].limit }
}

// The total of a weight for each step, over the first `count` offers.
pub spec fn weighted(weights: [Int], steps: [Int], count: Int) -> Int {
  range_list(0, count).sum(at => (weights.get(at) else 0) * (steps.get(at) else 0))
}

pub spec fn total_cost(offers: [Offer], steps: [Int]) -> Int {
  weighted(offers.map(offer => offer.cost), steps, offers.size)
}

// The capacity that the steps from the first `count` offers add to a link.
pub spec fn added(offers: [Offer], steps: [Int], count: Int, link: Int) -> Int {
  range_list(0, count).sum(at => if offers.get(at)?.link == link {
    (offers.get(at)?.step else 0) * (steps.get(at) else 0)
  } else {
    0
  })
}

// It's the same network, except that each link has gained the steps that were bought for it.
pub spec fn is_enlarged(network: Network, offers: [Offer], steps: [Int], larger: Network) -> Bool {
  larger.node_count == network.node_count
    and larger.links.size == network.links.size
    and every e in 0..network.links.size {
      larger.links[e].from == network.links[e].from
        and larger.links[e].to == network.links[e].to
        and larger.links[e].is_two_way == network.links[e].is_two_way
        and larger.links[e].capacity
          == network.links[e].capacity + added(offers, steps, offers.size, e)
    }
}

// The steps are a purchase, and with them some routes carry the target or more.
pub spec fn reaches(
  network: Network,
  demands: [Demand],
  offers: [Offer],
  steps: [Int],
  target: Fraction,
) -> Bool {
  is_purchase(offers, steps) and any routes: List<List<Route>>, share: Fraction, scale: Nat {
    target.is_at_most(share)
      and carries(network, demands, routes, share, scale.value())
      and fits_purchase(network, offers, steps, routes, scale.value())
  }
}

pub spec fn fits_purchase(
  network: Network,
  offers: [Offer],
  steps: [Int],
  routes: [List<Route>],
  scale: Int,
) -> Bool {
  every e in 0..network.links.size {
    total_load(routes, e, scale)
      <= (network.links[e].capacity + added(offers, steps, offers.size, e)) * scale
  }
}

// No purchase that reaches the target costs less than this.
pub spec fn is_floor(
  network: Network,
  demands: [Demand],
  offers: [Offer],
  target: Fraction,
  floor: Int,
) -> Bool {
  every steps: List<Int> {
    if reaches(network, demands, offers, steps, target) { floor <= total_cost(offers, steps) }
  }
}

pub spec fn is_out_of_reach(
  network: Network,
  demands: [Demand],
  offers: [Offer],
  share: Fraction,
) -> Bool {
  every steps: List<Int> { not reaches(network, demands, offers, steps, share) }
}

// With any one step fewer, the purchase wouldn't reach this share.
pub spec fn wastes_nothing(
  network: Network,
  demands: [Demand],
  offers: [Offer],
  steps: [Int],
  share: Fraction,
) -> Bool {
  every at in 0..steps.size { needs_step(network, demands, offers, steps, at, share) }
}

pub spec fn needs_step(
  network: Network,
  demands: [Demand],
  offers: [Offer],
  steps: [Int],
  at: Int,
  share: Fraction,
) -> Bool {
  every fewer: List<Int> {
    if is_one_fewer(steps, at, fewer) { not reaches(network, demands, offers, fewer, share) }
  }
}

pub spec fn is_one_fewer(steps: [Int], at: Int, fewer: [Int]) -> Bool {
  0 <= at < steps.size and fewer.size == steps.size and every j in 0..steps.size {
    fewer[j] == steps[j] - if j == at { 1 } else { 0 }
  }
}

// Each offer has from `low` to `high` steps.
pub spec fn is_between(low: [Int], steps: [Int], high: [Int]) -> Bool {
  steps.size == low.size
    and steps.size == high.size
    and every at in 0..steps.size { low[at] <= steps[at] <= high[at] }
}

// No offer has more steps than in `high`.
pub spec fn is_within(steps: [Int], high: [Int]) -> Bool {
  steps.size == high.size and every at in 0..steps.size { steps[at] <= high[at] }
}

pub fn enlarged(network: Network, offers: [Offer], steps: [Int]) -> Network {
  require steps.size == offers.size
  claim is_enlarged(network, offers, steps, result)

  var capacities = network.links.map(link => link.capacity)
  for at, offer in offers {
    invariant capacities.size == network.links.size and every e in 0..capacities.size {
      capacities[e] == network.links[e].capacity + added(offers, steps, at, e)
    }

    capacities[offer.link] += offer.step * steps[at]
  }

  links = List.filled_by(capacities.size, e => Link { ..network.links[e], capacity: capacities[e] })
  Network { node_count: network.node_count, links }
}

// Panics unless the steps are within the offers.
pub fn cost_of(offers: [Offer], steps: [Int]) -> Nat {
  claim is_purchase(offers, steps) and result.value() == total_cost(offers, steps)

  if steps.size != offers.size { panic("a purchase has a number for each offer") }
  var cost = Nat.zero()
  for at, offer in offers {
    invariant cost.value() == weighted(offers.map(each_offer => each_offer.cost), steps, at)

    if not (0 <= steps[at] <= offer.limit) { panic("a purchase is within the limits") }
    if steps[at] != 0 { cost = cost.add(nat(i128(offer.cost) * steps[at])) }
  }

  cost
}

pub proof fn nothing_is_least(
  network: Network,
  demands: [Demand],
  offers: [Offer],
  nothing: [Int],
  target: Fraction,
  share: Fraction,
) {
  require every offer in offers { offer.cost >= 0 }
  require every count in nothing { count == 0 }
  claim total_cost(offers, nothing) == 0 and is_floor(network, demands, offers, target, 0)
  claim wastes_nothing(network, demands, offers, nothing, share)
}

// No purchase gets past a bound on the network with everything bought.
pub proof fn everything_is_most(
  network: Network,
  demands: [Demand],
  offers: [Offer],
  limits: [Int],
  larger: Network,
  bound: Fraction,
  target: Fraction,
) {
  require limits == offers.map(offer => offer.limit), every offer in offers { offer.step >= 1 }
  require is_enlarged(network, offers, limits, larger), is_upper_bound(larger, demands, bound)
  require not target.is_at_most(bound)
  claim is_out_of_reach(network, demands, offers, target)

  prove every steps: List<Int>, routes: List<List<Route>>, share: Fraction, scale: Nat {
    if is_purchase(offers, steps)
        and carries(network, demands, routes, share, scale.value())
        and fits_purchase(network, offers, steps, routes, scale.value()) {
      not target.is_at_most(share)
    }
  } by {
    prove carries(larger, demands, routes, share, scale.value())
    prove every e in 0..network.links.size {
      added(offers, steps, offers.size, e) <= added(offers, limits, offers.size, e)
    }

    prove is_feasible(larger, demands, routes, share, scale.value())
  }
}

pub proof fn weighted_adds_one(weights: [Int], steps: [Int], count: Int) {
  require count >= 0
  claim weighted(weights, steps, count + 1)
    == weighted(weights, steps, count) + (weights.get(count) else 0) * (steps.get(count) else 0)
}

pub proof fn fewer_weigh_no_more(weights: [Int], steps: [Int], high: [Int], count: Int) {
  require is_within(steps, high), count >= 0, every weight in weights { weight >= 0 }
  claim weighted(weights, steps, count) <= weighted(weights, high, count)

  if count > 0 { fewer_weigh_no_more(weights, steps, high, count - 1) }
}

pub proof fn each_adds_its_weight(weights: [Int], low: [Int], steps: [Int], at: Int, count: Int) {
  require is_within(low, steps), 0 <= at < count <= steps.size, weights.size == steps.size
  require every weight in weights { weight >= 0 }
  claim weighted(weights, low, count) + weights[at] * (steps[at] - low[at])
    <= weighted(weights, steps, count)

  if at < count - 1 { each_adds_its_weight(weights, low, steps, at, count - 1) }
}

pub proof fn one_fewer_weighs_less(
  weights: [Int],
  steps: [Int],
  at: Int,
  fewer: [Int],
  count: Int,
) {
  require is_one_fewer(steps, at, fewer), count >= 0
  claim weighted(weights, fewer, count)
    == weighted(weights, steps, count) - if at < count { weights.get(at) else 0 } else { 0 }

  if count > 0 { one_fewer_weighs_less(weights, steps, at, fewer, count - 1) }
}
