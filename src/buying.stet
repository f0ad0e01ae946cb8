// The workings of `buy`: what to order, and a plan for the network that has it.

part of manyflows

import ./cheapest { cheapest_order }
import ./goal { Goal, Order }
import ./probe { Question, probe }
import ./relax { rounded_order }
import ./trim { trim }

// An Outcome that isn't rounded yet. If the target is out of reach, it also has the network with
// everything bought, which the rounding needs.
type Decision = reached(Purchase) | out_of_reach(Network, Plan)

fn decide(market: Market, target: Fraction, options: Options) -> Decision {
  spec network = market.network
  spec demands = market.demands
  spec offers = market.offers

  proved require market.bundle_count == bundle_count(network.links)
  proved require is_good_request(network, offers, target)

  goal = goal_for(market, target, options)
  today = purchase_of(market, goal, options, market.offers.map(_ => 0), Nat.zero(), none)
  if today.plan.share.compare(target) >= 0 {
    proof offering.nothing_is_least(network, demands, offers, today.steps, target, goal.safe_share)
    return :reached(today)
  }

  utmost = purchase_of(market, goal, options, market.everything(), Nat.zero(), none)
  if utmost.plan.share.compare(target) < 0 {
    if utmost.plan.bound.compare(goal.safe_share) >= 0 { panic("a short plan has a short bound") }
    proof offering.everything_is_most(
      network, demands, offers, utmost.steps, utmost.network, utmost.plan.bound, goal.safe_share,
    )
    return :out_of_reach(utmost.network, utmost.plan)
  }

  (floor, order) = choose(market, goal, utmost)
  purchase = purchase_of(market, goal, options, order.steps, floor, order.flow)
  if purchase.plan.share.compare(target) < 0 { panic("an order's flow carries the target") }
  :reached(purchase)
}

fn goal_for(market: Market, target: Fraction, options: Options) -> Goal {
  proved require market.bundle_count == bundle_count(market.network.links)
  claim identical(result.target, target)
  claim (result.precision is :exact) == needs_exact_prices(market.network, options)
  claim is_safe_share(result.safe_share, market.network, target, options)
  claim if result.precision is :exact { identical(result.safe_share, target) }

  units = i128(options.tolerance.units) + tolerance_scale
  margin = Fraction.from_nats(fraction.nat(units), fraction.nat(tolerance_scale))
  is_exact = is_exact_problem(market.bundle_count, options)
  Goal(target, margin, if is_exact { :exact } else { :within(F64(options.tolerance)) })
}

// Returns a floor and an order, given that buying everything reaches the target.
fn choose(market: Market, goal: Goal, utmost: Purchase) -> (Nat, Order) {
  proved require every offer in market.offers { offer.cost >= 0 }
  proved require goal.precision is not :exact or identical(goal.safe_share, goal.target)
  claim is_floor(market.network, market.demands, market.offers, goal.target, result.0.value())
  claim wastes_nothing(
    market.network, market.demands, market.offers, result.1.steps, goal.safe_share,
  )
  claim if goal.precision is :exact {
    result.0.value() == total_cost(market.offers, result.1.steps)
      or cheaper_count(market.offers, result.0.value()) > 100_000
  }

  (searched, cheapest) = if goal.precision is :exact {
    cheapest_order(market, goal.target)
  } else {
    (Nat.zero(), none)
  }

  if cheapest is some(order) { return (searched, order) }

  (relaxed, rounded) = rounded_order(market, goal)
  floor = if relaxed.compare(searched) > 0 { relaxed } else { searched }
  proof count.more_are_below_a_higher_cost(market.offers, searched.value(), floor.value())
  start = rounded else order_from(market, goal, utmost.plan)
  (floor, trim(market, goal, start))
}

// What's needed to carry the target by the routes of the plan with everything bought.
fn order_from(market: Market, goal: Goal, plan: Plan) -> Order {
  flow = market.flow_of(plan.routes, plan.share, plan.common_denominator)
  steps = market.cover(flow, goal.target, market.everything()) else panic("it reaches the target")
  Order { steps, flow }
}

// Enlarges the network and plans for it. The plan reaches the target if there's a flow that's known
// to, or if the goal is exact and any routes do.
fn purchase_of(
  market: Market,
  goal: Goal,
  options: Options,
  steps: [Int],
  floor: Nat,
  known: Flow?,
) -> Purchase {
  claim result.is_sound(market.network, market.demands, market.offers, options)
  claim result.steps == steps and result.floor.value() == floor.value()

  cost = cost_of(market.offers, steps)
  network = enlarged(market.network, market.offers, steps)

  // With exact prices, a search that's slow to finish can be left for exact routes.
  is_exact = goal.precision is :exact
  max_rounds = if is_exact { first_shortcut } else { Int.max_value() }
  var plan = solve(network, market.demands, Options { ..options, max_rounds }) catch _ {
    panic("the input was checked, and the search has its own limit")
  }

  if plan.share.compare(goal.target) < 0 and known is some(flow) {
    plan = plan.rerouted(network, market.demands, market.routing(network, flow, goal.target))
  }

  is_undecided = plan.share.compare(goal.target) < 0 and plan.bound.compare(goal.target) >= 0
  if is_exact and (is_undecided or not plan.is_within(options.tolerance)) {
    question = Question.of_purchase(steps, plan.bound, plan.bound)
    :flow(flow) = probe(market, question, :exact) else panic("some routes reach an exact bound")
    plan = plan.rerouted(network, market.demands, market.routing(network, flow, plan.bound))
  }

  if not plan.is_within(options.tolerance) { panic("the search went on until it was near enough") }
  Purchase { steps, cost, floor, network, plan }
}

// The same bound and prices, with other routes.
fn Plan.rerouted(take self, network: Network, demands: [Demand], take routing: Routing) -> Plan {
  proved require @is_sound(network, demands), routing.is_right(network, demands)
  claim result.is_sound(network, demands)

  if not @cut_off.is_empty() { panic("there are no routes in an outage") }
  Plan {
    ..self,
    share: routing.share,
    routes: routing.routes,
    loads: routing.loads,
    common_denominator: routing.scale,
  }
}
