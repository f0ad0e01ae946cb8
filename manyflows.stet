// Finds what share of many simultaneous demands a network can carry, with the paths that carry it
// and link prices that bound the best possible answer. If that's too little, it finds what to buy.
//
//     network = Network { node_count: 2, links: [Link { from: 0, to: 1, capacity: 10 }] }
//     plan = solve(network, [Demand { from: 0, to: 1, amount: 30 }])
//     expect plan.share == Fraction(1, 3)

pub module

import big { Nat }
import ./src/bound { Bound, bound_at }
import ./src/built { Built }
import ./src/bundles { Bundles }
import ./src/cheapest { cheapest_order }
import ./src/count { cheaper_count, purchase_count }
import ./src/fraction
import ./src/goal { Goal, Order }
import ./src/layout { Layout }
import ./src/market { Market }
import ./src/offers as offering {
  check_request, cost_of, enlarged, is_enlarged, is_first_offer_fault, is_floor, is_good_request,
  is_out_of_reach, is_purchase, total_cost, wastes_nothing,
}
import ./src/optimum { optimum }
import ./src/outage { cut_off_demands, outage_bound }
import ./src/probe { Question, probe }
import ./src/problem { check_input, is_first_fault, is_well_formed }
import ./src/refine { best_paths, first_shortcut, refined_prices }
import ./src/relax { rounded_order }
import ./src/routing { Flow, Proposal, Routing, empty_routing, fill }
import ./src/rules {
  are_cut_off, bundle_count, is_attainable, is_feasible, is_upper_bound, prices_give_bound,
  total_load,
}
import ./src/search { Search, aim_for }
import ./src/shrink { are_in_proportion, shrink }
import ./src/trim { trim }

pub type Network = problem.Network
pub type Link = problem.Link
pub type Demand = problem.Demand
pub type InputError = problem.InputError
pub type Offer = offering.Offer
pub type PurchaseError = offering.PurchaseError
pub type Route = rules.Route
pub type Fraction = fraction.Fraction

// Finer than six places, a tolerance would come near the rounding errors of the search.
pub type Tolerance = Decimal(6) where it > 0
pub type RoundLimit = Int where it >= 1
pub type SharePlaces = Int where 0 <= it <= 6

const tolerance_scale = 1_000_000

// Without `max_rounds`, `solve` fails if this many rounds don't reach the tolerance.
pub const give_up_rounds = 10_000_000

pub data Options {
  // The bound may be this much above the share. With 0.01, it's at most 1.01 times the share.
  tolerance: Tolerance = 0.01,
  // Stops after this many rounds, even if the bound isn't yet within the tolerance.
  max_rounds: RoundLimit? = none,
  // Solves for exact prices on a network of any size, however long that takes. `max_rounds` doesn't
  // limit that work.
  exact_prices: Bool = false,
  // Rounds the share down to this many decimal places, and scales the routes and the loads with it.
  // The plan is left unrounded if that would put the bound outside the tolerance, or a purchase's
  // plan below its target.
  share_places: SharePlaces? = none,
}

// The search and the choice of what to buy are only given these, so the places can't sway them.
fn Options.unrounded(self) -> Options { Options { ..self, share_places: none } }

pub data Plan {
  // Every demand gets this times its amount. It's above 1 if the network has room to spare.
  share: Fraction,
  // No plan has a larger share. This is the sum of each link's capacity times its price.
  bound: Fraction,
  // For each demand, the routes that carry its share, the largest first.
  routes: List<List<Route>>,
  // For each link, the total that the routes put on it.
  loads: List<Fraction>,
  // For each link, what one more unit of capacity would add to the bound.
  prices: List<Fraction>,
  // If this is true, the bound is the best share itself, and only links that hold the share back
  // have prices. If it's false, that isn't known.
  has_exact_prices: Bool,
  // The demands that have no path at all. If there are any, the share and the bound are 0.
  cut_off: List<Size>,
  // The share, the routes' amounts and the loads are all whole numbers when multiplied by this.
  common_denominator: Nat,
  // The bound and the prices are all whole numbers when multiplied by this.
  price_denominator: Nat,
  rounds: Int,
}

pub data Purchase {
  // How many steps to buy from each offer.
  steps: List<Int>,
  cost: Nat,
  // No purchase that reaches the target costs less than this.
  floor: Nat,
  // The network with the steps added, and a plan for it whose share is at least the target.
  network: Network,
  plan: Plan,
}

// If the target is out of reach, the plan is for the network with everything bought.
pub type Outcome = reached(Purchase) | out_of_reach(Plan)

// Routes the same share of every demand, as near to the largest possible as the options ask. It
// fails on bad input, or if `give_up_rounds` rounds don't get that near.
pub fn solve(network: Network, demands: [Demand], options: Options = Options {}) -> Plan
    fails InputError {
  claim terminates
  claim if succeeds {
    is_well_formed(network, demands) and result.is_sound(network, demands)
  }

  claim if not is_well_formed(network, demands) {
    fails error and is_first_fault(network, demands, error)
  }

  // It only refuses a good network if it gives up, which it never does when there's a `max_rounds`.
  claim if fails and is_well_formed(network, demands) {
    fails :tolerance_out_of_reach and options.max_rounds is none
  }

  // The number is written out, so that a smaller `give_up_rounds` breaks this too.
  claim if fails and is_well_formed(network, demands) { Search.run_round.calls.size == 10_000_000 }

  claim if succeeds { result.share.is_at_most(result.bound) }
  claim if succeeds { result.names_cut_off(network, demands) }
  claim if succeeds {
    result.is_within(options.tolerance) or result.rounds == options.max_rounds
  }

  claim if succeeds and (needs_exact_prices(network, options) or not result.cut_off.is_empty()) {
    result.has_exact_prices
  }

  check_input(network, demands)
  layout = Layout(network, demands)
  cut_off = cut_off_demands(network, demands, layout)
  if cut_off.is_empty() {
    return search_for_plan(network, demands, layout, options.unrounded(), give_up_rounds)
      .rounded(network, demands, options)
  }

  bound = outage_bound(network, demands, layout, cut_off)
  plan = Plan { ..plan_of(empty_routing(network, demands), bound, 0), cut_off }
  if not plan.is_within(options.tolerance) { panic("an outage's bound is 0") }
  plan
}

// Gives up after `patience` rounds, unless the options have their own limit.
fn search_for_plan(
  network: Network,
  demands: [Demand],
  layout: Layout,
  options: Options,
  patience: RoundLimit,
) -> Plan fails InputError {
  claim if fails { fails :tolerance_out_of_reach and options.max_rounds is none }
  claim if fails { Search.run_round.calls.size == patience }
  claim if succeeds {
    result.is_sound(network, demands) and result.cut_off.is_empty()
  }

  claim if succeeds {
    result.is_within(options.tolerance) or result.rounds == options.max_rounds
  }

  claim if succeeds and needs_exact_prices(network, options) { result.has_exact_prices }

  aim = aim_for(F64(options.tolerance))
  built = Built(network, demands)
  var search = Search(built.network, built.layout, aim), next_shortcut = first_shortcut
  for done in 0..(options.max_rounds else patience) {
    invariant done != options.max_rounds and Search.run_round.calls.size == done

    round = done + 1
    search.run_round(built.layout)
    var proposals: List<List<Proposal>>? = none
    if round == next_shortcut {
      next_shortcut *= 4
      proposals = best_paths(built.network, demands, built.layout, search)
    }

    is_last = round == options.max_rounds
    if proposals is none and (is_last or search.has_reached(aim)) {
      proposals = search.proposals(built.layout, demands)
    }

    routing = fill(network, demands, built.renumbered(proposals else continue))
    plan = plan_of(routing, best_bound(network, demands, layout, built, search, options), round)
    if is_last or plan.is_within(options.tolerance) { return plan }
  }

  fail :tolerance_out_of_reach
}

// Rounds the share down as the options ask, unless that would take it too far from the bound, or
// below the target if there is one.
fn Plan.rounded(
  take self,
  network: Network,
  demands: [Demand],
  options: Options,
  target: Fraction? = none,
) -> Plan {
  proved require @is_sound(network, demands)
  claim result.is_sound(network, demands) and result.is_scaled_from(old self)
  claim result.is_rounded_from(old self, options, target)
  claim if (old self).keeps_rules(network, demands, options) and options.max_rounds is none {
    result.keeps_rules(network, demands, options)
  }

  claim if target is some(least) and least.is_at_most((old self).share) {
    least.is_at_most(result.share)
  }

  claim if (old self).is_within(options.tolerance) and (old self).rounds != options.max_rounds {
    result.is_within(options.tolerance)
  }

  places = options.share_places else return self
  share = fraction.round_down(@share, places)
  proof fraction.ratio_compares_alike(
    share,
    @share.units(big.power(10, places)),
    big.power(10, places),
    @bound.numerator.value() * 1_000_000,
    @bound.denominator.value() * (1_000_000 + options.tolerance.units),
  )

  is_near_enough = is_near(share, @bound, options.tolerance) or @rounds == options.max_rounds
  is_short = target is some(least) and share.compare(least) < 0
  if share.compare(@share) == 0 or is_short or not is_near_enough { return self }

  full = Routing { share: @share, routes: @routes, loads: @loads, scale: @common_denominator }
  Routing { routes, loads, scale, .. } = shrink(network, demands, full, share)
  Plan { ..self, share, routes, loads, common_denominator: scale }
}

// The share is the plain one rounded down. But it's the plain plan itself if no places were asked
// for, or if that share would be too far from the bound, or below the target.
pub spec fn Plan.is_rounded_from(self, plain: Plan, options: Options, target: Fraction?) -> Bool {
  places = options.share_places else return identical(self, plain)
  scale = big.power(10, places)
  units = plain.share.numerator.value() * scale / plain.share.denominator.value()
  is_too_far = plain.rounds != options.max_rounds
    and plain.bound.numerator.value() * scale * 1_000_000
      > units * plain.bound.denominator.value() * (1_000_000 + options.tolerance.units)
  is_short =
    target is some(least) and units * least.denominator.value() < least.numerator.value() * scale
  if is_too_far or is_short { identical(self, plain) } else { @share.is_ratio(units, scale) }
}

// The share is no larger, and the routes' amounts are in proportion. Apart from the loads and their
// denominator, all else is the same.
pub spec fn Plan.is_scaled_from(self, plain: Plan) -> Bool {
  @share.is_at_most(plain.share)
    and are_in_proportion(@routes, @share, plain.routes, plain.share)
    and identical(self, Plan {
      ..plain,
      share: @share,
      routes: @routes,
      loads: @loads,
      common_denominator: @common_denominator,
    })
}

// Exact prices are promised for up to 32 bundles of parallel links, and for more if they're asked
// for. Every other threshold in the package only tunes its speed.
fn is_exact_problem(bundle_total: Size, options: Options) -> Bool {
  options.exact_prices or bundle_total <= 32
}

spec fn needs_exact_prices(network: Network, options: Options) -> Bool {
  options.exact_prices or bundle_count(network.links) <= 32
}

// `cut_off` has just the demands with no path, and if there are any, nothing can be carried.
pub spec fn Plan.names_cut_off(self, network: Network, demands: [Demand]) -> Bool {
  are_cut_off(network, demands, @cut_off)
    and (@cut_off.is_empty() or (@share.numerator.value() == 0 and @bound.numerator.value() == 0))
}

// The routes give every demand the share and fit the links, the loads are theirs, no other routes
// could beat the bound, and the bound comes from the prices. If those are exact, some routes reach
// it.
pub spec fn Plan.is_sound(self, network: Network, demands: [Demand]) -> Bool {
  scale = @common_denominator.value()
  is_feasible(network, demands, @routes, @share, scale)
    and @loads.size == network.links.size
    and (every e in 0..@loads.size { @loads[e].is_ratio(total_load(@routes, e, scale), scale) })
    and is_upper_bound(network, demands, @bound)
    and prices_give_bound(network, demands, @prices, @price_denominator.value(), @bound)
    and (not @has_exact_prices or is_attainable(network, demands, @bound))
}

// Whether the bound is at most `1 + tolerance` times the share.
pub fn Plan.is_within(self, tolerance: Tolerance) -> Bool {
  claim result
    == (@bound.numerator.value() * @share.denominator.value() * 1_000_000
      <= @share.numerator.value() * @bound.denominator.value() * (1_000_000 + tolerance.units))

  is_near(@share, @bound, tolerance)
}

fn is_near(share: Fraction, bound: Fraction, tolerance: Tolerance) -> Bool {
  upper = bound.numerator.mul(share.denominator).mul(fraction.nat(tolerance_scale))
  lower = share.numerator.mul(bound.denominator)
  upper.compare(lower.mul(fraction.nat(i128(tolerance.units) + tolerance_scale))) <= 0
}

// Returns the links that have a price, the dearest first. The first few are those worth enlarging.
pub fn Plan.links_by_price(self) -> List<Size> {
  claim every link in result { link < @prices.size }
  claim every link in 0..@prices.size { result.has(link) == (@prices[link].numerator.value() > 0) }

  // Comparing two fractions multiplies them, which only fails if memory runs out.
  spec can_compare = every a in @prices {
    every b in @prices { a.compare(b) returns _ }
  }

  claim if can_compare {
    every i in 0..result.size {
      every j in i + 1..result.size { is_listed_before(@prices, result[i], result[j]) }
    }
  }

  var links = List<Size>.filled_by(@prices.size, link => link)
  links.retain(link => not @prices[link].is_zero())

  prove if can_compare {
    is_strict_weak_order(links, (a, b) => @prices[a].compare(@prices[b]) > 0)
  }

  prove every i in 0..links.size {
    every j in i + 1..links.size { links[i] < links[j] }
  }

  links.sort_with((a, b) => @prices[a].compare(@prices[b]) > 0)
  links
}

// The first link is dearer, or it has the same price and the lower number.
spec fn is_listed_before(prices: [Fraction], first: Size, second: Size) -> Bool {
  first < prices.size
    and second < prices.size
    and prices[second].is_at_most(prices[first])
    and (first < second or not prices[first].is_at_most(prices[second]))
}

// The bound from exact prices, if they're asked for or the network is small. Otherwise it's from
// the refined prices, or from the search's own if that's lower.
fn best_bound(
  network: Network,
  demands: [Demand],
  layout: Layout,
  built: Built,
  search: Search,
  options: Options,
) -> Bound {
  claim result.is_right(network, demands)
  claim if needs_exact_prices(network, options) { result.is_exact }

  bundles = Bundles(network)
  if is_exact_problem(bundles.members.size, options) {
    best = optimum(network, demands, layout, bundles, built, search)
    return bound_at(network, demands, layout, best.prices).confirmed(network, demands, best.witness)
  }

  rough_prices = built.all_prices(network, layout, search.long_prices())
  rough = bound_at(network, demands, layout, rough_prices)
  prices = refined_prices(built.network, demands, built.layout, search) else return rough
  refined = bound_at(network, demands, layout, built.all_prices(network, layout, prices))
  if refined.value.compare(rough.value) <= 0 { refined } else { rough }
}

fn plan_of(take routing: Routing, take bound: Bound, rounds: Int) -> Plan {
  Plan {
    share: routing.share,
    bound: bound.value,
    routes: routing.routes,
    loads: routing.loads,
    prices: bound.prices,
    has_exact_prices: bound.is_exact,
    cut_off: [],
    common_denominator: routing.scale,
    price_denominator: bound.scale,
    rounds,
  }
}

// Chooses steps from the offers so that the network carries the target share, at little cost.
// There's no limit on its rounds, so it ignores `max_rounds`, and only fails on bad input.
pub fn buy(
  network: Network,
  demands: [Demand],
  offers: [Offer],
  target: Fraction = Fraction(1),
  options: Options = Options {},
) -> Outcome fails InputError | PurchaseError {
  claim succeeds == (is_well_formed(network, demands) and is_good_request(network, offers, target))
  claim if not is_well_formed(network, demands) {
    fails InputError(error) and is_first_fault(network, demands, error)
  }

  claim if fails and is_well_formed(network, demands) {
    fails PurchaseError(error) and is_first_offer_fault(network, offers, target, error)
  }

  claim if succeeds and result is :reached(purchase) {
    purchase.is_sound(network, demands, offers, options)
      and target.is_at_most(purchase.plan.share)
      and is_floor(network, demands, offers, target, purchase.floor.value())
  }

  claim if succeeds and result is :reached(purchase) {
    any safe: Fraction {
      is_safe_share(safe, network, target, options)
        and wastes_nothing(network, demands, offers, purchase.steps, safe)
    }
  }

  claim if succeeds and result is :reached(purchase) {
    if needs_exact_prices(network, options) and purchase_count(offers, offers.size) <= 100_000 {
      purchase.floor.value() == purchase.cost.value()
    }
  }

  claim if succeeds and result is :reached(purchase) {
    if needs_exact_prices(network, options) {
      purchase.floor.value() == purchase.cost.value()
        or cheaper_count(offers, purchase.floor.value()) > 100_000
    }
  }

  claim if succeeds and result is :out_of_reach(plan) {
    any larger: Network {
      is_enlarged(network, offers, offers.map(offer => offer.limit), larger)
        and plan.keeps_rules(larger, demands, options)
    }
  }

  claim if succeeds and result is :out_of_reach(_) {
    any safe: Fraction {
      is_safe_share(safe, network, target, options)
        and is_out_of_reach(network, demands, offers, safe)
    }
  }

  check_input(network, demands)
  check_request(network, offers, target)
  market = Market(network, demands, offers)
  purchase = purchase_for(market, target, options.unrounded())
  proof count.cheaper_are_among_all(offers, purchase.floor.value())

  larger = purchase.network
  unlimited = Options { ..options, max_rounds: none }
  if purchase.plan.share.compare(target) < 0 {
    plan = purchase.plan.rounded(larger, demands, unlimited)
    prove plan.keeps_rules(larger, demands, options)
    return :out_of_reach(plan)
  }

  :reached(Purchase { ..purchase, plan: purchase.plan.rounded(larger, demands, unlimited, target) })
}

// Returns a purchase that reaches the target, or if that's out of reach, one of everything.
fn purchase_for(market: Market, target: Fraction, options: Options) -> Purchase {
  spec network = market.network
  spec demands = market.demands
  spec offers = market.offers

  proved require market.bundle_count == bundle_count(network.links)
  proved require is_good_request(network, offers, target)

  goal = goal_for(market, target, options)
  today = purchase_of(market, goal, options, market.offers.map(_ => 0), Nat.zero(), none)
  if today.plan.share.compare(target) >= 0 {
    proof offering.nothing_is_least(network, demands, offers, today.steps, target, goal.safe_share)
    return today
  }

  utmost = purchase_of(market, goal, options, market.everything(), Nat.zero(), none)
  if utmost.plan.share.compare(target) < 0 {
    if utmost.plan.bound.compare(goal.safe_share) >= 0 { panic("a short plan has a short bound") }
    proof offering.everything_is_most(
      network, demands, offers, utmost.steps, utmost.network, utmost.plan.bound, goal.safe_share,
    )
    return utmost
  }

  (floor, order) = choose(market, goal, utmost)
  purchase = purchase_of(market, goal, options, order.steps, floor, order.flow)
  if purchase.plan.share.compare(target) < 0 { panic("an order's flow carries the target") }
  purchase
}

// The steps are within the offers, the cost and the network are theirs, and the plan is for that
// network.
pub spec fn Purchase.is_sound(
  self,
  network: Network,
  demands: [Demand],
  offers: [Offer],
  options: Options,
) -> Bool {
  is_purchase(offers, @steps)
    and @cost.value() == total_cost(offers, @steps)
    and is_enlarged(network, offers, @steps, @network)
    and @plan.keeps_rules(@network, demands, options)
}

// All that `solve` promises of a plan when there's no limit on its rounds.
pub spec fn Plan.keeps_rules(self, network: Network, demands: [Demand], options: Options) -> Bool {
  @is_sound(network, demands)
    and @names_cut_off(network, demands)
    and @bound.numerator.value() * @share.denominator.value() * 1_000_000
      <= @share.numerator.value() * @bound.denominator.value()
        * (1_000_000 + options.tolerance.units)
    and (@has_exact_prices or (@cut_off.is_empty() and not needs_exact_prices(network, options)))
}

// It's the target if the problem is exact, and otherwise the target times 1 plus the tolerance.
spec fn is_safe_share(
  safe: Fraction,
  network: Network,
  target: Fraction,
  options: Options,
) -> Bool {
  margin = if needs_exact_prices(network, options) { 0 } else { options.tolerance.units }
  safe.is_ratio(
    target.numerator.value() * (1_000_000 + margin),
    target.denominator.value() * 1_000_000,
  )
}

fn goal_for(market: Market, target: Fraction, options: Options) -> Goal {
  proved require market.bundle_count == bundle_count(market.network.links)
  claim identical(result.target, target)
  claim (result.precision is :exact) == needs_exact_prices(market.network, options)
  claim is_safe_share(result.safe_share, market.network, target, options)
  claim if result.precision is :exact { identical(result.safe_share, target) }

  units = i128(options.tolerance.units) + tolerance_scale
  margin = Fraction.from_nats(fraction.nat(units), fraction.nat(tolerance_scale))
  is_exact = is_exact_problem(market.bundle_count, options)
  Goal(target, margin, if is_exact { :exact } else { :within(F64(options.tolerance)) })
}

// Returns a floor and an order, given that buying everything reaches the target.
fn choose(market: Market, goal: Goal, utmost: Purchase) -> (Nat, Order) {
  proved require every offer in market.offers { offer.cost >= 0 }
  proved require goal.precision is not :exact or identical(goal.safe_share, goal.target)
  claim is_floor(market.network, market.demands, market.offers, goal.target, result.0.value())
  claim wastes_nothing(
    market.network, market.demands, market.offers, result.1.steps, goal.safe_share,
  )
  claim if goal.precision is :exact {
    result.0.value() == total_cost(market.offers, result.1.steps)
      or cheaper_count(market.offers, result.0.value()) > 100_000
  }

  (searched, cheapest) = if goal.precision is :exact {
    cheapest_order(market, goal.target)
  } else {
    (Nat.zero(), none)
  }

  if cheapest is some(order) { return (searched, order) }

  (relaxed, rounded) = rounded_order(market, goal)
  floor = if relaxed.compare(searched) > 0 { relaxed } else { searched }
  proof count.more_are_below_a_higher_cost(market.offers, searched.value(), floor.value())
  start = rounded else order_from(market, goal, utmost.plan)
  (floor, trim(market, goal, start))
}

// What's needed to carry the target by the routes of the plan with everything bought.
fn order_from(market: Market, goal: Goal, plan: Plan) -> Order {
  flow = market.flow_of(plan.routes, plan.share, plan.common_denominator)
  steps = market.cover(flow, goal.target, market.everything()) else panic("it reaches the target")
  Order { steps, flow }
}

// Enlarges the network and plans for it. The plan reaches the target if there's a flow that's known
// to, or if the goal is exact and any routes do.
fn purchase_of(
  market: Market,
  goal: Goal,
  options: Options,
  steps: [Int],
  floor: Nat,
  known: Flow?,
) -> Purchase {
  claim result.is_sound(market.network, market.demands, market.offers, options)
  claim result.steps == steps and result.floor.value() == floor.value()

  cost = cost_of(market.offers, steps)
  network = enlarged(market.network, market.offers, steps)

  // With exact prices, a search that's slow to finish can be left for exact routes.
  is_exact = goal.precision is :exact
  max_rounds = if is_exact { first_shortcut } else { Int.max_value() }
  var plan = solve(network, market.demands, Options { ..options, max_rounds }) catch _ {
    panic("the input was checked, and the search has its own limit")
  }

  if plan.share.compare(goal.target) < 0 and known is some(flow) {
    plan = plan.rerouted(network, market.demands, market.routing(network, flow, goal.target))
  }

  is_undecided = plan.share.compare(goal.target) < 0 and plan.bound.compare(goal.target) >= 0
  if is_exact and (is_undecided or not plan.is_within(options.tolerance)) {
    question = Question.of_purchase(steps, plan.bound, plan.bound)
    :flow(flow) = probe(market, question, :exact) else panic("some routes reach an exact bound")
    plan = plan.rerouted(network, market.demands, market.routing(network, flow, plan.bound))
  }

  if not plan.is_within(options.tolerance) { panic("the search went on until it was near enough") }
  Purchase { steps, cost, floor, network, plan }
}

// The same bound and prices, with other routes.
fn Plan.rerouted(take self, network: Network, demands: [Demand], take routing: Routing) -> Plan {
  proved require @is_sound(network, demands), routing.is_right(network, demands)
  claim result.is_sound(network, demands)

  if not @cut_off.is_empty() { panic("there are no routes in an outage") }
  Plan {
    ..self,
    share: routing.share,
    routes: routing.routes,
    loads: routing.loads,
    common_denominator: routing.scale,
  }
}
