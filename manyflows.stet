// Finds what share of many simultaneous demands a network can carry, with the paths that carry it
// and link prices that bound the best possible answer. If that's too little, it finds what to buy.
//
//     network = Network { node_count: 2, links: [Link { from: 0, to: 1, capacity: 10 }] }
//     plan = solve(network, [Demand { from: 0, to: 1, amount: 30 }])
//     expect plan.share == Fraction(1, 3)

pub module

part src/solving, src/buying

import big { Nat }
import ./src/count { cheaper_count }
import ./src/fraction
import ./src/layout { Layout }
import ./src/market { Market }
import ./src/offers as offering {
  check_request, cost_of, enlarged, is_enlarged, is_first_offer_fault, is_floor, is_good_request,
  is_out_of_reach, is_purchase, total_cost, wastes_nothing,
}
import ./src/outage { cut_off_demands, outage_bound }
import ./src/problem { check_input, is_first_fault, is_well_formed }
import ./src/routing { Flow, Proposal, Routing, empty_routing, fill }
import ./src/rules {
  are_cut_off, bundle_count, is_attainable, is_feasible, is_upper_bound, prices_give_bound,
  total_load,
}
import ./src/search { Search, aim_for }
import ./src/shrink { are_in_proportion }

pub type Network = problem.Network
pub type Link = problem.Link
pub type Demand = problem.Demand
pub type InputError = problem.InputError
pub type Offer = offering.Offer
pub type PurchaseError = offering.PurchaseError
pub type Route = rules.Route
pub type Fraction = fraction.Fraction

// Finer than six places, a tolerance would come near the rounding errors of the search.
pub type Tolerance = Decimal(6) where it > 0
pub type RoundLimit = Int where it >= 1
pub type SharePlaces = Int where 0 <= it <= 6

const tolerance_scale = 1_000_000

// Without `max_rounds`, `solve` fails if this many rounds don't reach the tolerance.
pub const give_up_rounds = 10_000_000

pub data Options {
  // The bound may be this much above the share. With 0.01, it's at most 1.01 times the share.
  tolerance: Tolerance = 0.01,
  // Stops after this many rounds, even if the bound isn't yet within the tolerance.
  max_rounds: RoundLimit? = none,
  // Solves for exact prices on a network of any size, however long that takes. `max_rounds` doesn't
  // limit that work.
  exact_prices: Bool = false,
  // Rounds the share down to this many decimal places, and scales the routes and the loads with it.
  // The plan is left unrounded if that would put the bound outside the tolerance, or a purchase's
  // plan below its target.
  share_places: SharePlaces? = none,
}

// The search and the choice of what to buy are only given these, so the places can't sway them.
fn Options.unrounded(self) -> Options { Options { ..self, share_places: none } }

pub data Plan {
  // Every demand gets this times its amount. It's above 1 if the network has room to spare.
  share: Fraction,
  // No plan has a larger share. This is the sum of each link's capacity times its price.
  bound: Fraction,
  // For each demand, the routes that carry its share, the largest first.
  routes: List<List<Route>>,
  // For each link, the total that the routes put on it.
  loads: List<Fraction>,
  // For each link, what one more unit of capacity would add to the bound.
  prices: List<Fraction>,
  // If this is true, the bound is the best share itself, and only links that hold the share back
  // have prices. If it's false, that isn't known.
  has_exact_prices: Bool,
  // The demands that have no path at all. If there are any, the share and the bound are 0.
  cut_off: List<Size>,
  // The share, the routes' amounts and the loads are all whole numbers when multiplied by this.
  common_denominator: Nat,
  // The bound and the prices are all whole numbers when multiplied by this.
  price_denominator: Nat,
  rounds: Int,
}

pub data Purchase {
  // How many steps to buy from each offer.
  steps: List<Int>,
  cost: Nat,
  // No purchase that reaches the target costs less than this.
  floor: Nat,
  // The network with the steps added, and a plan for it whose share is at least the target.
  network: Network,
  plan: Plan,
}

// If the target is out of reach, the plan is for the network with everything bought.
pub type Outcome = reached(Purchase) | out_of_reach(Plan)

// Routes the same share of every demand, as near to the largest possible as the options ask. It
// fails on bad input, or if `give_up_rounds` rounds don't get that near.
pub fn solve(network: Network, demands: [Demand], options: Options = Options {}) -> Plan
    fails InputError {
  claim terminates
  claim if succeeds {
    is_well_formed(network, demands) and result.is_sound(network, demands)
  }

  claim if not is_well_formed(network, demands) {
    fails error and is_first_fault(network, demands, error)
  }

  // It only refuses a good network if it gives up, which it never does when there's a `max_rounds`.
  claim if fails and is_well_formed(network, demands) {
    fails :tolerance_out_of_reach and options.max_rounds is none
  }

  // The number is written out, so that a smaller `give_up_rounds` breaks this too.
  claim if fails and is_well_formed(network, demands) { Search.run_round.calls.size == 10_000_000 }

  claim if succeeds { result.share.is_at_most(result.bound) }
  claim if succeeds { result.names_cut_off(network, demands) }
  claim if succeeds {
    result.is_within(options.tolerance) or result.rounds == options.max_rounds
  }

  claim if succeeds and (needs_exact_prices(network, options) or not result.cut_off.is_empty()) {
    result.has_exact_prices
  }

  check_input(network, demands)
  layout = Layout(network, demands)
  cut_off = cut_off_demands(network, demands, layout)
  if cut_off.is_empty() {
    return search_for_plan(network, demands, layout, options.unrounded(), give_up_rounds)
      .rounded(network, demands, options)
  }

  bound = outage_bound(network, demands, layout, cut_off)
  plan = Plan { ..plan_of(empty_routing(network, demands), bound, 0), cut_off }
  if not plan.is_within(options.tolerance) { panic("an outage's bound is 0") }
  plan
}

// The share is the plain one rounded down. But it's the plain plan itself if no places were asked
// for, or if that share would be too far from the bound, or below the target.
pub spec fn Plan.is_rounded_from(self, plain: Plan, options: Options, target: Fraction?) -> Bool {
  places = options.share_places else return identical(self, plain)
  scale = big.power(10, places)
  units = plain.share.numerator.value() * scale / plain.share.denominator.value()
  is_too_far = plain.rounds != options.max_rounds
    and plain.bound.numerator.value() * scale * 1_000_000
      > units * plain.bound.denominator.value() * (1_000_000 + options.tolerance.units)
  is_short =
    target is some(least) and units * least.denominator.value() < least.numerator.value() * scale
  if is_too_far or is_short { identical(self, plain) } else { @share.is_ratio(units, scale) }
}

// The share is no larger, and the routes' amounts are in proportion. Apart from the loads and their
// denominator, all else is the same.
pub spec fn Plan.is_scaled_from(self, plain: Plan) -> Bool {
  @share.is_at_most(plain.share)
    and are_in_proportion(@routes, @share, plain.routes, plain.share)
    and identical(self, Plan {
      ..plain,
      share: @share,
      routes: @routes,
      loads: @loads,
      common_denominator: @common_denominator,
    })
}

spec fn needs_exact_prices(network: Network, options: Options) -> Bool {
  options.exact_prices or bundle_count(network.links) <= 32
}

// `cut_off` has just the demands with no path, and if there are any, nothing can be carried.
pub spec fn Plan.names_cut_off(self, network: Network, demands: [Demand]) -> Bool {
  are_cut_off(network, demands, @cut_off)
    and (@cut_off.is_empty() or (@share.numerator.value() == 0 and @bound.numerator.value() == 0))
}

// The routes give every demand the share and fit the links, the loads are theirs, no other routes
// could beat the bound, and the bound comes from the prices. If those are exact, some routes reach
// it.
pub spec fn Plan.is_sound(self, network: Network, demands: [Demand]) -> Bool {
  scale = @common_denominator.value()
  is_feasible(network, demands, @routes, @share, scale)
    and @loads.size == network.links.size
    and (every e in 0..@loads.size { @loads[e].is_ratio(total_load(@routes, e, scale), scale) })
    and is_upper_bound(network, demands, @bound)
    and prices_give_bound(network, demands, @prices, @price_denominator.value(), @bound)
    and (not @has_exact_prices or is_attainable(network, demands, @bound))
}

// Whether the bound is at most `1 + tolerance` times the share.
pub fn Plan.is_within(self, tolerance: Tolerance) -> Bool {
  claim result
    == (@bound.numerator.value() * @share.denominator.value() * 1_000_000
      <= @share.numerator.value() * @bound.denominator.value() * (1_000_000 + tolerance.units))

  is_near(@share, @bound, tolerance)
}

fn is_near(share: Fraction, bound: Fraction, tolerance: Tolerance) -> Bool {
  upper = bound.numerator.mul(share.denominator).mul(fraction.nat(tolerance_scale))
  lower = share.numerator.mul(bound.denominator)
  upper.compare(lower.mul(fraction.nat(i128(tolerance.units) + tolerance_scale))) <= 0
}

// Returns the links that have a price, the dearest first. The first few are those worth enlarging.
pub fn Plan.links_by_price(self) -> List<Size> {
  claim every link in result { link < @prices.size }
  claim every link in 0..@prices.size { result.has(link) == (@prices[link].numerator.value() > 0) }

  // Comparing two fractions multiplies them, which only fails if memory runs out.
  spec can_compare = every a in @prices {
    every b in @prices { a.compare(b) returns _ }
  }

  claim if can_compare {
    every i in 0..result.size {
      every j in i + 1..result.size { is_listed_before(@prices, result[i], result[j]) }
    }
  }

  var links = List<Size>.filled_by(@prices.size, link => link)
  links.retain(link => not @prices[link].is_zero())

  prove if can_compare {
    is_strict_weak_order(links, (a, b) => @prices[a].compare(@prices[b]) > 0)
  }

  prove every i in 0..links.size {
    every j in i + 1..links.size { links[i] < links[j] }
  }

  links.sort_with((a, b) => @prices[a].compare(@prices[b]) > 0)
  links
}

// The first link is dearer, or it has the same price and the lower number.
spec fn is_listed_before(prices: [Fraction], first: Size, second: Size) -> Bool {
  first < prices.size
    and second < prices.size
    and prices[second].is_at_most(prices[first])
    and (first < second or not prices[first].is_at_most(prices[second]))
}

// Chooses steps from the offers so that the network carries the target share, at little cost.
// There's no limit on its rounds, so it ignores `max_rounds`, and only fails on bad input.
pub fn buy(
  network: Network,
  demands: [Demand],
  offers: [Offer],
  target: Fraction = Fraction(1),
  options: Options = Options {},
) -> Outcome fails InputError | PurchaseError {
  claim succeeds == (is_well_formed(network, demands) and is_good_request(network, offers, target))
  claim if not is_well_formed(network, demands) {
    fails InputError(error) and is_first_fault(network, demands, error)
  }

  claim if fails and is_well_formed(network, demands) {
    fails PurchaseError(error) and is_first_offer_fault(network, offers, target, error)
  }

  claim if succeeds and result is :reached(purchase) {
    purchase.is_sound(network, demands, offers, options)
      and target.is_at_most(purchase.plan.share)
      and is_floor(network, demands, offers, target, purchase.floor.value())
  }

  claim if succeeds and result is :reached(purchase) {
    any safe: Fraction {
      is_safe_share(safe, network, target, options)
        and wastes_nothing(network, demands, offers, purchase.steps, safe)
    }
  }

  claim if succeeds and result is :reached(purchase) {
    if needs_exact_prices(network, options) {
      purchase.floor.value() == purchase.cost.value()
        or cheaper_count(offers, purchase.floor.value()) > 100_000
    }
  }

  claim if succeeds and result is :out_of_reach(plan) {
    any larger: Network {
      is_enlarged(network, offers, offers.map(offer => offer.limit), larger)
        and plan.keeps_rules(larger, demands, options)
    }
  }

  claim if succeeds and result is :out_of_reach(_) {
    any safe: Fraction {
      is_safe_share(safe, network, target, options)
        and is_out_of_reach(network, demands, offers, safe)
    }
  }

  check_input(network, demands)
  check_request(network, offers, target)
  market = Market(network, demands, offers)
  unlimited = Options { ..options, max_rounds: none }
  match take decide(market, target, options.unrounded()) {
    :reached(purchase) => {
      plan = purchase.plan.rounded(purchase.network, demands, unlimited, target)
      :reached(Purchase { ..purchase, plan })
    }
    :out_of_reach(larger, plain) => {
      plan = plain.rounded(larger, demands, unlimited)
      prove plan.keeps_rules(larger, demands, options)
      :out_of_reach(plan)
    }
  }
}

// The steps are within the offers, the cost and the network are theirs, and the plan is for that
// network.
pub spec fn Purchase.is_sound(
  self,
  network: Network,
  demands: [Demand],
  offers: [Offer],
  options: Options,
) -> Bool {
  is_purchase(offers, @steps)
    and @cost.value() == total_cost(offers, @steps)
    and is_enlarged(network, offers, @steps, @network)
    and @plan.keeps_rules(@network, demands, options)
}

// All that `solve` promises of a plan when there's no limit on its rounds.
pub spec fn Plan.keeps_rules(self, network: Network, demands: [Demand], options: Options) -> Bool {
  @is_sound(network, demands)
    and @names_cut_off(network, demands)
    and @bound.numerator.value() * @share.denominator.value() * 1_000_000
      <= @share.numerator.value() * @bound.denominator.value()
        * (1_000_000 + options.tolerance.units)
    and (@has_exact_prices or (@cut_off.is_empty() and not needs_exact_prices(network, options)))
}

// It's the target if the problem is exact, and otherwise the target times 1 plus the tolerance.
spec fn is_safe_share(
  safe: Fraction,
  network: Network,
  target: Fraction,
  options: Options,
) -> Bool {
  margin = if needs_exact_prices(network, options) { 0 } else { options.tolerance.units }
  safe.is_ratio(
    target.numerator.value() * (1_000_000 + margin),
    target.denominator.value() * 1_000_000,
  )
}
