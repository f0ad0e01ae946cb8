// What a plan's prices and a purchase's floor tell a planner. These follow for every plan that
// `solve` returns, and every purchase that `buy` does.

import big { Nat }
import ./manyflows { Demand, Fraction, Network, Offer, Options, Plan, Purchase, Route, buy, solve }
import ./src/count {
  cheaper_are_among_all, cheaper_count, more_are_below_a_higher_cost, purchase_count,
}
import ./src/duality
import ./src/fraction
import ./src/offers as offering { is_enlarged, is_floor, is_purchase, reaches, total_cost }
import ./src/rules {
  bundle_count, carries, cost, is_attainable, is_feasible, is_upper_bound, price_units, serves,
  total_load, worth,
}

// However the capacities are changed, no share can exceed the sum of each new capacity times its
// old price. So enlarging a link gains at most its price for each unit, beyond the old bound, and
// enlarging only links that have no price never gets past that bound.
pub proof fn prices_limit_any_upgrade(
  network: Network,
  demands: [Demand],
  plan: Plan,
  changed: Network,
  limit: Fraction,
) {
  require plan.is_sound(network, demands), has_same_links(network, changed)
  require limit.is_ratio(
    worth(changed, plan.prices, plan.price_denominator.value()),
    plan.price_denominator.value(),
  )
  claim is_upper_bound(changed, demands, limit)

  prove every routes: List<List<Route>>, share: Fraction, scale: Nat {
    if carries(changed, demands, routes, share, scale.value()) {
      carries(network, demands, routes, share, scale.value())
    }
  }

  duality.prices_bound_the_share(
    changed,
    demands,
    plan.prices,
    plan.price_denominator.value(),
    limit,
  )
}

// If the prices are exact, a link that has one holds the share back. Some routes reach the bound,
// and once any capacity is taken from that link, none do.
pub proof fn exact_prices_are_on_bottlenecks(
  network: Network,
  demands: [Demand],
  plan: Plan,
  changed: Network,
  link: Size,
) {
  require plan.is_sound(network, demands), plan.has_exact_prices
  require link < plan.prices.size, plan.prices[link].numerator.value() > 0
  require has_same_links(network, changed)
  require every e in 0..network.links.size {
    if e == link {
      changed.links[e].capacity < network.links[e].capacity
    } else {
      changed.links[e].capacity == network.links[e].capacity
    }
  }

  claim is_attainable(network, demands, plan.bound)
  claim every routes: List<List<Route>>, share: Fraction, scale: Nat {
    if is_feasible(changed, demands, routes, share, scale.value()) {
      not plan.bound.is_at_most(share)
    }
  }

  // At the same prices, the changed network is worth less.
  price_scale = plan.price_denominator.value()
  prove price_units(plan.prices, link, price_scale) > 0
  sum_differs_at(
    range_list(0, plan.prices.size),
    link,
    e => (network.links.get(e)?.capacity else 0) * price_units(plan.prices, e, price_scale),
    e => (changed.links.get(e)?.capacity else 0) * price_units(plan.prices, e, price_scale),
  )

  prove worth(changed, plan.prices, price_scale) < worth(network, plan.prices, price_scale)
  prove every routes: List<List<Route>>, share: Fraction, scale: Nat {
    if is_feasible(changed, demands, routes, share, scale.value()) {
      not plan.bound.is_at_most(share)
    }
  } by {
    prove carries(network, demands, routes, share, scale.value())
    duality.cost_is_within_worth(changed, plan.prices, price_scale, routes, scale.value())
    ratios_keep_strict_order(
      share,
      share.units(scale.value()),
      scale.value(),
      plan.bound,
      worth(network, plan.prices, price_scale),
      price_scale,
    )
  }
}

proof fn ratios_keep_strict_order(
  share: Fraction,
  units: Int,
  scale: Int,
  bound: Fraction,
  value: Int,
  bill: Int,
) {
  require share.is_ratio(units, scale), bound.is_ratio(value, bill), units * bill < scale * value
  claim not bound.is_at_most(share)
}

// Only the capacities may differ.
pub spec fn has_same_links(a: Network, b: Network) -> Bool {
  a.links.size == b.links.size and every e in 0..a.links.size {
    a.links[e].from == b.links[e].from
      and a.links[e].to == b.links[e].to
      and a.links[e].is_two_way == b.links[e].is_two_way
  }
}

// Take any routes that fit, such as the plan's own. The capacity that they leave idle, at the
// plan's prices, adds up to no more than the bound minus their share. So no link has both a high
// price and much room, and routes that reach the bound fill every link that has a price.
pub proof fn idle_capacity_is_cheap(
  network: Network,
  demands: [Demand],
  plan: Plan,
  routes: List<List<Route>>,
  share: Fraction,
  denominator: Nat,
) {
  spec scale = denominator.value()
  spec price_scale = plan.price_denominator.value()

  require plan.is_sound(network, demands)
  require is_feasible(network, demands, routes, share, denominator.value())

  claim range_list(0, network.links.size).sum(e => {
    price_units(plan.prices, e, price_scale) * idle(network, routes, e, scale)
  }) <= plan.bound.units(price_scale) * scale - share.units(scale) * price_scale

  fraction.units_of_ratio(plan.bound, worth(network, plan.prices, price_scale), price_scale)
  idle_is_worth_minus_cost(network, routes, scale, plan.prices, price_scale, network.links.size)
}

pub spec fn idle(network: Network, routes: [List<Route>], link: Int, scale: Int) -> Int {
  (network.links.get(link)?.capacity else 0) * scale - total_load(routes, link, scale)
}

proof fn idle_is_worth_minus_cost(
  network: Network,
  routes: [List<Route>],
  scale: Int,
  prices: [Fraction],
  price_scale: Int,
  done: Int,
) {
  require done >= 0

  spec links = range_list(0, done)
  claim links.sum(e => price_units(prices, e, price_scale) * idle(network, routes, e, scale))
    == scale * links.sum(
      e => (network.links.get(e)?.capacity else 0) * price_units(prices, e, price_scale)
    ) - links.sum(e => price_units(prices, e, price_scale) * total_load(routes, e, scale))

  if done > 0 {
    idle_is_worth_minus_cost(network, routes, scale, prices, price_scale, done - 1)
  }
}

// Take any other steps from the offers, enlarge the network by hand, and route it in any way. If
// that carries the target, those steps cost at least the floor. That goes for the purchase's own
// too.
pub proof fn no_rival_is_below_the_floor(
  network: Network,
  demands: [Demand],
  offers: [Offer],
  target: Fraction,
  purchase: Purchase,
  steps: List<Int>,
  larger: Network,
  rival: Plan,
) {
  require is_floor(network, demands, offers, target, purchase.floor.value())
  require is_purchase(offers, steps), is_enlarged(network, offers, steps, larger)
  require is_feasible(larger, demands, rival.routes, rival.share, rival.common_denominator.value())
  require target.is_at_most(rival.share)
  claim purchase.floor.value() <= total_cost(offers, steps)

  prove carries(network, demands, rival.routes, rival.share, rival.common_denominator.value())
  prove offering.fits_purchase(
    network,
    offers,
    steps,
    rival.routes,
    rival.common_denominator.value(),
  )

  // So the rival is one of the purchases that the floor speaks of.
  prove reaches(network, demands, offers, steps, target)
}

// Take an exact problem, and any steps that reach its target. If no more than 100,000 purchases
// cost less than those, the order from `buy` costs no more, and its floor equals its cost. That
// goes for the order's own steps too.
pub proof fn no_rival_among_the_cheapest_costs_less(
  network: Network,
  demands: [Demand],
  offers: [Offer],
  target: Fraction,
  options: Options,
  rival: List<Int>,
) {
  require options.exact_prices or bundle_count(network.links) <= 32
  require reaches(network, demands, offers, rival, target)
  require cheaper_count(offers, total_cost(offers, rival)) <= 100_000
  claim if buy(network, demands, offers, target, options) returns outcome {
    if outcome is :reached(purchase) {
      purchase.cost.value() <= total_cost(offers, rival)
        and purchase.floor.value() == purchase.cost.value()
    }
  }

  prove every floor: Nat {
    if floor.value() <= total_cost(offers, rival) {
      cheaper_count(offers, floor.value()) <= 100_000
    }
  } by {
    more_are_below_a_higher_cost(offers, floor.value(), total_cost(offers, rival))
  }
}

// An exact problem with no more than 100,000 purchases in all gets a cheapest one. This counts them
// in another way than `buy`'s claim does, so it checks that `cheaper_count` doesn't overcount.
pub proof fn few_purchases_give_a_cheapest(
  network: Network,
  demands: [Demand],
  offers: [Offer],
  target: Fraction,
  options: Options,
) {
  require options.exact_prices or bundle_count(network.links) <= 32
  require purchase_count(offers, offers.size) <= 100_000
  claim if buy(network, demands, offers, target, options) returns outcome {
    if outcome is :reached(purchase) { purchase.floor.value() == purchase.cost.value() }
  }

  prove every floor: Nat { cheaper_count(offers, floor.value()) <= 100_000 } by {
    cheaper_are_among_all(offers, floor.value())
  }
}

// With `share_places`, `solve` gives the plan that it would without, rounded down and scaled.
pub proof fn places_only_round_a_plan(network: Network, demands: [Demand], options: Options) {
  claim if solve(network, demands, Options { ..options, share_places: none }) returns plain {
    if solve(network, demands, options) returns plan {
      plan.is_scaled_from(plain) and plan.is_rounded_from(plain, options, none)
    }
  }
}

// The same goes for the plans from `buy`, and nothing else in its answer changes.
pub proof fn places_dont_change_what_to_buy(
  network: Network,
  demands: [Demand],
  offers: [Offer],
  target: Fraction,
  options: Options,
) {
  spec unlimited = Options { ..options, max_rounds: none }

  claim if buy(network, demands, offers, target, Options {
    ..options,
    share_places: none,
  }) returns plain {
    if buy(network, demands, offers, target, options) returns outcome {
      match plain {
        :reached(before) => outcome is :reached(purchase)
          and identical(purchase, Purchase { ..before, plan: purchase.plan })
          and purchase.plan.is_scaled_from(before.plan)
          and purchase.plan.is_rounded_from(before.plan, unlimited, target)
        :out_of_reach(before) => outcome is :out_of_reach(plan)
          and plan.is_scaled_from(before)
          and plan.is_rounded_from(before, unlimited, none)
      }
    }
  }
}
