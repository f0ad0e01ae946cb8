// What one set of link prices says about every purchase.
//
// At any prices, no share is more than the network's worth divided by the bill, and each step
// that's bought adds a fixed amount to the worth. So one *cut* rules out all the purchases that add
// too little, and gives a floor under the cost of the rest.

import big { Integer, Nat }
import ./bound { bound_at }
import ./fraction { Fraction, ceil_div, nat, units_of_ratio }
import ./layout { Layout }
import ./offers {
  Offer, added, cost_of, fits_purchase, is_between, is_purchase, reaches, total_cost, weighted,
  weighted_adds_one,
}
import ./problem { Demand, Network }
import ./rules { Route, carries, cost, price_units, prices_give_bound, total_load, worth }

// The network's worth with nothing bought, what one step of each offer adds to that, and the bill.
pub data Cut { base: Nat, gains: List<Nat>, bill: Nat }

pub spec fn values_of(numbers: [Nat]) -> [Int] { numbers.map(number => number.value()) }

pub spec fn Cut.worth_with(self, steps: [Int]) -> Int {
  @base.value() + weighted(values_of(@gains), steps, @gains.size)
}

pub spec fn Cut.allows(self, steps: [Int], share: Fraction) -> Bool {
  share.numerator.value() * @bill.value() <= share.denominator.value() * @worth_with(steps)
}

// It allows every purchase that reaches a share.
pub spec fn Cut.is_right(self, network: Network, demands: [Demand], offers: [Offer]) -> Bool {
  @gains.size == offers.size and every steps: List<Int>, share: Fraction {
    if reaches(network, demands, offers, steps, share) { @allows(steps, share) }
  }
}

// Under the proposed prices, some demand has to have no free path.
pub fn Cut.new(
  network: Network,
  demands: [Demand],
  offers: [Offer],
  layout: Layout,
  proposed: [Integer],
) -> Cut {
  claim result.is_right(network, demands, offers)

  bound = bound_at(network, demands, layout, proposed)
  var gains = List<Nat>()
  for offer in offers {
    gains.push(bound.prices[offer.link].to_units(bound.scale).mul(nat(offer.step)))
  }

  spec before = bound
  cut = Cut { base: bound.value.to_units(bound.scale), gains, bill: bound.scale }
  proof prices_give_cut(network, demands, offers, before.prices, before.value, cut)
  cut
}

pub fn Cut.worth(self, steps: [Int]) -> Nat {
  claim result.value() == @worth_with(steps)

  var total = copy @base
  for at, gain in @gains {
    invariant total.value() == @base.value() + weighted(values_of(@gains), steps, at)

    if steps[at] != 0 { total = total.add(gain.mul(nat(steps[at]))) }
  }

  total
}

// The least worth that allows this share.
pub fn Cut.worth_needed(self, share: Fraction) -> Nat {
  claim every steps: List<Int> {
    @allows(steps, share) == (@worth_with(steps) >= result.value())
  }

  ceil_div(share.numerator.mul(@bill), share.denominator)
}

pub fn Cut.rules_out(self, steps: [Int], share: Fraction) -> Bool {
  claim result == not @allows(steps, share)

  share.numerator.mul(@bill).compare(share.denominator.mul(@worth(steps))) > 0
}

// Whether it rules out this share for every purchase from `low` to `high` that costs at most
// `budget`. Money is charged for at the worth that it buys in the offer `best`. No purchase then
// comes out further ahead than the one that has just the steps that beat that rate.
pub fn Cut.rules_out_all(
  self,
  offers: [Offer],
  low: [Int],
  high: [Int],
  budget: Nat,
  best: Size,
  share: Fraction,
) -> Bool {
  require @gains.size == offers.size, low.size == offers.size
  claim if result {
    every steps: List<Int> {
      if is_between(low, steps, high) and total_cost(offers, steps) <= budget.value() {
        not @allows(steps, share)
      }
    }
  }

  (price, amount) = (nat(offers[best].cost), @gains[best])
  corner = List.filled_by(offers.size, at => {
    is_ahead =
      low[at] != high[at] and price.mul(@gains[at]).compare(amount.mul(nat(offers[at].cost))) > 0
    if is_ahead { high[at] } else { low[at] }
  })

  (worth, needed, outlay) = (@worth(corner), @worth_needed(share), cost_of(offers, corner))
  most = price.mul(worth).add(amount.mul(budget))
  if most.compare(price.mul(needed).add(amount.mul(outlay))) >= 0 { return false }
  prove every steps: List<Int> {
    if is_between(low, steps, high) and total_cost(offers, steps) <= budget.value() {
      @worth_with(steps) < needed.value()
    }
  } by {
    corner_is_furthest_ahead(
      values_of(@gains),
      offers.map(offer => offer.cost),
      steps,
      corner,
      price.value(),
      amount.value(),
      offers.size,
    )
    shortfall_follows(
      price.value(),
      amount.value(),
      @base.value(),
      weighted(values_of(@gains), steps, offers.size),
      total_cost(offers, steps),
      weighted(values_of(@gains), corner, offers.size),
      outlay.value(),
      budget.value(),
      needed.value(),
    )
  }

  true
}

proof fn shortfall_follows(
  price: Int,
  amount: Int,
  base: Int,
  gained: Int,
  spent: Int,
  corner_gained: Int,
  corner_spent: Int,
  budget: Int,
  needed: Int,
) {
  require price >= 0, amount >= 0, spent <= budget
  require price * gained - amount * spent <= price * corner_gained - amount * corner_spent
  require price * (base + corner_gained) + amount * budget < price * needed + amount * corner_spent
  claim base + gained < needed
}

proof fn corner_is_furthest_ahead(
  gains: [Int],
  costs: [Int],
  steps: [Int],
  corner: [Int],
  price: Int,
  amount: Int,
  count: Int,
) {
  require 0 <= count <= steps.size, corner.size == steps.size
  require gains.size == steps.size, costs.size == steps.size
  require every at in 0..steps.size {
    if price * gains[at] > amount * costs[at] {
      steps[at] <= corner[at]
    } else {
      steps[at] >= corner[at]
    }
  }

  claim price * weighted(gains, steps, count) - amount * weighted(costs, steps, count)
    <= price * weighted(gains, corner, count) - amount * weighted(costs, corner, count)

  if count > 0 {
    last = count - 1
    corner_is_furthest_ahead(gains, costs, steps, corner, price, amount, last)
    weighted_adds_one(gains, steps, last)
    weighted_adds_one(gains, corner, last)
    weighted_adds_one(costs, steps, last)
    weighted_adds_one(costs, corner, last)
    prove (price * gains[last] - amount * costs[last]) * (steps[last] - corner[last]) <= 0
  }
}

// The least cost, rounded up, at which split steps would allow this share. If nothing would, this
// is at least the cost of all the offers that add any worth.
pub fn Cut.floor(self, offers: [Offer], share: Fraction) -> Nat {
  require @gains.size == offers.size
  claim every steps: List<Int> {
    if is_purchase(offers, steps) and @allows(steps, share) {
      result.value() <= total_cost(offers, steps)
    }
  }

  last = @last_needed(offers, share) else return @floor_at_rate(offers, share, nat(0), nat(1))
  @floor_at_rate(offers, share, nat(offers[last].cost), @gains[last])
}

// If offers are bought up in order of their cost for each unit of worth, returns the last that this
// share needs.
fn Cut.last_needed(self, offers: [Offer], share: Fraction) -> Size? {
  var order = List<Size>.filled_by(offers.size, at => at)
  order.retain(at => not @gains[at].is_zero())
  order.sort_with((a, b) => {
    nat(offers[a].cost).mul(@gains[b]).compare(nat(offers[b].cost).mul(@gains[a])) < 0
  })

  needed = @worth_needed(share)
  var total = copy @base, last: Size? = none
  for at in order {
    if total.compare(needed) >= 0 { break }
    total = total.add(@gains[at].mul(nat(offers[at].limit)))
    last = at
  }

  last
}

// Charges for the missing worth at the rate `price / amount`, less all that could be saved on
// offers that are cheaper. That's a floor at any rate.
fn Cut.floor_at_rate(self, offers: [Offer], share: Fraction, price: Nat, amount: Nat) -> Nat {
  require @gains.size == offers.size, not amount.is_zero()
  claim every steps: List<Int> {
    if is_purchase(offers, steps) and @allows(steps, share) {
      result.value() <= total_cost(offers, steps)
    }
  }

  var saved = Nat.zero()
  for at, offer in offers {
    invariant saved.value() == savings(offers, values_of(@gains), price.value(), amount.value(), at)
    invariant every j in 0..at { offers[j].cost >= 0 }

    saving = price.mul(@gains[at]).checked_sub(amount.mul(nat(offer.cost))) else continue
    saved = saved.add(saving.mul(nat(offer.limit)))
  }

  charge = price.mul(share.numerator.mul(@bill))
  rebate = share.denominator.mul(price.mul(@base).add(saved))
  owed = charge.checked_sub(rebate) else Nat.zero()
  floor = ceil_div(owed, amount.mul(share.denominator))
  prove every steps: List<Int> {
    if is_purchase(offers, steps) and @allows(steps, share) {
      floor.value() <= total_cost(offers, steps)
    }
  } by {
    savings_limit_worth(
      offers,
      values_of(@gains),
      steps,
      price.value(),
      amount.value(),
      offers.size,
    )
    floor_follows(
      floor.value(),
      total_cost(offers, steps),
      share,
      @bill.value(),
      @base.value(),
      weighted(values_of(@gains), steps, offers.size),
      price.value(),
      amount.value(),
      saved.value(),
    )
  }

  floor
}

proof fn floor_follows(
  floor: Int,
  spent: Int,
  share: Fraction,
  bill: Int,
  base: Int,
  gained: Int,
  price: Int,
  amount: Int,
  saved: Int,
) {
  spec numerator = share.numerator.value()
  spec denominator = share.denominator.value()

  require price >= 0, amount > 0, spent >= 0
  require numerator * bill <= denominator * (base + gained)
  require price * gained <= amount * spent + saved
  require (floor - 1) * (amount * denominator)
    < max(price * (numerator * bill) - denominator * (price * base + saved), 0)

  claim floor <= spent

  prove price * (numerator * bill) <= price * (denominator * (base + gained))
}

spec fn savings(offers: [Offer], gains: [Int], price: Int, amount: Int, count: Int) -> Int {
  range_list(0, count).sum(at => {
    max(price * (gains.get(at) else 0) - amount * (offers.get(at)?.cost else 0), 0)
      * (offers.get(at)?.limit else 0)
  })
}

proof fn savings_limit_worth(
  offers: [Offer],
  gains: [Int],
  steps: [Int],
  price: Int,
  amount: Int,
  count: Int,
) {
  require is_purchase(offers, steps), 0 <= count <= offers.size
  claim price * weighted(gains, steps, count)
    <= amount * weighted(offers.map(offer => offer.cost), steps, count)
      + savings(offers, gains, price, amount, count)

  if count > 0 {
    last = count - 1
    savings_limit_worth(offers, gains, steps, price, amount, last)
    weighted_adds_one(gains, steps, last)
    weighted_adds_one(offers.map(offer => offer.cost), steps, last)
    saving = max(price * (gains.get(last) else 0) - amount * offers[last].cost, 0)
    prove savings(offers, gains, price, amount, count)
      == savings(offers, gains, price, amount, last) + saving * offers[last].limit
    prove (price * (gains.get(last) else 0) - amount * offers[last].cost) * steps[last]
      <= saving * offers[last].limit
  }
}

spec fn are_gains(offers: [Offer], prices: [Fraction], price_scale: Int, gains: [Nat]) -> Bool {
  gains.size <= offers.size and every at in 0..gains.size {
    0 <= offers[at].link < prices.size
      and gains[at].value() == price_units(prices, offers[at].link, price_scale) * offers[at].step
  }
}

proof fn gains_by_link(
  offers: [Offer],
  prices: [Fraction],
  price_scale: Int,
  gains: [Nat],
  steps: [Int],
  count: Int,
) {
  require are_gains(offers, prices, price_scale, gains), 0 <= count <= gains.size
  claim weighted(values_of(gains), steps, count) == range_list(0, prices.size)
    .sum(e => price_units(prices, e, price_scale) * added(offers, steps, count, e))

  if count > 0 {
    gains_by_link(offers, prices, price_scale, gains, steps, count - 1)
    weighted_adds_one(values_of(gains), steps, count - 1)
    offer = offers[count - 1]
    more = offer.step * (steps.get(count - 1) else 0)
    prove every e in 0..prices.size {
      added(offers, steps, count, e)
        == added(offers, steps, count - 1, e) + if e == offer.link { more } else { 0 }
    }

    sum_differs_at(
      range_list(0, prices.size),
      offers[count - 1].link,
      e => price_units(prices, e, price_scale) * added(offers, steps, count, e),
      e => price_units(prices, e, price_scale) * added(offers, steps, count - 1, e),
    )
  }
}

proof fn cost_is_within_enlarged_worth(
  network: Network,
  offers: [Offer],
  steps: [Int],
  prices: [Fraction],
  price_scale: Int,
  routes: [List<Route>],
  scale: Int,
  count: Int,
) {
  require fits_purchase(network, offers, steps, routes, scale)
  require price_scale > 0, 0 <= count <= network.links.size

  spec links = range_list(0, count)
  claim links.sum(e => price_units(prices, e, price_scale) * total_load(routes, e, scale))
    <= scale * links.sum(
      e => (network.links.get(e)?.capacity else 0) * price_units(prices, e, price_scale)
    )
      + scale * links.sum(
        e => price_units(prices, e, price_scale) * added(offers, steps, offers.size, e)
      )

  if count > 0 {
    cost_is_within_enlarged_worth(
      network,
      offers,
      steps,
      prices,
      price_scale,
      routes,
      scale,
      count - 1,
    )
  }
}

proof fn prices_give_cut(
  network: Network,
  demands: [Demand],
  offers: [Offer],
  prices: [Fraction],
  bound: Fraction,
  cut: Cut,
) {
  spec bill = cut.bill.value()

  require prices_give_bound(network, demands, prices, bill, bound)
  require cut.base.value() == bound.units(bill)
  require cut.gains.size == offers.size, are_gains(offers, prices, bill, cut.gains)

  claim cut.is_right(network, demands, offers)

  units_of_ratio(bound, worth(network, prices, bill), bill)
  prove every steps: List<Int>, target: Fraction, routes: List<List<Route>>, share: Fraction, scale: Nat {
    if target.is_at_most(share)
        and carries(network, demands, routes, share, scale.value())
        and fits_purchase(network, offers, steps, routes, scale.value()) {
      cut.allows(steps, target)
    }
  } by {
    gains_by_link(offers, prices, bill, cut.gains, steps, offers.size)
    cost_is_within_enlarged_worth(
      network,
      offers,
      steps,
      prices,
      bill,
      routes,
      scale.value(),
      prices.size,
    )
    prove cost(routes, scale.value(), prices, bill) <= scale.value() * cut.worth_with(steps)
    smaller_share_is_allowed(
      target,
      share,
      share.units(scale.value()),
      scale.value(),
      bill,
      cut.worth_with(steps),
    )
  }
}

proof fn smaller_share_is_allowed(
  target: Fraction,
  share: Fraction,
  units: Int,
  scale: Int,
  bill: Int,
  value: Int,
) {
  require target.is_at_most(share), share.is_ratio(units, scale)
  require bill >= 0, units * bill <= scale * value
  claim target.numerator.value() * bill <= target.denominator.value() * value
}
