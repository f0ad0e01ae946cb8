// Finds a cheapest purchase, unless more than 100,000 cost less.
//
// It searches *ranges* of purchases, from a low to a high number of steps for each offer. A range
// is dropped once a cut rules out all of it that's below the ceiling, and is otherwise split in
// two. Each purchase that reaches the target lowers the ceiling to its own cost.

import big { Nat }
import ./count { beyond_any_few, cheaper_count, horizon }
import ./fraction { Fraction, nat }
import ./goal { Order }
import ./judge { Judge }
import ./market { Market }
import ./offers {
  Offer, cost_of, each_adds_its_weight, fewer_weigh_no_more, is_between, is_floor, is_within,
  reaches, total_cost, wastes_nothing,
}

// `best` is the cheapest purchase so far, and the ceiling is its cost.
type Hunt { judge: Judge, ceiling: Nat, best: List<Int>? = none }

spec fn Hunt.is_right(self, market: Market, target: Fraction) -> Bool {
  @judge.is_right(market)
    and if @best is some(steps) {
      total_cost(market.offers, steps) == @ceiling.value()
        and wastes_nothing(market.network, market.demands, market.offers, steps, target)
    } else {
      true
    }
}

// Returns a floor, and an order that costs just that. If there's no order, more than 100,000
// purchases cost less than the floor. Buying everything has to reach the target.
pub fn cheapest_order(market: Market, target: Fraction) -> (Nat, Order?) {
  proved require every offer in market.offers { offer.cost >= 0 }
  claim is_floor(market.network, market.demands, market.offers, target, result.0.value())
  claim if result.1 is some(order) {
    total_cost(market.offers, order.steps) == result.0.value()
      and wastes_nothing(market.network, market.demands, market.offers, order.steps, target)
  } else {
    cheaper_count(market.offers, result.0.value()) > 100_000
  }

  limit = horizon(market.offers)
  var hunt = Hunt { judge: Judge(market, target), ceiling: nat(limit else beyond_any_few) }
  hunt.search(market, target, market.offers.map(_ => 0), market.everything())

  steps = hunt.best else {
    if limit is none { panic("buying everything reaches the target") }
    return (hunt.ceiling, none)
  }

  (hunt.ceiling, Order { flow: hunt.judge.flow_for(market, target, steps), steps })
}

// Afterward, nothing in the range reaches the target for less than the ceiling.
fn Hunt.search(edit self, market: Market, target: Fraction, low: [Int], most: [Int]) {
  spec offers = market.offers

  proved require @is_right(market, target), every offer in offers { offer.cost >= 0 }
  claim @is_right(market, target) and @ceiling.value() <= (old @ceiling).value()
  claim @best is not none or ((old @best) is none and @ceiling.value() == (old @ceiling).value())
  claim every steps: List<Int> {
    if is_between(low, steps, most) { not is_bargain(market, target, steps, @ceiling.value()) }
  }

  spent = cost_of(market.offers, low)
  var high = most.list(), has_asked = false
  loop {
    invariant every steps: List<Int> {
      if is_between(low, steps, most) and is_bargain(market, target, steps, @ceiling.value()) {
        is_between(low, steps, high)
      }
    }

    prove every steps: List<Int> {
      if is_between(low, steps, high) { spent.value() <= total_cost(offers, steps) }
    } by {
      fewer_weigh_no_more(offers.map(offer => offer.cost), low, steps, offers.size)
    }

    room = @ceiling.checked_sub(spent.add(nat(1))) else return
    high = affordable(market.offers, low, high, room)
    if @judge.rules_out(market, target, low, high, spent, room) { return }

    // Once it's settled which offers are bought, one answer often covers any number of their steps.
    is_affordable = cost_of(market.offers, high).compare(@ceiling) < 0
    if is_affordable or (not has_asked and undecided_offer(market.offers, low, high) is none) {
      has_asked = true
      if not @judge.is_enough(market, target, high) { return }
    }

    if is_affordable {
      @keep(market, target, high)
      continue
    }

    (at, split) = split_of(market.offers, low, high, @judge.pressing_offer(market, low, high))
    var upper = low.list()
    upper[at] = split

    // allow(may-not-terminate): `upper` has more steps and is still below the ceiling. Each call buys
    // another offer or halves one's range, so they go a few dozen deep at most.
    @search(market, target, upper, high)
    high[at] = split - 1
  }
}

// It reaches the target for less than the ceiling.
spec fn is_bargain(market: Market, target: Fraction, steps: [Int], ceiling: Int) -> Bool {
  reaches(market.network, market.demands, market.offers, steps, target)
    and total_cost(market.offers, steps) < ceiling
}

// Lowers each offer's high steps to those that `room` would pay for, on top of the low ones.
fn affordable(offers: [Offer], low: [Int], high: [Int], room: Nat) -> List<Int> {
  proved require every offer in offers { offer.cost >= 0 }
  require low.size == offers.size
  claim every steps: List<Int> {
    if is_between(low, steps, high)
        and total_cost(offers, steps) <= total_cost(offers, low) + room.value() {
      is_between(low, steps, result)
    }
  }

  money = room.to_integer().to_i128() else panic("the ceiling fits")
  lowered = List.filled_by(offers.size, at => {
    cost = offers[at].cost
    if i128(high[at] - low[at]) * cost <= money { high[at] } else { low[at] + Int(money / cost) }
  })

  prove every steps: List<Int> {
    if is_between(low, steps, high)
        and total_cost(offers, steps) <= total_cost(offers, low) + room.value() {
      is_between(low, steps, lowered)
    }
  } by {
    prove every at in 0..offers.size { steps[at] <= lowered[at] } by {
      each_adds_its_weight(offers.map(offer => offer.cost), low, steps, at, offers.size)
    }
  }

  lowered
}

// The dearest offer that has a cost, and that the range may or may not buy.
fn undecided_offer(offers: [Offer], low: [Int], high: [Int]) -> Size? {
  dearest_where(offers, at => low[at] == 0 and high[at] > 0)
}

// Returns an offer, and the fewest steps of it in the upper part of the range. Free steps are never
// split, since having them all can't hurt.
fn split_of(offers: [Offer], low: [Int], high: [Int], pressing: Size?) -> (Size, Int) {
  if pressing is some(at) and low[at] == 0 { return (at, 1) }
  if undecided_offer(offers, low, high) is some(at) { return (at, 1) }
  at = dearest_where(offers, other => low[other] < high[other])
    else panic("the high steps cost more than the low ones")
  (at, high[at] - (high[at] - low[at] - 1) / 2)
}

fn dearest_where(offers: [Offer], is_open: fn(Size) -> Bool) -> Size? {
  var dearest: Size? = none, cost = 0
  for at, offer in offers {
    if offer.cost > cost and is_open(at) { (dearest, cost) = (at, offer.cost) }
  }

  dearest
}

// Takes out each step that a purchase can do without, and makes what's left the best.
fn Hunt.keep(edit self, market: Market, target: Fraction, found: [Int]) {
  spec offers = market.offers

  proved require @judge.is_right(market), every offer in offers { offer.cost >= 0 }
  require found.size == market.offers.size
  claim @is_right(market, target) and @best is not none
  claim @ceiling.value() <= total_cost(offers, found)

  // The free steps go last, since they may take the place of some that aren't.
  var turns = List<Size>.filled_by(found.size, at => at)
  turns.sort_by_int(at => -market.offers[at].cost)
  var steps = found.list()
  for done, at in turns {
    invariant @judge.is_right(market) and is_within(steps, found)
    invariant every other in turns[..done] {
      other < steps.size and needs_at_least(market, target, steps, other, steps[other])
    }

    steps[at] = fewest_steps(edit @judge, market, target, steps, at)
  }

  @ceiling = cost_of(market.offers, steps)
  @best = steps
}

// No part of the purchase reaches the target with fewer than `count` steps of this offer.
spec fn needs_at_least(
  market: Market,
  target: Fraction,
  steps: [Int],
  at: Int,
  count: Int,
) -> Bool {
  every part: List<Int> {
    if is_within(part, steps) and (part.get(at) else 0) < count {
      not reaches(market.network, market.demands, market.offers, part, target)
    }
  }
}

// The fewest steps of one offer with which a purchase still reaches the target.
fn fewest_steps(
  edit judge: Judge,
  market: Market,
  target: Fraction,
  steps: [Int],
  at: Size,
) -> Int {
  proved require judge.is_right(market)
  claim judge.is_right(market) and result <= steps[at]
  claim needs_at_least(market, target, steps, at, result)

  var fewest = 0, enough = steps[at]
  while fewest < enough {
    // Each trial that falls short rules out all of its parts too.
    invariant needs_at_least(market, target, steps, at, fewest)

    // Most often every step is needed, so the first try is just one fewer.
    var trial = steps.list()
    trial[at] = if enough == steps[at] { enough - 1 } else { fewest + (enough - fewest) / 2 }
    if judge.is_enough(market, target, trial) { enough = trial[at] } else { fewest = trial[at] + 1 }
  }

  enough
}
