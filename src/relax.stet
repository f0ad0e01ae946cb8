// Buys as if steps could be split, which gives a floor, and a flow whose steps can be rounded up.
//
// It spends a budget that's known to be a floor. If that isn't enough, the cut that says so gives a
// higher floor to try. That's Newton's method, so it takes only a few tries, however large the
// costs.

import big { Nat }
import ./fraction { Fraction }
import ./goal { Goal, Order }
import ./market { Market }
import ./offers { is_floor }
import ./probe { Precision, Question, is_quick_to_solve, probe }
import ./routing { Flow }

// The flow is none if the share is out of reach.
data Relaxed { floor: Nat, flow: Flow? }

// Returns a floor that's at least the split cost of `target / margin`, and an order that's within a
// step of each offer of the split cost of `target * margin`. If that share is out of reach, there
// may be no order. The target itself has to be within reach.
pub fn rounded_order(market: Market, goal: Goal) -> (Nat, Order?) {
  proved require every offer in market.offers { offer.cost >= 0 }
  claim is_floor(market.network, market.demands, market.offers, goal.target, result.0.value())

  Goal { target, margin, precision, .. } = goal
  if is_quick_to_solve(market) {
    best = relax(market, Nat.zero(), target, target, precision)
    return (best.floor, rounded(market, best.flow, target))
  }

  // The search needs a gap to work in. It's below the target for the floor, and above it for the
  // order.
  lower = target.mul(Fraction.from_nats(margin.denominator, margin.numerator))
  below = relax(market, Nat.zero(), lower, target, precision)
  above = relax(market, below.floor, target, target.mul(margin), precision)
  (below.floor, rounded(market, above.flow else below.flow, target))
}

fn rounded(market: Market, found: Flow?, target: Fraction) -> Order? {
  flow = try found
  Order { steps: try market.cover(flow, target, market.everything()), flow }
}

// Raises a floor for the share `too_much` until split steps carry `enough` for no more than that.
fn relax(
  market: Market,
  start: Nat,
  enough: Fraction,
  too_much: Fraction,
  precision: Precision,
) -> Relaxed {
  claim result.floor.value() == start.value()
    or is_floor(market.network, market.demands, market.offers, too_much, result.floor.value())

  steps = market.with_free_steps(market.offers.map(_ => 0))
  var floor = copy start
  loop {
    match probe(market, Question { steps, budget: floor, enough, too_much }, precision) {
      :flow(flow) => return Relaxed { floor, flow }
      :cut(cut) => {
        if cut.rules_out(market.everything(), too_much) { return Relaxed { floor, flow: none } }
        floor = cut.floor(market.offers, too_much)
      }
    }
  }
}
