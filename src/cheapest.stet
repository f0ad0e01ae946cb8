// Finds a cheapest purchase where all of them can be listed. It tries the cheapest that no cut has
// ruled out, and each that falls short gives another cut, which usually rules out many more.

import big { Nat }
import ./candidates { Candidates, purchase_at }
import ./cut { Cut }
import ./fraction { Fraction }
import ./goal { Order }
import ./market { Market }
import ./offers { cost_of, is_floor, total_cost, wastes_nothing }
import ./probe { Question, probe }
import ./trim { are_right, shows_no_waste }

// Buying everything has to reach the target.
pub fn cheapest_order(market: Market, target: Fraction) -> Order {
  claim wastes_nothing(market.network, market.demands, market.offers, result.steps, target)
  claim is_floor(
    market.network,
    market.demands,
    market.offers,
    target,
    total_cost(market.offers, result.steps),
  )

  var candidates = Candidates(market.offers), cuts = List<Cut>()
  loop {
    invariant candidates.is_right(market.network, market.demands, market.offers, target)

    rank = candidates.cheapest()
    steps = purchase_at(market.offers, rank)
    question = Question { steps, budget: Nat.zero(), enough: target, too_much: target }
    match probe(market, question, :exact) {
      :cut(cut) => {
        candidates.apply(market.offers, cut, target)
        cuts.push(cut)
      }
      :flow(flow) => {
        if cost_of(market.offers, steps).compare(candidates.costs[rank]) != 0 {
          panic("a rank's purchase has that rank's cost")
        }

        if not shows_no_waste(market, cuts, steps, target) { panic("lower ranks are ruled out") }
        return Order { steps, flow }
      }
    }
  }
}
