// Every purchase that some offers allow, where there are few enough to list. A purchase's *rank* is
// the number that has its steps as digits, so one with fewer steps has a lower rank.

import big { Nat }
import ./cut { Cut, values_of }
import ./fraction { Fraction, nat }
import ./offers { Offer, is_floor, is_purchase, reaches, total_cost, weighted }
import ./problem { Demand, Network }

const most_candidates = 100_000

// By rank, what each purchase costs, and whether it might still reach the target.
pub data Candidates { costs: List<Nat>, is_open: List<Bool> }

// How many different purchases the first `count` offers allow.
pub spec fn purchase_count(offers: [Offer], count: Int) -> Int {
  claim result >= 1

  if not (0 < count <= offers.size) { return 1 }
  purchase_count(offers, count - 1) * (max(offers[count - 1].limit, 0) + 1)
}

pub fn can_list(offers: [Offer]) -> Bool {
  claim result == (purchase_count(offers, offers.size) <= 100_000)

  var count: i128 = 1
  for at, offer in offers {
    invariant count == min(purchase_count(offers, at), most_candidates + 1)

    if offer.limit < 0 { panic("the offers were checked") }
    count = min(count * (i128(offer.limit) + 1), most_candidates + 1)
  }

  count <= most_candidates
}

spec fn rank(offers: [Offer], steps: [Int], count: Int) -> Int {
  if not (0 < count <= offers.size) { return 0 }
  rank(offers, steps, count - 1) * (offers[count - 1].limit + 1) + (steps.get(count - 1) else 0)
}

// Each purchase from the first `count` offers has its total weight at its rank.
spec fn are_totals(offers: [Offer], weights: [Int], count: Int, totals: [Nat]) -> Bool {
  every steps: List<Int> {
    if is_purchase(offers, steps) {
      0 <= rank(offers, steps, count) < totals.size
        and totals[rank(offers, steps, count)].value() == weighted(weights, steps, count)
    }
  }
}

// The costs are right, and every purchase that reaches the target is still open.
pub spec fn Candidates.is_right(
  self,
  network: Network,
  demands: [Demand],
  offers: [Offer],
  target: Fraction,
) -> Bool {
  @is_open.size == @costs.size
    and are_totals(offers, offers.map(offer => offer.cost), offers.size, @costs)
    and every steps: List<Int> {
      if reaches(network, demands, offers, steps, target) {
        @is_open.get(rank(offers, steps, offers.size)) == true
      }
    }
}

pub fn Candidates.new(offers: [Offer]) -> Candidates {
  claim result.is_open.size == result.costs.size and every is_open in result.is_open { is_open }
  claim are_totals(offers, offers.map(offer => offer.cost), offers.size, result.costs)

  costs = totals_by_rank(offers, offers.map(offer => nat(offer.cost)))
  Candidates { is_open: List.filled(costs.size, true), costs }
}

// Closes the purchases that the cut rules out.
pub fn Candidates.apply(edit self, offers: [Offer], cut: Cut, target: Fraction) {
  require cut.gains.size == offers.size
  claim identical(@costs, old @costs) and @is_open.size == (old @is_open).size
  claim every steps: List<Int> {
    spec at = rank(offers, steps, offers.size)
    if is_purchase(offers, steps) and cut.allows(steps, target) and (old @is_open).get(at) == true {
      @is_open[at]
    }
  }

  missing = cut.worth_needed(target).checked_sub(cut.base) else return
  gains = totals_by_rank(offers, cut.gains)
  @is_open = List.filled_by(@is_open.size, at => @is_open[at] and gains[at].compare(missing) >= 0)
}

// Returns the rank of the cheapest open purchase. Of several, it's the lowest, so that purchase
// with any step fewer is closed.
pub fn Candidates.cheapest(self) -> Size {
  require @is_open.size == @costs.size
  claim result < @costs.size
  claim every at in 0..@costs.size {
    if @is_open[at] { @costs[result].value() <= @costs[at].value() }
  }

  var best = @is_open.find(true) else panic("buying everything reaches the target")
  for at, cost in @costs {
    if @is_open[at] and cost.compare(@costs[best]) < 0 { best = at }
  }

  best
}

pub fn purchase_at(offers: [Offer], rank_wanted: Size) -> List<Int> {
  var steps = List.filled(offers.size, 0), left = rank_wanted
  for at, offer in reverse offers {
    steps[at] = left % (offer.limit + 1)
    left /= offer.limit + 1
  }

  steps
}

fn totals_by_rank(offers: [Offer], weights: [Nat]) -> List<Nat> {
  require can_list(offers)
  claim are_totals(offers, values_of(weights), offers.size, result)

  var totals: List<Nat> = [Nat.zero()]
  for at, offer in offers {
    invariant are_totals(offers, values_of(weights), at, totals)

    // Any number of offers may have this limit, and copying the list for each would be slow.
    if offer.limit == 0 { continue }
    choices = offer.limit + 1
    totals = List.filled_by(totals.size * choices, longer => {
      totals[longer / choices].add(weights[at].mul(nat(longer % choices)))
    })
  }

  totals
}
