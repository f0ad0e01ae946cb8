// Takes steps out of an order, one offer at a time, until a cut shows that each one left is needed.
// A step that's needed stays so as others go.

import big { Nat }
import ./cut { Cut, values_of }
import ./fraction { Fraction, nat }
import ./goal { Goal, Order }
import ./market { Market, whole_load }
import ./offers { is_one_fewer, needs_step, one_fewer_weighs_less, wastes_nothing }
import ./probe { Question, probe }

// A step can be kept once a cut rules out the safe share without it. But that cut may be far from
// the step's link, so it's still worth asking, until this many answers in a row have been no. By
// then the network is so full that each answer is slow, and hardly any would be yes.
const patience = 16

type Trimmer {
  order: Order,
  // The cuts that have been found, and what the order is worth to each.
  cuts: List<Cut> = [],
  worths: List<Nat> = [],
  // All the free steps are kept until last, since they may take the place of some that aren't.
  keeps_free: Bool = true,
  misses: Int = 0,
}

spec fn are_right(market: Market, cuts: [Cut]) -> Bool {
  every cut in cuts { cut.is_right(market.network, market.demands, market.offers) }
}

pub fn trim(market: Market, goal: Goal, take order: Order) -> Order {
  claim wastes_nothing(market.network, market.demands, market.offers, result.steps, goal.safe_share)

  turns = least_useful_first(market, order, goal.target)
  var trimmer = Trimmer { order }
  trimmer.order.steps = market.with_free_steps(trimmer.order.steps)
  for at in turns {
    if market.offers[at].cost > 0 { trimmer.trim_offer(market, goal, at) }
  }

  trimmer.keeps_free = false
  trimmer.shrink_to_flow(market, goal.target)
  for at in turns {
    if market.offers[at].cost == 0 { trimmer.trim_offer(market, goal, at) }
  }

  if not shows_no_waste(market, trimmer.cuts, trimmer.order.steps, goal.safe_share) {
    panic("a cut shows that each step is needed")
  }

  trimmer.order
}

// Sorts the offers by how much traffic would have to move to do without a step, for what that
// saves.
fn least_useful_first(market: Market, order: Order, target: Fraction) -> List<Size> {
  capacities = market.capacities(order.steps)
  var turns = List<(F64, Size)>()
  for bundle, positions in market.by_bundle {
    load = whole_load(order.flow, target, bundle) else panic("the order carries its flow")
    for at in positions {
      offer = market.offers[at]
      moved = load - capacities[bundle] + offer.step
      turns.push((F64(moved) / F64(max(offer.cost, 1)), at))
    }
  }

  turns.sorted_by(turn => turn.0).map(turn => turn.1)
}

// It takes out all the steps that the cuts allow at the safe share, and if that's too many, the new
// cut allows fewer. Beyond that, it tries one step, and doubles its stride while that works.
fn Trimmer.trim_offer(edit self, market: Market, goal: Goal, at: Size) {
  proved require are_right(market, @cuts)
  claim are_right(market, @cuts)

  var stride = 1, fewest = 0
  while @order.steps[at] > fewest {
    var count = @most_spare(at, goal.safe_share)
    is_optional = count == 0
    if is_optional and @misses < patience {
      count = min(stride, min(@order.steps[at] - fewest, @most_spare(at, goal.target)).ceil_div(2))
    }

    if count == 0 { return }
    var steps = copy @order.steps
    steps[at] -= count

    question = Question.of_purchase(steps, goal.target, goal.safe_share)
    match probe(market, question, goal.precision) {
      :flow(flow) => {
        if is_optional { stride = count.checked_add(count) else count }
        @misses = 0
        @order = Order { steps, flow }
        @shrink_to_flow(market, goal.target)
      }
      :cut(cut) => {
        fewest = steps[at] + 1
        if is_optional { @misses += 1 }
        @worths.push(cut.worth(@order.steps))
        @cuts.push(cut)
      }
    }
  }
}

// How many of an offer's steps could go before a cut ruled out this share.
fn Trimmer.most_spare(self, at: Size, share: Fraction) -> Int {
  var most = nat(@order.steps[at])
  for number, cut in @cuts {
    slack = @worths[number].checked_sub(cut.worth_needed(share)) else return 0
    count = (slack.div_rem(cut.gains[at]) else continue).quotient
    if count.compare(most) < 0 { most = count }
  }

  most.to_integer().to_int() else panic("it's at most the steps that there are")
}

// Drops the steps that the flow doesn't use.
fn Trimmer.shrink_to_flow(edit self, market: Market, target: Fraction) {
  steps = market.cover(@order.flow, target, @order.steps) else panic("the order carries its flow")
  @order.steps = if @keeps_free { market.with_free_steps(steps) } else { steps }
  @worths = @cuts.map(cut => cut.worth(@order.steps))
}

fn shows_no_waste(market: Market, cuts: [Cut], steps: [Int], share: Fraction) -> Bool {
  proved require are_right(market, cuts)
  claim if result {
    wastes_nothing(market.network, market.demands, market.offers, steps, share)
  }

  var is_needed = steps.map(count => count == 0)
  for cut in cuts {
    invariant is_needed.size == steps.size and every at in 0..steps.size {
      if is_needed[at] {
        needs_step(market.network, market.demands, market.offers, steps, at, share)
      }
    }

    (worth, needed) = (cut.worth(steps), cut.worth_needed(share))
    prove every at in 0..cut.gains.size {
      every fewer: List<Int> {
        if is_one_fewer(steps, at, fewer) {
          cut.worth_with(fewer) == worth.value() - cut.gains[at].value()
        }
      }
    } by {
      one_fewer_weighs_less(values_of(cut.gains), steps, at, fewer, cut.gains.size)
    }

    is_needed = List.filled_by(steps.size, at => {
      is_needed[at] or worth.compare(needed.add(cut.gains[at])) < 0
    })
  }

  is_needed.all(is_so => is_so)
}
