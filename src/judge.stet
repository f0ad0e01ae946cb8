// Tells exactly whether purchases reach a target. It keeps the latest flow and the cuts that were
// last of use, which answer most questions. An estimate answers nearly all the rest, so a
// probe is only needed where the best share is too near the target for floats to tell.
//
// Floats only pick out the cut that's likely to answer, and the cut itself then decides.

import big { Nat }
import ./cut { Cut, values_of }
import ./estimate { Estimator, Guess }
import ./fraction { Fraction }
import ./market { Market }
import ./offers { fewer_weigh_no_more, is_between, is_within, reaches, total_cost }
import ./probe { Question, probe }
import ./routing { Flow }
import ./vector { dot }

// Each question may look at every cut, and the search seldom comes back to an old one.
const most_cuts = 256

// This is far more than the floats' rounding errors.
const slack = 1e-9

// A cut, and what part of the missing worth one step of each offer supplies.
data Kept { cut: Cut, parts: List<F64>, last_used: Int }

pub type Judge { kept: List<Kept> = [], uses: Int = 0, flow: Flow? = none, estimator: Estimator? }

pub spec fn Judge.is_right(self, market: Market) -> Bool {
  every kept in @kept {
    kept.cut.is_right(market.network, market.demands, market.offers)
  }
}

pub fn Judge.new(market: Market, target: Fraction) -> Judge {
  claim result.is_right(market)

  Judge { estimator: Estimator.of(market.outline_layout, market.outline.links.size, target) }
}

// Whether the purchase reaches the target.
pub fn Judge.is_enough(edit self, market: Market, target: Fraction, high: [Int]) -> Bool {
  proved require @is_right(market)
  claim @is_right(market)
  claim result or falls_short(market, target, high)

  counts = high.map(count => F64(count))
  for at in 0..@kept.size {
    if dot(@kept[at].parts, counts) < 1.0 + slack and denies(@kept[at].cut, market, target, high) {
      @mark_used(at)
      return false
    }
  }

  guess = if edit @estimator is some(estimator) {
    estimator.guess(market.capacities(high))
  } else {
    Guess.unsure
  }

  if guess is :fits { return true }
  if guess is :short(prices) {
    likely = market.cut_from(prices)
    if denies(likely, market, target, high) {
      @keep(market, likely, target)
      return false
    }
  }

  if @known_flow(market, target, high) is not none { return true }
  question = Question.of_purchase(high, target, target)
  match probe(market, question, :exact) {
    :flow(flow) => {
      @flow = flow
      true
    }
    :cut(cut) => {
      if not denies(cut, market, target, high) { panic("a probe's cut answers its question") }
      @keep(market, cut, target)
      false
    }
  }
}

// Neither the purchase nor any part of it reaches the target.
pub spec fn falls_short(market: Market, target: Fraction, high: [Int]) -> Bool {
  every steps: List<Int> {
    if is_within(steps, high) {
      not reaches(market.network, market.demands, market.offers, steps, target)
    }
  }
}

fn denies(cut: Cut, market: Market, target: Fraction, high: [Int]) -> Bool {
  proved require cut.is_right(market.network, market.demands, market.offers)
  claim if result { falls_short(market, target, high) }

  prove every steps: List<Int> {
    if is_within(steps, high) { cut.worth_with(steps) <= cut.worth_with(high) }
  }

  cut.rules_out(high, target)
}

// Whether some cut shows that no purchase from `low` to `high` reaches the target, if it costs at
// most `room` more than `low`, which costs `spent`.
pub fn Judge.rules_out(
  edit self,
  market: Market,
  target: Fraction,
  low: [Int],
  high: [Int],
  spent: Nat,
  room: Nat,
) -> Bool {
  proved require @is_right(market)
  claim @is_right(market)
  claim if result {
    every steps: List<Int> {
      if is_between(low, steps, high)
          and total_cost(market.offers, steps) <= spent.value() + room.value() {
        not reaches(market.network, market.demands, market.offers, steps, target)
      }
    }
  }

  money = room.to_integer().to_float() else panic("the ceiling fits")
  range = Range(market, low, high)
  for at in 0..@kept.size {
    Kept { cut, parts, .. } = @kept[at]
    Outlook { least, most, best, rate } = range.outlook(parts)
    is_out = (most < 1.0 + slack and denies(cut, market, target, high))
      or (least + rate * money < 1.0 + slack
        and cut.rules_out_all(market.offers, low, high, spent.add(room), best, target))
    if is_out {
      @mark_used(at)
      return true
    }
  }

  false
}

// An offer that would help with the cut that the range has the fewest ways to meet. Without the few
// that would, the rest of the range is ruled out.
pub fn Judge.pressing_offer(self, market: Market, low: [Int], high: [Int]) -> Size? {
  range = Range(market, low, high)
  unmet = @kept
    .map(kept => range.outlook(kept.parts))
    .filter(outlook => outlook.least < 1.0 - slack and outlook.rate > 0.0)
  unmet.min_by(outlook => outlook.most)?.best
}

// A range of purchases in floats: the steps that all of it has or that are free, and the others.
data Range { given: List<(Size, F64)>, open: List<Open> }
data Open { offer: Size, count: F64, steps_for_one: F64 }

// What part of a cut's missing worth a range supplies, without its open steps and with them all.
// `best` is the open offer that supplies the most for its cost, at this rate.
data Outlook { least: F64, most: F64, best: Size = 0, rate: F64 = 0.0 }

fn Range.new(market: Market, low: [Int], high: [Int]) -> Range {
  var range = Range { given: [], open: [] }
  for at, offer in market.offers {
    given = if offer.cost == 0 { high[at] } else { low[at] }
    if given > 0 { range.given.push((at, F64(given))) }
    if given < high[at] {
      range.open.push(Open {
        offer: at,
        count: F64(high[at] - given),
        steps_for_one: 1.0 / F64(offer.cost),
      })
    }
  }

  range
}

fn Range.outlook(self, parts: [F64]) -> Outlook {
  least = @given.sum(((offer, count)) => parts[offer] * count)
  var outlook = Outlook { least, most: least }
  if least >= 1.0 + slack { return outlook }
  for open in @open {
    outlook.most += parts[open.offer] * open.count
    rate = parts[open.offer] * open.steps_for_one
    if rate > outlook.rate { (outlook.best, outlook.rate) = (open.offer, rate) }
  }

  outlook
}

// The purchase has to reach the target.
pub fn Judge.flow_for(self, market: Market, target: Fraction, steps: [Int]) -> Flow {
  if @known_flow(market, target, steps) is some(flow) { return flow }
  question = Question.of_purchase(steps, target, target)
  :flow(flow) = probe(market, question, :exact) else panic("the purchase reaches the target")
  flow
}

fn Judge.known_flow(self, market: Market, target: Fraction, steps: [Int]) -> read Flow? {
  if @flow is some(flow) and market.cover(flow, target, steps) is not none { flow } else { none }
}

// The cut has to rule out some purchase.
fn Judge.keep(edit self, market: Market, take cut: Cut, target: Fraction) {
  proved require @is_right(market), cut.is_right(market.network, market.demands, market.offers)
  claim @is_right(market)

  missing = cut.worth_needed(target).to_integer().sub(cut.base.to_integer())
  parts = cut.gains.map(gain => {
    gain.to_integer().divide_to_float(missing) else F64.max_value()
  })

  if @kept.size == most_cuts and @kept.find_min_by(kept => kept.last_used) is some(oldest) {
    _ = @kept.swap_remove(oldest)
  }

  @kept.push(Kept { cut, parts, last_used: @uses })
}

fn Judge.mark_used(edit self, at: Size) {
  @uses += 1
  @kept[at].last_used = @uses
}
