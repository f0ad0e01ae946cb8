// Asks whether a purchase, or a budget, is enough. The answer is a flow that shows that it is, or a
// cut that shows that it isn't. Either is checked in exact numbers, whichever method proposed it.

import big { Integer, Nat }
import ./cut { Cut }
import ./fraction { Fraction, nat }
import ./layout { Layout }
import ./market { Market }
import ./optimum { optimum_with }
import ./pieces { Pieces }
import ./refine { first_shortcut, most_links }
import ./routing { Flow }
import ./search { Search, aim_for }
import ./shop { Shop }
import ./tree { Tree }
import ./usable { Usable }

// How near the search gets before an exact question goes to the simplex method, which is far slower
// where many links are full.
const exact_aim = 0.0005

// With up to this many bundles the simplex method is quick, and the search only has to give it a
// rough guide.
const few_bundles = 32
const guide_rounds = 64

// `steps` are already bought. A budget above 0 can be spent on split steps of any offer that has a
// cost, and then `steps` has to be just the free ones.
//
// A flow has to carry `enough`, and a cut has to rule out `too_much`. Between those, either answer
// will do, and the search can only give one if they're at least the tolerance apart.
pub data Question { steps: [Int], budget: read Nat, enough: read Fraction, too_much: read Fraction }

const no_budget = Nat.zero()

// Whether just these steps are enough, with nothing more to spend.
pub fn Question.of_purchase(steps: [Int], enough: Fraction, too_much: Fraction) -> Question {
  Question { steps, budget: no_budget, enough, too_much }
}

pub type Answer = flow(Flow) | cut(Cut)

// With `exact`, any question gets an answer, by the simplex method if the search can't tell.
pub type Precision = exact | within(F64)

// Whether every question about this market is answered by the simplex method, whatever the
// precision, so that it needs no gap between `enough` and `too_much`.
pub fn is_quick_to_solve(market: Market) -> Bool { market.outline.links.size <= few_bundles }

pub fn probe(market: Market, question: Question, precision: Precision) -> Answer {
  claim if result is :cut(cut) { cut.is_right(market.network, market.demands, market.offers) }

  capacities = market.capacities(question.steps)
  shop = question.shop(market)
  if shop is none and price_ways_out(market.outline_layout, capacities) is some(prices) {
    return :cut(market.cut_from(prices))
  }

  aim = match precision {
    :exact => exact_aim
    :within(tolerance) => aim_for(tolerance)
  }

  pieces = Pieces(market, capacities, shop)
  is_quick = is_quick_to_solve(market)
  var search = pieces.start_search(aim), next_shortcut = first_shortcut
  loop {
    search.run_round(pieces.layout)
    if not is_quick and question.answer_from(market, pieces, search, aim) is some(answer) {
      return answer
    }

    is_shortcut = search.rounds == next_shortcut
    if is_shortcut { next_shortcut *= 4 }
    must_solve = if is_quick {
      search.rounds == guide_rounds
    } else {
      precision is :exact and (is_shortcut or search.has_reached(aim))
    }

    if not must_solve and not (is_shortcut and capacities.size <= most_links) { continue }
    guide = pieces.guide(market, search)
    rounds: Int? = if must_solve { none } else { search.rounds }
    best = optimum_with(
      market.outline, capacities, shop, market.demands, market.outline_layout, guide, rounds,
    ) else continue

    flow = best.witness.to_flow(market.outline, market.demands)
    if question.is_met_by(market, flow) { return :flow(flow) }
    cut = market.cut_from(best.prices)
    if not question.is_denied_by(market, cut) { panic("the best flow and prices leave no gap") }
    return :cut(cut)
  }
}

fn Question.answer_from(self, market: Market, pieces: Pieces, search: Search, aim: F64) -> Answer? {
  claim if result is some(:cut(cut)) { cut.is_right(market.network, market.demands, market.offers) }

  // The paths leave out slivers, so they carry a little less than the search's share.
  enough = @enough.to_float()
  is_settled = search.has_reached(aim)
  if is_settled or search.share >= enough * (1.0 + aim / 16.0) {
    flow = pieces.flow(market, search)
    if @is_met_by(market, flow) { return :flow(flow) }
  }

  // A cut that barely holds would rule out little else, so the bound first has to get nearer to the
  // share than to what's enough.
  is_clear = search.bound / search.share < enough / search.bound
  if search.bound < @too_much.to_float() and (is_settled or is_clear) {
    cut = market.cut_from(pieces.bundle_prices(market, search))
    if @is_denied_by(market, cut) { return :cut(cut) }
  }

  none
}

pub fn Question.is_met_by(self, market: Market, flow: Flow) -> Bool {
  if @budget.is_zero() { return market.cover(flow, @enough, @steps) is not none }
  cost = market.split_cost(flow, @enough) else return false
  cost.compare(Fraction.from_nats(@budget, nat(1))) <= 0
}

fn Question.is_denied_by(self, market: Market, cut: Cut) -> Bool {
  if @budget.is_zero() { return cut.rules_out(@steps, @too_much) }
  cut.rules_out(market.everything(), @too_much)
    or cut.floor(market.offers, @too_much).compare(@budget) > 0
}

fn Question.shop(self, market: Market) -> Shop? {
  if @budget.is_zero() { return none }
  by_link = market.by_bundle.map(positions => {
    positions.map(at => market.offers[at]).filter(offer => offer.cost > 0)
  })

  Shop { budget: @budget, by_link }
}

// If some demand is cut off, prices just the ways out of what its source can reach. That rules out
// more purchases than a plan's prices would, since they take in every demand that's cut off.
fn price_ways_out(layout: Layout, capacities: [i128]) -> List<Integer>? {
  usable = Usable.with_capacity(capacities)
  one_if_unbuilt =
    List<i128>.filled_by(capacities.size, link => if usable.has(link) { 0 } else { 1 })
  var tree = Tree<i128>.new(layout.node_count)
  for source in layout.sources {
    tree.grow(layout, source, one_if_unbuilt)
    if source.sinks.all(sink => is_free(tree, sink.node)) { continue }

    var prices = List.filled(capacities.size, Integer.from_int(0))
    for arc in layout.arcs_for(source) {
      if is_free(tree, arc.from) and not is_free(tree, arc.to) {
        prices[arc.link] = Integer.from_int(1)
      }
    }

    return prices
  }

  none
}

fn is_free(tree: Tree<i128>, node: Size) -> Bool { tree.reaches(node) and tree.costs[node] == 0 }
