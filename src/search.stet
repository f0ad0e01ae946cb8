// The Garg-Könemann method, in floats. Each round sends a share of every demand along its cheapest
// paths, and raises the price of each link by how much of it was used. The answer is an average of
// the rounds' flows, and another of their prices.
//
// A search can have a budget too, from which traffic pays each link's *toll*. The budget is then
// one more thing that fills up and has a price, and it comes after the links in each list of those.
//
// Nothing here is trusted: routing.stet and bound.stet make the exact answer from what it proposes.

import big
import random
import ./decompose { propose_paths }
import ./headroom { Headroom }
import ./layout { Layout }
import ./problem { Demand, Network }
import ./routing { Proposal, linkless_proposals }
import ./tree { Tree }
import ./vector { dot }

// All prices start equal, and a link with room only falls behind as the bottlenecks' prices rise.
// A close bound doesn't show that it has, since a tiny link's price hardly counts there. So the
// search first warms up, with its longest step, for at least this many rounds.
const warm_up_rounds = 32

// What each source sent along each arc, the total on each link, and the share of every demand that
// this adds up to.
data Flows { by_source: List<Map<Size, F64>>, loads: List<F64>, carried: F64 = 0.0 }

pub type Search {
  pub readonly rounds: Int = 0,
  is_warm: Bool = false,
  // The averages get better and worse by turns, so the best of each is kept. Prices from the
  // warm-up are only kept until the next review.
  pub readonly share: F64 = 0.0,
  best_flows: Flows,
  pub readonly bound: F64 = F64.infinity(),
  best_prices: List<F64> = [],
  // These are sums over the rounds, weighted by `round_weight`.
  flows: Flows,
  price_sums: List<F64>,
  prices: List<F64>,
  capacities: List<F64>,
  // How much of the budget's capacity a unit on each link uses, or empty if there's no budget.
  tolls: List<F64>,
  // A round sends this share. It's one that's known to fit, or the round could take very long.
  pace: F64,
  // Filling a link once multiplies its price by e^step.
  step: F64 = 1.0,
  // An error of this size doesn't matter beside the tolerance.
  negligible: F64,
  next_review: Int = 1,
  rng: random.Rng,
  tree: Tree<F64>,
  inflows: List<F64>,
}

// A search aims a little closer than it's asked to, since the exact answer leaves out slivers.
pub fn aim_for(tolerance: F64) -> F64 { 0.9 * min(tolerance, 0.5) }

// Every link has to have capacity, and every demand a path. The tolerance is below 1.
pub fn Search.new(network: Network, layout: Layout, tolerance: F64) -> Search {
  Search.with_budget(network.links.map(link => F64(link.capacity)), [], layout, tolerance)
}

// A link's fare is the part of the budget that one unit on it costs. With no fares, there's no
// budget.
pub fn Search.with_budget(
  take capacities: List<F64>,
  fares: [F64],
  layout: Layout,
  tolerance: F64,
) -> Search {
  // Counted like this, the budget starts out worth as much as all the links.
  budget = capacities.sum()
  tolls = fares.map(fare => fare * budget)
  if not tolls.is_empty() { capacities.push(budget) }
  var tree = Tree<F64>.new(layout.node_count)

  // Priced at 1 / capacity, a path costs the sum of how full it makes its links. So flows that cost
  // 1 in all overload none.
  fullness = with_tolls(capacities.map(capacity => 1.0 / capacity), tolls)
  pace = 1.0 / cheapest_bill(edit tree, layout, fullness)

  flows = Flows {
    by_source: layout.sources.map(_ => Map<Size, F64>()),
    loads: List.filled(capacities.size, 0.0),
  }

  Search {
    best_flows: flows,
    flows,
    price_sums: List.filled(capacities.size, 0.0),
    // The textbook starts at 1 / capacity, which can leave a small, idle link the dearest of all.
    prices: List.filled(capacities.size, 1.0),
    capacities,
    tolls,
    pace,
    negligible: tolerance / 16.0,
    rng: random.new(1),
    tree,
    inflows: List.filled(layout.node_count, 0.0),
  }
}

// `solve` claims how often it calls this before it gives up.
pub fn Search.run_round(edit self, layout: Layout) { @advance(layout) }

// Runs a search that's only a guide, until it has reached the tolerance or the limit.
pub fn Search.settle(edit self, layout: Layout, tolerance: F64, most_rounds: Int) {
  for _ in 0..most_rounds {
    if @has_reached(tolerance) { return }
    @advance(layout)
  }
}

fn Search.advance(edit self, layout: Layout) {
  @rounds += 1

  // In a fixed order, the last source's links would always look too dear when a round ends.
  var turns = List<Size>.filled_by(layout.sources.size, at => at)
  @rng.shuffle(edit turns)
  for source in turns { @send_all(layout, source) }

  @flows.carried += @round_weight() * @pace
  share = @current_share()
  if share > @share {
    @share = share
    @best_flows = @flows
    @pace = max(@pace, share)
  }

  @record_prices()

  // A review takes about as long as a round, so they get further apart.
  if @rounds == @next_review {
    @next_review += 1 + @rounds / 8
    @review(layout)
  }
}

// Whether the prices are ready, and their bound is at most `1 + tolerance` times the share.
pub fn Search.has_reached(self, tolerance: F64) -> Bool {
  @is_warm and @bound <= @share * (1.0 + tolerance)
}

// Later rounds have better prices, so they count for much more.
fn Search.round_weight(self) -> F64 { F64(@rounds).powi(4) }

// The share that the flows so far carry, once they're scaled to fit.
fn Search.current_share(self) -> F64 {
  var congestion = 0.0
  for link, load in @flows.loads {
    if load > 0.0 { congestion = max(congestion, load / @capacities[link]) }
  }

  @flows.carried / congestion
}

// Sends a round's share of a source's demands.
fn Search.send_all(edit self, layout: Layout, source: Size) {
  // Each send but the last multiplies some price by e^step, and all the floats span under e^1500.
  most_sends = (F64(@prices.size) * 1500.0 / @step).to_int_clamped(1, Int.max_value())
  var left = @pace
  for _ in 0..most_sends {
    left -= @send(layout, source, left)
    if left <= 0.0 { return }
  }

  panic("prices stay finite")
}

// Sends up to the share `wanted` of a source's demands along their cheapest paths, and returns the
// share that it sent. It stops when it has filled some link once, since the prices are then stale.
fn Search.send(edit self, layout: Layout, source: Size, wanted: F64) -> F64 {
  if @tolls.is_empty() {
    @tree.grow(layout, layout.sources[source], @prices)
  } else {
    @tree.grow(layout, layout.sources[source], with_tolls(@prices, @tolls))
  }

  var share = wanted
  @tree.carry(
    layout,
    layout.sources[source],
    edit @inflows,
    sink => sink.amount,
    (link, load) => { share = min(share, @capacities[link] / load) },
  )

  if not @tolls.is_empty() { share = @pay_tolls(layout, share) }

  weight = @round_weight()
  for node in @tree.order[1..] {
    if @inflows[node] == 0.0 { continue }
    arc = @tree.last_arcs[node]
    link = layout.arcs[arc].link
    amount = share * @inflows[node]
    if amount > 0.0 {
      @prices[link] *= (@step * amount / @capacities[link]).exp()
      @flows.loads[link] += weight * amount
      @flows.by_source[source].get_or_insert(arc, 0.0) += weight * amount
    }
  }

  share
}

// Pays for sending up to this share along the tree, and returns the share that it paid for. It
// stops when it has spent the whole budget once.
fn Search.pay_tolls(edit self, layout: Layout, wanted: F64) -> F64 {
  toll =
    @tree.order[1..].sum(node => @inflows[node] * @tolls[layout.arcs[@tree.last_arcs[node]].link])
  budget = @tolls.size
  share = min(wanted, @capacities[budget] / toll)
  @prices[budget] *= (@step * share * toll / @capacities[budget]).exp()
  @flows.loads[budget] += @round_weight() * share * toll
  share
}

// Scales the prices so that the network is worth 1, and adds them to the average. None may sink so
// low that it couldn't recover once its link is needed.
fn Search.record_prices(edit self) {
  worth = dot(@capacities, @prices)
  lowest = @negligible / @capacities.sum()
  weight = @round_weight()
  for link in 0..@prices.size {
    @prices[link] = max(@prices[link] / worth, lowest)
    @price_sums[link] += weight * @prices[link]
  }
}

// Works out the bound that the average prices give, and adjusts the step.
//
// The gap between the share and the bound has two factors. One is capacity that has a price and
// stands idle, which shows that prices move too slowly. The other is flow that isn't on a cheapest
// path, which shows that they jump too far. No fixed schedule suits both a near tie between
// bottlenecks, which needs long steps, and a mesh, which needs short ones.
fn Search.review(edit self, layout: Layout) {
  worth = dot(@capacities, @price_sums)
  bill = cheapest_bill(edit @tree, layout, with_tolls(@price_sums, @tolls))
  if not @is_warm or worth / bill < @bound {
    @bound = worth / bill
    @best_prices = @price_sums
  }

  @is_warm = @rounds >= warm_up_rounds
  if not @is_warm { return }

  paid = dot(@flows.loads, @price_sums) / @flows.carried
  idle = max(worth / (paid * @current_share()) - 1.0, F64.epsilon())
  detour = max(paid / bill - 1.0, F64.epsilon())

  // These constants did best on grids, random networks and near ties, but none is critical.
  change = (0.5 * idle / detour).pow(0.25).clamp(0.7, 1.3)
  @step = max(min(@step * change, 1.0), @negligible)
}

// Paths for each demand, which carry nearly all of the best share.
pub fn Search.spread_paths(self, layout: Layout, demands: [Demand]) -> List<List<Proposal>> {
  var proposals = linkless_proposals(demands)
  Flows { by_source, carried, .. } = @best_flows
  for at, source in layout.sources {
    propose_paths(edit proposals, layout, source, by_source[at], carried, @negligible)
  }

  proposals
}

// The same, merged into fewer paths where the links have room for that.
pub fn Search.proposals(self, layout: Layout, demands: [Demand]) -> List<List<Proposal>> {
  var proposals = @spread_paths(layout, demands)
  Flows { loads, carried, .. } = @best_flows
  var headroom = Headroom {
    by_link: List.filled_by(loads.size, link => @capacities[link] * carried / @share - loads[link]),
  }

  // More traffic on a link that has a toll could break the budget.
  for link, toll in @tolls {
    if toll > 0.0 { headroom.by_link[link] = 0.0 }
  }

  for source in layout.sources {
    for sink in source.sinks {
      proposals[sink.demand] = headroom.merge(replace(edit proposals[sink.demand], []))
    }
  }

  proposals
}

// The best prices with their tolls, as whole numbers, in a unit so small that rounding adds a
// billionth to the bound.
pub fn Search.long_prices(self) -> List<big.Integer> {
  scale = 1e9 * @capacities.sum() / dot(@capacities, @best_prices)
  with_tolls(@best_prices, @tolls).map(price => {
    big.Integer.from_float((price * scale).ceil()) else panic("prices are finite")
  })
}

// The same as i128s, for a search with no budget.
pub fn Search.short_prices(self) -> List<i128> {
  @long_prices().map(price => {
    price.to_i128() else panic("a price is at most a few times the network's worth")
  })
}

// What a unit pays on each link: the link's own price, and its toll at the budget's.
fn with_tolls(prices: [F64], tolls: [F64]) -> List<F64> {
  if tolls.is_empty() { return prices }
  List.filled_by(tolls.size, link => prices[link] + tolls[link] * prices[tolls.size])
}

// What it costs to send every demand along its cheapest path.
fn cheapest_bill(edit tree: Tree<F64>, layout: Layout, prices: [F64]) -> F64 {
  var bill = 0.0
  for source in layout.sources {
    tree.grow(layout, source, prices)
    for sink in source.sinks { bill += sink.amount * tree.costs[sink.node] }
  }

  bill
}
