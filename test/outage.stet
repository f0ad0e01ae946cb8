// Large outages get the right answers, in at most four times as long as a plain search takes to
// find the link that would end them.

import manyflows { Demand, Fraction, Link, Network, solve }
import random
import ./networks { all_pairs, row_with_ways_back, spans }
import ./timing { Report, timed }

// Whether each node can be reached, where `next` has the nodes that are one link from each.
fn plain_search(next: [List<Size>], from: Size) -> List<Bool> {
  var reached = List.filled(next.size, false), pending: List<Size> = [from]
  reached[from] = true
  while pending.pop() is some(node) {
    for to in next[node] {
      if not replace(edit reached[to], true) { pending.push(to) }
    }
  }

  reached
}

fn plain_cut_off(network: Network, demands: [Demand]) -> List<Size> {
  var next = List.filled(network.node_count, List<Size>())
  for link in network.links {
    if link.capacity == 0 { continue }
    next[link.from].push(link.to)
    if link.is_two_way { next[link.to].push(link.from) }
  }

  reached = List.filled_by(next.size, from => plain_search(next, from))
  var cut_off = List<Size>()
  for at, demand in demands {
    if demand.amount > 0 and not reached[demand.from][demand.to] { cut_off.push(at) }
  }

  cut_off
}

// Builds each unbuilt link in turn, until one ends the outage.
fn plain_cure(network: Network, demands: [Demand]) -> Size? {
  for at, link in network.links {
    if link.capacity > 0 { continue }
    var mended = copy network
    mended.links[at].capacity = 1
    if plain_cut_off(mended, demands).is_empty() { return at }
  }

  none
}

// The two take turns, and only the best time of each counts, so that a busy moment doesn't.
fn race(edit report: Report, name: Str, network: Network, demands: [Demand]) {
  cut_off = plain_cut_off(network, demands)
  var is_right = true, best = 1h, plain_best = 1h
  for _ in 0..7 {
    (cure, plain_time) = timed(() => plain_cure(network, demands))
    (plan, time) = timed(() => solve(network, demands))
    if plan.cut_off != cut_off or plan.links_by_price().first() != cure { is_right = false }
    (best, plain_best) = (min(best, time), min(plain_best, plain_time))
  }

  report.check(name, is_right, best, plain_best * 4)
}

// Which demands there are decides whether `solve` searches from their sources, their destinations
// or some of each.
type Spread = everywhere | from_some | to_some | from_or_to_some

// The first demands go back to node 0 from further and further along the row. Each way back serves
// just one more of them, so none can be ruled out without trying it.
fn race_drawn(edit report: Report, edit rng: random.Rng, spread: Spread, is_shuffled: Bool) {
  node_count = 150 + rng.below(50)
  is_busy = List.filled_by(node_count, _ => rng.below(3) == 0)
  pairs = all_pairs(node_count)
  var others = pairs.filter(demand => match spread {
    :everywhere => true
    :from_some => is_busy[demand.from]
    :to_some => is_busy[demand.to]
    :from_or_to_some => is_busy[demand.from] or is_busy[demand.to]
  })

  for edit demand in others { demand.amount = rng.below(100) }
  if is_shuffled { rng.shuffle(edit others) }
  name = "{spread.name}, {if is_shuffled { "shuffled" } else { "in order" }}"
  demands = pairs.filter(demand => demand.to == 0) + others
  race(edit report, name, row_with_ways_back(node_count), demands)
}

// Solves an outage whose cut-off demands and prices are known.
fn check_known(
  edit report: Report,
  name: Str,
  network: Network,
  demands: [Demand],
  is_cut_off: fn(Demand) -> Bool,
  price_of: fn(Size) -> Fraction,
) {
  (plan, time) = timed(() => solve(network, demands))
  cut_off = List<Size>.filled_by(demands.size, at => at).filter(at => is_cut_off(demands[at]))
  is_right = plan.share.is_zero()
    and plan.bound.is_zero()
    and plan.has_exact_prices
    and plan.cut_off == cut_off
    and plan.prices == List.filled_by(network.links.size, link => price_of(link))
  report.check(name, is_right, time, 60s)
}

fn check_row(edit report: Report, node_count: Size, denominator: Int) {
  network = row_with_ways_back(node_count)
  last = network.links.size - 1
  check_known(
    edit report,
    "the row of {node_count}",
    network,
    all_pairs(node_count),
    demand => demand.from > demand.to,
    link => Fraction(
      if link == last { 2 } else if link >= node_count - 1 { 1 } else { 0 },
      denominator,
    ),
  )
}

fn check_spurs(edit report: Report) {
  spurs =
    List.filled_by(1_000, from => Link { from, to: 1_000 + from, capacity: 0, is_two_way: true })
  check_known(
    edit report,
    "a ring with spurs",
    Network { node_count: 2_000, links: spans(1_000, [1], 100) + spurs },
    List.filled_by(1_000_000, at => Demand { from: at / 1_000, to: 1_000 + at % 1_000, amount: 1 }),
    _ => true,
    link => Fraction(if link >= 1_000 { 1 } else { 0 }, 1_000_000),
  )
}

fn check_breaks(edit report: Report) {
  var links = spans(1_000, [1], 100)
  for broken in [0, 500] { links[broken].capacity = 0 }
  check_known(
    edit report,
    "a ring with two breaks",
    Network { node_count: 1_000, links },
    all_pairs(1_000),
    demand => (1 <= demand.from <= 500) != (1 <= demand.to <= 500),
    link => Fraction(if link is 0 | 500 { 1 } else { 0 }, 500_000),
  )
}

fn main() -> u8 {
  var report = Report()
  check_row(edit report, 300, 45_149)
  check_row(edit report, 600, 180_299)
  check_spurs(edit report)
  check_breaks(edit report)
  race(
    edit report,
    "the row of 300, against a plain search",
    row_with_ways_back(300),
    all_pairs(300),
  )
  var rng = random.new(1)
  for spread in Spread.all {
    for is_shuffled in [false, true] { race_drawn(edit report, edit rng, spread, is_shuffled) }
  }

  report.exit_code()
}
