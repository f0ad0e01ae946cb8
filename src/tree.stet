// The cheapest paths from a source to its sinks, by Dijkstra's algorithm. The search uses it with
// floats, and the simplex method and the bound with whole numbers.

import big { Integer }
import ./layout { Arc, Layout, Sink, Source }

// A number that prices can be added up in.
pub trait PathCost: Copy + Owned {
  zero() -> Self
  plus(self, other: Self) -> Self
  is_below(self, other: Self) -> Bool
}

F64 is PathCost {
  fn zero() -> F64 { 0.0 }
  fn plus(self, other: F64) -> F64 { self + other }
  fn is_below(self, other: F64) -> Bool { self < other }
}

i128 is PathCost {
  fn zero() -> i128 { 0 }
  fn plus(self, other: i128) -> i128 { self + other }
  fn is_below(self, other: i128) -> Bool { self < other }
}

Integer is PathCost {
  fn zero() -> Integer { Integer.from_int(0) }
  fn plus(self, other: Integer) -> Integer { @add(other) }
  fn is_below(self, other: Integer) -> Bool { @compare(other) < 0 }
}

type Visit = unseen | queued | settled

data Entry<Cost: PathCost> { cost: Cost, node: Size }

// A tree is grown many times, and each time only costs as much as the nodes that it visits.
pub type Tree<Cost: PathCost> {
  // The nodes whose cheapest paths are known, nearest first. The first is the source.
  pub readonly order: List<Size>,
  // For each node in `order`, what its path costs and the arc that ends that path.
  pub readonly costs: List<Cost>,
  pub readonly last_arcs: List<Size>,
  pub readonly has_every_sink: Bool = false,
  pub readonly is_backward: Bool = false,
  visits: List<Visit>,
  is_wanted: List<Bool>,
  queue: Heap<Entry<Cost>>,
}

pub fn Tree.new(node_count: Size) -> Tree<Cost> {
  Tree {
    order: [],
    costs: List<Cost>.filled(node_count, Cost.zero()),
    last_arcs: List<Size>.filled(node_count, 0),
    visits: List.filled(node_count, Visit.unseen),
    is_wanted: List.filled(node_count, false),
    queue: Heap(),
  }
}

pub fn Tree.reaches(self, node: Size) -> Bool { @visits[node] is :settled }

// Replaces the tree with one from `source`, which stops growing once it has all the sinks. There's
// a price for each link, and none is negative.
pub fn Tree.grow(edit self, layout: Layout, source: Source, prices: [Cost]) {
  @clear()
  var wanted = 0
  for sink in source.sinks {
    if not replace(edit @is_wanted[sink.node], true) { wanted += 1 }
  }

  @is_backward = source.is_backward
  @start_at(source.node, Cost.zero())
  @spread(layout, prices, wanted)
  for sink in source.sinks { @is_wanted[sink.node] = false }
}

// Replaces the tree with one that goes the other way, from all the sinks until it has the source.
// Each sink starts with a cost of its own.
pub fn Tree.grow_back(edit self, layout: Layout, source: Source, starts: [Cost], prices: [Cost]) {
  @clear()
  @is_wanted[source.node] = true
  @is_backward = not source.is_backward
  for at, sink in source.sinks { @start_at(sink.node, starts[at]) }
  @spread(layout, prices, 1)
  @is_wanted[source.node] = false
}

fn Tree.start_at(edit self, node: Size, cost: Cost) {
  @visits[node] = :queued
  @costs[node] = cost
  @queue.push(Entry { cost, node }, is_cheaper)
}

fn Tree.spread(edit self, layout: Layout, prices: [Cost], wanted_count: Int) {
  offset = if @is_backward { layout.node_count } else { 0 }
  var wanted = wanted_count
  while wanted > 0 and @queue.pop(is_cheaper) is some(entry) {
    decreases (@visits.count(visit => visit is not :settled), @queue.size)

    if @reaches(entry.node) { continue }
    @visits[entry.node] = :settled
    @order.push(entry.node)
    if @is_wanted[entry.node] { wanted -= 1 }

    spec unsettled = @visits.count(visit => visit is not :settled)
    for at in layout.first_arc[offset + entry.node]..layout.first_arc[offset + entry.node + 1] {
      invariant @visits.count(visit => visit is not :settled) == unsettled

      arc = layout.arcs[at]
      cost = entry.cost.plus(prices[arc.link])
      if @visits[arc.to] is not :unseen and not cost.is_below(@costs[arc.to]) { continue }

      // This only holds if a price is negative. It's much slower as the first test.
      if @reaches(arc.to) { continue }
      @visits[arc.to] = :queued
      @costs[arc.to] = cost
      @last_arcs[arc.to] = at
      @queue.push(Entry { cost, node: arc.to }, is_cheaper)
    }
  }

  @has_every_sink = wanted == 0
}

// Returns the arcs from the source to a node that the tree reaches.
pub fn Tree.path_to(self, layout: Layout, to: Size) -> List<Arc> {
  var arcs = List<Arc>(), node = to
  for _ in @order {
    if node == @order[0] { return arcs.reversed() }
    arc = layout.arcs[@last_arcs[node]]
    arcs.push(arc)
    node = arc.from
  }

  panic("a path visits no node twice")
}

// Sends an amount to each of the source's sinks along the tree, and calls `visit` with each link
// that carries any and its load. Afterward, `inflows` has the load into each of the tree's nodes.
pub fn Tree.carry<Cost: PathCost, Amount: PathCost>(
  self,
  layout: Layout,
  source: Source,
  edit inflows: [Amount],
  amount_for: fn(Sink) -> Amount,
  visit: fn(Size, Amount),
) {
  for node in @order { inflows[node] = Amount.zero() }
  for sink in source.sinks {
    inflows[sink.node] = inflows[sink.node].plus(amount_for(sink))
  }

  for node in reverse @order[1..] {
    if not Amount.zero().is_below(inflows[node]) { continue }
    arc = layout.arcs[@last_arcs[node]]
    inflows[arc.from] = inflows[arc.from].plus(inflows[node])
    visit(arc.link, inflows[node])
  }
}

fn Tree.clear(edit self) {
  for node in @order { @visits[node] = :unseen }
  for entry in @queue.unordered() { @visits[entry.node] = :unseen }
  @order.clear()
  @queue.clear()
}

fn is_cheaper<Cost: PathCost>(a: Entry<Cost>, b: Entry<Cost>) -> Bool { a.cost.is_below(b.cost) }
