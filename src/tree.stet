// The cheapest paths from a source to its sinks, by Dijkstra's algorithm. The search uses it with
// floats, and the bound with whole numbers.

import ./layout { Arc, Layout, Source }

type Visit = unseen | queued | settled

data Entry<Cost: Number> { cost: Cost, node: Size }

// A tree is grown many times, and each time only costs as much as the nodes that it visits.
pub type Tree<Cost: Number> {
  // The nodes whose cheapest paths are known, nearest first. The first is the source.
  pub readonly order: List<Size>,
  // For each node in `order`, what its path costs and the arc that ends that path.
  pub readonly costs: List<Cost>,
  pub readonly last_arcs: List<Size>,
  pub readonly has_every_sink: Bool = false,
  visits: List<Visit>,
  is_wanted: List<Bool>,
  queue: Heap<Entry<Cost>>,
}

pub fn Tree.new(node_count: Size) -> Tree<Cost> {
  Tree {
    order: [],
    costs: List<Cost>.filled(node_count, 0),
    last_arcs: List<Size>.filled(node_count, 0),
    visits: List.filled(node_count, Visit.unseen),
    is_wanted: List.filled(node_count, false),
    queue: Heap(),
  }
}

pub fn Tree.reaches(self, node: Size) -> Bool { @visits[node] is :settled }

// Replaces the tree with one from `source`, which stops growing once it has all the sinks. There's
// a price for each link, and none is negative.
pub fn Tree.grow(edit self, layout: Layout, source: Source, prices: [Cost]) {
  @clear()
  var wanted = 0
  for sink in source.sinks {
    if not replace(edit @is_wanted[sink.node], true) { wanted += 1 }
  }

  @costs[source.node] = 0
  @queue.push(Entry { cost: 0, node: source.node }, is_cheaper)
  while wanted > 0 and @queue.pop(is_cheaper) is some(entry) {
    decreases (@visits.count(visit => visit is not :settled), @queue.size)

    if @reaches(entry.node) { continue }
    @visits[entry.node] = :settled
    @order.push(entry.node)
    if @is_wanted[entry.node] { wanted -= 1 }

    spec unsettled = @visits.count(visit => visit is not :settled)
    for at in layout.first_arc[entry.node]..layout.first_arc[entry.node + 1] {
      invariant @visits.count(visit => visit is not :settled) == unsettled

      arc = layout.arcs[at]
      cost = entry.cost + prices[arc.link]
      if @visits[arc.to] is not :unseen and cost >= @costs[arc.to] { continue }

      // This only holds if a price is negative or not a number. It's much slower as the first test.
      if @reaches(arc.to) { continue }
      @visits[arc.to] = :queued
      @costs[arc.to] = cost
      @last_arcs[arc.to] = at
      @queue.push(Entry { cost, node: arc.to }, is_cheaper)
    }
  }

  @has_every_sink = wanted == 0
  for sink in source.sinks { @is_wanted[sink.node] = false }
}

// Returns the arcs from the source to a node that the tree reaches.
pub fn Tree.path_to(self, layout: Layout, to: Size) -> List<Arc> {
  var arcs = List<Arc>(), node = to
  for _ in @order {
    if node == @order[0] { return arcs.reversed() }
    arc = layout.arcs[@last_arcs[node]]
    arcs.push(arc)
    node = arc.from
  }

  panic("a path visits no node twice")
}

fn Tree.clear(edit self) {
  for node in @order { @visits[node] = :unseen }
  for entry in @queue.unordered() { @visits[entry.node] = :unseen }
  @order.clear()
  @queue.clear()
}

fn is_cheaper<Cost: Number>(a: Entry<Cost>, b: Entry<Cost>) -> Bool { a.cost < b.cost }
