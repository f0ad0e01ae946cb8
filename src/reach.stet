// Which nodes a source can send anything to, by a depth-first search of the links that have
// capacity.

import ./problem { Link, Network }
import ./rules { Walk, can_reach, is_built_walk, joins }

// For each node, the numbers of the links that leave it.
pub data Exits { by_node: List<List<Size>> }

pub spec fn Exits.covers(self, network: Network) -> Bool {
  @by_node.size == network.node_count
    and every e in 0..network.links.size { is_listed(@by_node, network.links[e], e) }
}

spec fn is_listed(by_node: [List<Size>], link: Link, number: Int) -> Bool {
  0 <= link.from < by_node.size
    and 0 <= link.to < by_node.size
    and by_node[link.from].has(number)
    and (not link.is_two_way or by_node[link.to].has(number))
}

pub fn Exits.new(network: Network) -> Exits {
  proved require every link in network.links { 0 <= link.to < network.node_count }
  claim result.covers(network)

  var by_node = List.filled(network.node_count, List<Size>())
  for at, link in network.links {
    by_node[link.from].push(at)
    if link.is_two_way { by_node[link.to].push(at) }
  }

  Exits { by_node }
}

// Returns whether each node can be reached from `source`.
pub fn reached_from(network: Network, exits: Exits, source: Size) -> List<Bool> {
  proved require exits.covers(network)
  claim result.size == network.node_count
  claim every node in 0..result.size { result[node] == can_reach(network, source, node) }

  var reached = List.filled(network.node_count, false), pending: List<Size> = [source]
  reached[source] = true
  proof reaches_itself(network, source)
  while pending.pop() is some(node) {
    decreases reached.count(is_reached => not is_reached) + pending.size
    invariant every n in pending { n < reached.size and reached[n] }
    invariant every n in 0..reached.size {
      if reached[n] { can_reach(network, source, n) }
    }

    invariant every n in 0..reached.size {
      if reached[n] and not pending.has(n) { is_explored(network, reached, n) }
    }

    explore(network, exits, source, node, edit reached, edit pending)
  }

  prove every n in 0..reached.size {
    if can_reach(network, source, n) { reached[n] }
  } by {
    no_walk_gets_out(network, reached, source, n)
  }

  reached
}

// Marks the nodes that are one link from `node`, and adds the new ones to `pending`.
fn explore(
  network: Network,
  exits: Exits,
  source: Size,
  node: Size,
  edit reached: [Bool],
  edit pending: List<Size>,
) {
  proved require exits.covers(network), reached.size == network.node_count
  proved require can_reach(network, source, node)
  claim is_explored(network, reached, node)
  claim has_grown(network, source, old reached, old pending, reached, pending)

  for at, number in exits.by_node[node] {
    invariant every i in 0..at { is_followed(network, reached, node, exits.by_node[node][i]) }

    link = network.links[number]
    next = if link.from == node { link.to } else { link.from }
    if link.capacity > 0 and link.leads(node, next) and not reached[next] {
      proof reaches_one_more(network, source, node, number, next)
      reached[next] = true
      pending.push(next)
    }
  }
}

// Nothing was lost, and each new mark is on a node that can be reached and is now pending.
spec fn has_grown(
  network: Network,
  source: Int,
  was_reached: [Bool],
  was_pending: [Size],
  reached: [Bool],
  pending: [Size],
) -> Bool {
  reached.size == was_reached.size
    and (every n in was_pending { pending.has(n) })
    and (every n in pending { was_pending.has(n) or (n < reached.size and reached[n]) })
    and (every n in 0..reached.size {
      if was_reached[n] {
        reached[n]
      } else {
        not reached[n] or (pending.has(n) and can_reach(network, source, n))
      }
    })
    and reached.count(is_reached => not is_reached) + pending.size
      == was_reached.count(is_reached => not is_reached) + was_pending.size
}

spec fn is_marked(reached: [Bool], node: Int) -> Bool { 0 <= node < reached.size and reached[node] }

// If this link is built and leaves the node, then its far end is marked.
spec fn is_followed(network: Network, reached: [Bool], node: Int, number: Int) -> Bool {
  link = network.links.get(number) else return true
  link.capacity <= 0
    or ((link.from != node or is_marked(reached, link.to))
      and (link.to != node or not link.is_two_way or is_marked(reached, link.from)))
}

spec fn is_explored(network: Network, reached: [Bool], node: Int) -> Bool {
  every e in 0..network.links.size { is_followed(network, reached, node, e) }
}

pub proof fn reaches_itself(network: Network, node: Size) {
  claim can_reach(network, node, node)

  prove is_built_walk(network, node, node, Walk { nodes: [node], links: [] })
}

pub proof fn mirror_reaches_back(network: Network, mirror: Network, from: Int, to: Int) {
  require is_mirror(network, mirror)
  claim can_reach(mirror, to, from) == can_reach(network, from, to)

  walks_turn_around(network, mirror, from, to)
}

spec fn is_mirror(network: Network, mirror: Network) -> Bool {
  mirror.links.size == network.links.size and every e in 0..network.links.size {
    mirror.links[e].from == network.links[e].to
      and mirror.links[e].to == network.links[e].from
      and mirror.links[e].capacity == network.links[e].capacity
      and mirror.links[e].is_two_way == network.links[e].is_two_way
  }
}

proof fn walks_turn_around(network: Network, mirror: Network, from: Int, to: Int) {
  require is_mirror(network, mirror)
  claim if can_reach(network, from, to) { can_reach(mirror, to, from) }

  prove every walk: Walk {
    if is_built_walk(network, from, to, walk) { can_reach(mirror, to, from) }
  } by {
    back = Walk { nodes: walk.nodes.reversed(), links: walk.links.reversed() }
    prove is_built_walk(mirror, to, from, back)
  }
}

proof fn reaches_one_more(network: Network, source: Int, node: Int, link: Size, next: Size) {
  require can_reach(network, source, node), link < network.links.size
  require network.links[link].capacity > 0, joins(network.links[link], node, next)
  claim can_reach(network, source, next)

  prove every walk: Walk {
    if is_built_walk(network, source, node, walk) { can_reach(network, source, next) }
  } by {
    longer = Walk { nodes: walk.nodes + [next], links: walk.links + [link] }
    prove is_built_walk(network, source, next, longer)
  }
}

proof fn no_walk_gets_out(network: Network, reached: [Bool], source: Int, to: Int) {
  require is_marked(reached, source), can_reach(network, source, to)
  require every n in 0..reached.size {
    if reached[n] { is_explored(network, reached, n) }
  }

  claim is_marked(reached, to)

  prove every walk: Walk {
    if is_built_walk(network, source, to, walk) { is_marked(reached, to) }
  } by {
    prefix_stays_in(network, reached, source, to, walk, walk.links.size)
  }
}

proof fn prefix_stays_in(
  network: Network,
  reached: [Bool],
  source: Int,
  to: Int,
  walk: Walk,
  steps: Int,
) {
  require is_marked(reached, source), is_built_walk(network, source, to, walk)
  require every n in 0..reached.size {
    if reached[n] { is_explored(network, reached, n) }
  }

  require 0 <= steps <= walk.links.size
  claim is_marked(reached, walk.nodes[steps])

  if steps > 0 {
    prefix_stays_in(network, reached, source, to, walk, steps - 1)
  }
}
