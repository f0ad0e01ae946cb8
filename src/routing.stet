// Turns a rough split of each demand among paths into exact amounts that fill the network.
//
// Each demand is cut into the same number of parts, and each path gets a whole number of them. All
// the amounts are then scaled together until the tightest link is exactly full. So a poor split
// gives a small share, but it can't overload a link or favor a demand.

import big { Nat }
import ./fraction { Fraction, nat, units_of_ratio }
import ./problem { Demand, Network }
import ./rules { Route, is_feasible, is_path, load, serves, total_load }

// About as fine as a float can tell.
const parts_per_demand = 1_000_000_000_000_000

// A path for a demand. Its weight only counts in proportion to the demand's other paths.
pub data Proposal { nodes: List<Size>, links: List<Size>, weight: F64 }

// `scale` is a common denominator of the other fields.
pub data Routing { share: Fraction, routes: List<List<Route>>, loads: List<Fraction>, scale: Nat }

// A path, and its parts times its demand's amount.
pub data Portion { nodes: List<Size>, links: List<Size>, size: Nat }

// How each demand's `parts` are divided among its paths, and the total size on each link. It can be
// scaled to any share.
pub data Flow { portions: List<List<Portion>>, parts: Nat, sizes: List<Nat> }

pub spec fn Flow.is_right(self, network: Network, demands: [Demand]) -> Bool {
  @portions.size == demands.size
    and (every j in 0..demands.size { is_split(network, demands[j], @portions[j], @parts.value()) })
    and @sizes.size == network.links.size
    and every e in 0..@sizes.size { @sizes[e].value() == total_size_on(@portions, e) }
}

pub spec fn Routing.is_right(self, network: Network, demands: [Demand]) -> Bool {
  is_feasible(network, demands, @routes, @share, @scale.value())
    and @loads.size == network.links.size
    and every e in 0..@loads.size {
      @loads[e].is_ratio(total_load(@routes, e, @scale.value()), @scale.value())
    }
}

// A list for each demand, which is empty unless the demand stays at one node.
pub fn linkless_proposals(demands: [Demand]) -> List<List<Proposal>> {
  var proposals = demands.map(_ => List<Proposal>())
  for at, demand in demands {
    if demand.from == demand.to {
      proposals[at].push(Proposal { nodes: [demand.from], links: [], weight: 1.0 })
    }
  }

  proposals
}

// The same paths, with other numbers for their links.
pub fn renumbered(
  take proposals: List<List<Proposal>>,
  number_of: fn(Size) -> Size,
) -> List<List<Proposal>> {
  for edit paths in proposals {
    for edit path in paths {
      for edit link in path.links { link = number_of(link) }
    }
  }

  proposals
}

// `proposals[j]` has the paths for `demands[j]`, and at least one if its amount isn't 0.
pub fn fill(network: Network, demands: [Demand], proposals: [List<Proposal>]) -> Routing {
  claim result.is_right(network, demands)

  scale_to_fit(network, demands, split_all(network, demands, proposals))
}

// Cuts each demand among its paths, by their weights.
pub fn split_all(network: Network, demands: [Demand], proposals: [List<Proposal>]) -> Flow {
  claim result.is_right(network, demands)

  var portions = List<List<Portion>>(), sizes = List.filled(network.links.size, Nat.zero())
  for at, demand in demands {
    of_demand = split(network, demand, proposals[at])
    add_sizes(edit sizes, of_demand)
    portions.push(of_demand)
  }

  Flow { portions, parts: nat(parts_per_demand), sizes }
}

// Gives the flow the largest share that fits the network.
pub fn scale_to_fit(network: Network, demands: [Demand], flow: Flow) -> Routing {
  proved require flow.is_right(network, demands)
  claim result.is_right(network, demands)

  Flow { portions, parts, sizes } = flow

  // Multiplying each size by `factor / scale` gives the tightest link its capacity.
  tightest = tightest_link(network, sizes)
  factor = nat(network.links[tightest].capacity)
  scale = sizes[tightest]

  var routes = List<List<Route>>()
  for at, of_demand in portions {
    invariant routes.size == at
    invariant every j in 0..at {
      serves(network, demands[j], routes[j], factor.value() * parts.value(), scale.value())
    }

    invariant every e in 0..sizes.size {
      total_load(routes, e, scale.value()) == factor.value() * total_size_on(portions[..at], e)
    }

    routes.push(scaled_routes(network, demands[at], of_demand, parts, factor, scale))
  }

  share = Fraction.from_nats(factor.mul(parts), scale)
  proof units_of_ratio(share, factor.value() * parts.value(), scale.value())
  loads = sizes.map(size => Fraction.from_nats(factor.mul(size), scale))
  Routing { share, routes, loads, scale }
}

// Carries nothing.
pub fn empty_routing(network: Network, demands: [Demand]) -> Routing {
  proved require every link in network.links { link.capacity >= 0 }
  claim result.is_right(network, demands) and result.share.numerator.value() == 0

  zero = Fraction(0)
  proof units_of_ratio(zero, 0, 1)
  Routing {
    share: zero,
    routes: List.filled(demands.size, List<Route>()),
    loads: List.filled(network.links.size, zero),
    scale: nat(1),
  }
}

pub spec fn is_split(network: Network, demand: Demand, portions: [Portion], parts: Int) -> Bool {
  (every portion in portions { is_path(network, demand, portion.nodes, portion.links) })
    and portions.sum(portion => portion.size.value()) == parts * demand.amount
}

pub spec fn size_on(portions: [Portion], link: Int) -> Int {
  portions.sum(portion => portion.size.value() * portion.links.count(used => used == link))
}

pub spec fn total_size_on(portions: [List<Portion>], link: Int) -> Int {
  portions.sum(of_demand => size_on(of_demand, link))
}

// Returns the demand's portions, the largest first.
fn split(network: Network, demand: Demand, proposals: [Proposal]) -> List<Portion> {
  claim is_split(network, demand, result, parts_per_demand)

  if demand.amount == 0 { return [] }
  ordered = proposals.sorted_by(proposal => -proposal.weight)
  total_weight = proposals.sum(proposal => proposal.weight)

  // Rounding a small portion up could swamp a small link, so the largest takes what's left over.
  var portions = List<Portion>(), parts_left = parts_per_demand
  for proposal in ordered[1..] {
    invariant portions.sum(made => made.size.value())
      == (parts_per_demand - parts_left) * demand.amount

    parts = (proposal.weight / total_weight * F64(parts_per_demand)).to_int(0, parts_per_demand)
      else panic("weights are positive and finite")
    if parts == 0 { continue }
    portions.push(portion_of(network, demand, proposal, parts))
    parts_left -= parts
  }

  portions.insert(0, portion_of(network, demand, ordered[0], parts_left))
  portions
}

fn portion_of(network: Network, demand: Demand, proposal: Proposal, parts: Int) -> Portion {
  claim is_path(network, demand, result.nodes, result.links)
  claim result.size.value() == parts * demand.amount

  if not follows_links(network, demand, proposal.nodes, proposal.links) {
    panic("a proposed path leads from its demand's source to its destination")
  }

  Portion { nodes: proposal.nodes, links: proposal.links, size: nat(i128(parts) * demand.amount) }
}

pub fn follows_links(network: Network, demand: Demand, nodes: [Size], links: [Size]) -> Bool {
  claim result == is_path(network, demand, nodes, links)

  if nodes.size != links.size + 1 { return false }
  for i, link in links {
    if link >= network.links.size { return false }
    if not network.links[link].leads(nodes[i], nodes[i + 1]) { return false }
  }

  nodes[0] == demand.from and nodes[links.size] == demand.to
}

pub fn add_sizes(edit sizes: [Nat], portions: [Portion]) {
  claim every e in 0..sizes.size {
    sizes[e].value() == (old sizes)[e].value() + size_on(portions, e)
  }

  for portion in portions { add_along(edit sizes, portion.links, portion.size) }
}

fn add_along(edit sizes: [Nat], links: [Size], size: Nat) {
  claim every e in 0..sizes.size {
    sizes[e].value() == (old sizes)[e].value() + size.value() * links.count(used => used == e)
  }

  for at, link in links {
    invariant every e in 0..sizes.size {
      sizes[e].value()
        == (old sizes)[e].value() + size.value() * links[..at].count(used => used == e)
    }

    sizes[link] = sizes[link].add(size)
  }
}

// Returns the link in use that has the least capacity for its size.
fn tightest_link(network: Network, sizes: [Nat]) -> Size {
  require sizes.size == network.links.size
  claim result < sizes.size and sizes[result].value() > 0
  claim every e in 0..sizes.size { is_as_tight(network, sizes, result, e) }

  var tightest = sizes.find_where(size => not size.is_zero()) else panic("some demand needs a link")
  for at, size in sizes {
    invariant tightest < sizes.size and sizes[tightest].value() > 0
    invariant every e in 0..at { is_as_tight(network, sizes, tightest, e) }

    room = nat(network.links[at].capacity).mul(sizes[tightest])
    if room.compare(nat(network.links[tightest].capacity).mul(size)) < 0 { tightest = at }
  }

  tightest
}

spec fn is_as_tight(network: Network, sizes: [Nat], link: Size, other: Size) -> Bool {
  link < sizes.size
    and other < sizes.size
    and sizes.size == network.links.size
    and network.links[link].capacity * sizes[other].value()
      <= network.links[other].capacity * sizes[link].value()
}

fn scaled_routes(
  network: Network,
  demand: Demand,
  portions: [Portion],
  parts: Nat,
  factor: Nat,
  scale: Nat,
) -> List<Route> {
  proved require is_split(network, demand, portions, parts.value()), scale.value() > 0
  claim serves(network, demand, result, factor.value() * parts.value(), scale.value())
  claim every e: Int {
    load(result, e, scale.value()) == factor.value() * size_on(portions, e)
  }

  var routes = List<Route>()
  for at, portion in portions {
    invariant every route in routes {
      is_path(network, demand, route.nodes, route.links) and route.amount.is_whole_at(scale.value())
    }

    invariant routes.sum(route => route.amount.units(scale.value()))
      == factor.value() * portions[..at].sum(done => done.size.value())
    invariant every e: Int {
      load(routes, e, scale.value()) == factor.value() * size_on(portions[..at], e)
    }

    amount = Fraction.from_nats(factor.mul(portion.size), scale)
    proof units_of_ratio(amount, factor.value() * portion.size.value(), scale.value())
    routes.push(Route { nodes: portion.nodes, links: portion.links, amount })
  }

  routes
}
