// Shows that a bound is the best share itself, by checking paths that carry exactly that share.
//
// The paths' amounts can be very long numbers, so the check never reduces them to fractions.

import big { Nat }
import ./fraction { Fraction, nat, ratio, units_of_ratio }
import ./problem { Demand, Network }
import ./routing { Flow, Portion, add_sizes, follows_links, is_split, size_on, total_size_on }
import ./rules { Route, is_attainable, is_feasible, is_path, load, serves, total_load }

// Paths for each demand, which are meant to carry the share `parts / scale`. Their sizes are in
// units of `1 / scale`.
pub data Witness { portions: List<List<Portion>>, parts: Nat, scale: Nat }

// It shows that a share of 0 can be carried.
pub fn Witness.empty(demands: [Demand]) -> Witness {
  Witness { portions: demands.map(_ => List<Portion>()), parts: nat(0), scale: nat(1) }
}

// Whether the paths give every demand exactly this share, and fit the links.
pub fn Witness.attains(self, network: Network, demands: [Demand], share: Fraction) -> Bool {
  claim if result { is_attainable(network, demands, share) }

  if @scale.is_zero() or @portions.size != demands.size { return false }
  if share.numerator.mul(@scale).compare(@parts.mul(share.denominator)) != 0 { return false }

  var sizes = List.filled(network.links.size, Nat.zero())
  for at, demand in demands {
    invariant every e in 0..sizes.size { sizes[e].value() == total_size_on(@portions[..at], e) }

    if not is_served(network, demand, @portions[at], @parts) { return false }
    add_sizes(edit sizes, @portions[at])
  }

  for at, link in network.links {
    if sizes[at].compare(nat(link.capacity).mul(@scale)) > 0 { return false }
  }

  proof portions_are_routes(network, demands, self, share)
  true
}

// The paths as a flow, with each demand's largest first. They have to serve the demands.
pub fn Witness.to_flow(take self, network: Network, demands: [Demand]) -> Flow {
  claim result.is_right(network, demands)

  var portions = List<List<Portion>>(), sizes = List.filled(network.links.size, Nat.zero())
  for at, demand in demands {
    invariant portions.size == at and sizes.size == network.links.size

    var of_demand = replace(edit @portions[at], [])
    of_demand.sort_with((a, b) => a.size.compare(b.size) > 0)
    if not is_served(network, demand, of_demand, @parts) { panic("the paths serve their demand") }
    add_sizes(edit sizes, of_demand)
    portions.push(of_demand)
  }

  Flow { portions, parts: @parts, sizes }
}

fn is_served(network: Network, demand: Demand, portions: [Portion], parts: Nat) -> Bool {
  claim result == is_split(network, demand, portions, parts.value())

  var total = Nat.zero()
  for portion in portions {
    if not follows_links(network, demand, portion.nodes, portion.links) { return false }
    total = total.add(portion.size)
  }

  total.compare(parts.mul(nat(demand.amount))) == 0
}

spec fn routes_of(portions: [Portion], scale: Nat) -> [Route] {
  require scale.value() > 0

  portions.map(portion => {
    Route { nodes: portion.nodes, links: portion.links, amount: ratio(portion.size, scale) }
  })
}

proof fn routes_match_portions(
  network: Network,
  demand: Demand,
  portions: [Portion],
  parts: Int,
  scale: Nat,
) {
  require scale.value() > 0, is_split(network, demand, portions, parts)
  claim serves(network, demand, routes_of(portions, scale), parts, scale.value())
  claim every e: Int {
    load(routes_of(portions, scale), e, scale.value()) == size_on(portions, e)
  }

  prove every portion in portions {
    ratio(portion.size, scale).is_whole_at(scale.value())
      and ratio(portion.size, scale).units(scale.value()) == portion.size.value()
  }
}

proof fn portions_are_routes(
  network: Network,
  demands: [Demand],
  witness: Witness,
  share: Fraction,
) {
  spec scale = witness.scale.value()
  spec parts = witness.parts.value()

  require share.is_ratio(parts, scale), witness.portions.size == demands.size
  require every j in 0..demands.size { is_split(network, demands[j], witness.portions[j], parts) }
  require every e in 0..network.links.size {
    total_size_on(witness.portions, e) <= network.links[e].capacity * scale
  }

  claim is_attainable(network, demands, share)

  routes: List<List<Route>> = witness.portions.map(portions => routes_of(portions, witness.scale))
  units_of_ratio(share, parts, scale)
  prove every j in 0..demands.size {
    serves(network, demands[j], routes[j], parts, scale)
      and every e: Int { load(routes[j], e, scale) == size_on(witness.portions[j], e) }
  } by {
    routes_match_portions(network, demands[j], witness.portions[j], parts, witness.scale)
  }

  prove every e in 0..network.links.size {
    total_load(routes, e, scale) == total_size_on(witness.portions, e)
  }
}
