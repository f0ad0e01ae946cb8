// A problem that's arranged for buying. Its flows run along bundles of parallel links, and a bundle
// has the offers of all its links. One with no capacity and nothing on offer is left out. This
// works out what has to be bought to carry such a flow.

import big { Integer, Nat }
import ./bundles { Bundles }
import ./cut { Cut }
import ./fraction { Fraction, ceil_div, nat }
import ./layout { Layout }
import ./offers { Offer }
import ./problem { Demand, Network }
import ./routing { Flow, Portion, Routing, scale_to_fit }
import ./rules { Route, bundle_count }
import ./usable { Usable }
import ./witness { Witness }

pub data Market {
  network: Network,
  demands: List<Demand>,
  offers: List<Offer>,
  // This counts the bundles that are left out too.
  bundle_count: Size,
  layout: Layout,
  bundles: Bundles,
  // These have a link for each bundle.
  outline: Network,
  outline_layout: Layout,
  base_capacities: List<i128>,
  // The positions of each bundle's offers, with the least cost for a unit of capacity first. Those
  // with a limit of 0 are left out.
  by_bundle: List<List<Size>>,
}

pub fn Market.new(network: Network, demands: [Demand], offers: [Offer]) -> Market {
  claim identical(result.network, network) and result.demands == demands and result.offers == offers
  claim result.bundle_count == bundle_count(network.links)

  usable = Usable.built_or_offered(network, offers)
  all_bundles = Bundles(network)
  bundles = usable.bundles_from(all_bundles)
  outline = bundles.outline(network)
  Market {
    network,
    demands,
    offers,
    bundle_count: all_bundles.members.size,
    layout: usable.layout_from(Layout(network, demands)),
    outline_layout: Layout(outline, demands),
    outline,
    base_capacities: bundles.capacities(network),
    by_bundle: offers_by_bundle(bundles, offers),
    bundles,
  }
}

fn offers_by_bundle(bundles: Bundles, offers: [Offer]) -> List<List<Size>> {
  bundle_of = bundles.numbers_by_link()
  var order = List<Size>.filled_by(offers.size, at => at)
  order.sort_with((a, b) => {
    i128(offers[a].cost) * offers[b].step < i128(offers[b].cost) * offers[a].step
  })

  var by_bundle = bundles.members.map(_ => List<Size>())
  for at in order {
    if offers[at].limit > 0 and bundle_of[offers[at].link] is some(bundle) {
      by_bundle[bundle].push(at)
    }
  }

  by_bundle
}

pub fn Market.everything(self) -> List<Int> { @offers.map(offer => offer.limit) }

// These steps, and all those that cost nothing.
pub fn Market.with_free_steps(self, steps: [Int]) -> List<Int> {
  List.filled_by(steps.size, at => if @offers[at].cost == 0 {
    @offers[at].limit
  } else {
    steps[at]
  })
}

// Each bundle's capacity after a purchase.
pub fn Market.capacities(self, steps: [Int]) -> List<i128> {
  List.filled_by(@by_bundle.size, bundle => {
    @base_capacities[bundle] + @by_bundle[bundle].sum(at => i128(@offers[at].step) * steps[at])
  })
}

pub fn Market.cut_from(self, bundle_prices: [Integer]) -> Cut {
  claim result.is_right(@network, @demands, @offers)

  // The layout has no arcs for a link that's left out, so its price makes no difference.
  prices = @bundles.link_prices(bundle_prices).map(price => price else Integer.from_int(0))
  Cut(@network, @demands, @offers, @layout, prices)
}

// Routes that carry the flow at this share or more. The network is an enlarged one with room for
// that.
pub fn Market.routing(self, larger: Network, flow: Flow, share: Fraction) -> Routing {
  claim result.is_right(larger, @demands)

  portions = flow.portions.map(of_demand => {
    of_demand.map(portion => Portion { ..portion, size: portion.size.mul(share.numerator) })
  })

  (parts, scale) = (flow.parts.mul(share.numerator), flow.parts.mul(share.denominator))
  witness = @bundles.spread(larger, Witness { portions, parts, scale })
  scale_to_fit(larger, @demands, witness.to_flow(larger, @demands))
}

// A plan's routes as a flow. Those that only differ in which parallel link they take become one.
pub fn Market.flow_of(self, routes: [List<Route>], share: Fraction, scale: Nat) -> Flow {
  bundle_of = @bundles.numbers_by_link()
  portions = routes.map(of_demand => {
    var merged = Map<List<Size>, Portion>()
    for route in of_demand {
      links = route.links.map(link => bundle_of[link] else panic("a route's links have capacity"))
      empty = Portion { nodes: route.nodes, links, size: Nat.zero() }
      edit kept = merged.get_or_insert(links, empty)
      kept.size = kept.size.add(route.amount.to_units(scale))
    }

    merged.values()
  })

  Witness { portions, parts: share.to_units(scale), scale }.to_flow(@outline, @demands)
}

// The least that split steps would cost to carry the flow at this share, or none if they can't.
pub fn Market.split_cost(self, flow: Flow, share: Fraction) -> Fraction? {
  var cost = Fraction(0)
  for bundle, size in flow.sizes {
    load = Fraction.from_nats(size, flow.parts).mul(share)
    var missing = load.checked_sub(whole(@base_capacities[bundle])) else continue
    for at in @by_bundle[bundle] {
      if missing.is_zero() { break }
      offer = @offers[at]
      left = missing.checked_sub(Fraction(offer.step * offer.limit)) else Fraction(0)
      bought = missing.checked_sub(left) else panic("what's left is at most what was missing")
      cost = cost.add(bought.mul(Fraction(offer.cost, offer.step)))
      missing = left
    }

    if not missing.is_zero() { return none }
  }

  cost
}

fn whole(number: i128) -> Fraction { Fraction.from_nats(nat(number), nat(1)) }

// Whole steps that carry the flow at this share, or none if that takes more than the limits. They
// cost no more than split steps that are rounded up, and the flow needs every one.
pub fn Market.cover(self, flow: Flow, share: Fraction, limits: [Int]) -> List<Int>? {
  var steps = List.filled(@offers.size, 0)
  for bundle, positions in @by_bundle {
    missing = (try whole_load(flow, share, bundle)) - @base_capacities[bundle]
    if missing <= 0 { continue }
    choices = positions.map(at => Offer { ..@offers[at], limit: limits[at] })
    for choice, count in try supply(choices, missing) { steps[positions[choice]] = count }
  }

  steps
}

// What the flow puts on a bundle, rounded up, or none if that's more than any bundle could hold.
pub fn whole_load(flow: Flow, share: Fraction, bundle: Size) -> i128? {
  ceil_div(flow.sizes[bundle].mul(share.numerator), flow.parts.mul(share.denominator))
    .to_integer()
    .to_i128()
}

// Steps that add at least `wanted`. Each offer in turn supplies all the steps that are wanted in
// full, and the rounding up is left to the one that does it most cheaply.
fn supply(choices: [Offer], wanted: i128) -> List<Int>? {
  var steps = List<Int>(), missing = wanted, spent = Nat.zero(), best: (Size, Nat)? = none
  for at, offer in choices {
    count = Int(min(missing / offer.step, offer.limit))
    steps.push(count)
    missing -= offer.step * count
    spent = spent.add(nat(i128(offer.cost) * count))
    if missing > 0 and count == offer.limit { continue }
    total = if missing == 0 { spent } else { spent.add(nat(offer.cost)) }
    if best is some((_, least)) and least.compare(total) <= 0 { continue }
    best = (at, total)
  }

  (last, _) = try best
  steps.truncate(last + 1)
  var surplus = -wanted
  for at, count in steps { surplus += choices[at].step * count }
  if surplus < 0 {
    steps[last] += 1
    surplus += choices[last].step
  }

  // A large last step can do the work of some smaller ones.
  for at in reverse 0..last {
    spare = Int(min(surplus / choices[at].step, steps[at]))
    steps[at] -= spare
    surplus -= choices[at].step * spare
  }

  steps
}
