// Leaves out the links that can't carry anything. A link is *unbuilt* if its capacity is 0.
//
// The search would divide by that, and the simplex methods can't take any of a column that uses
// such a link, so with even a few they could go through thousands with a total of 0. Each job
// therefore works on just its *usable* links, and prices the others afterward (built.stet):
//
// - `solve` can use the `built` links. It searches them as a network of their own, a Built.
// - `buy` can use those that are `built_or_offered`. A Market has just their bundles.
// - One purchase can use the bundles `with_capacity` once it's bought. They keep the market's
//   numbers, since its flows and cuts are compared with those of other purchases.
// - With a budget to spend, `all` of a market's bundles can be used.
//
// An Estimator's table serves many purchases, so it can't leave out what one of them lacks. It
// makes those links dearer than any path instead.

import big { Integer }
import ./bundles { Bundles }
import ./layout { Arc, Layout }
import ./offers { Offer }
import ./problem { Network }

pub type Usable { by_link: List<Bool> }

pub fn Usable.built(network: Network) -> Usable {
  Usable { by_link: network.links.map(link => link.capacity > 0) }
}

pub fn Usable.built_or_offered(network: Network, offers: [Offer]) -> Usable {
  var usable = Usable.built(network)
  for offer in offers {
    if offer.limit > 0 { usable.by_link[offer.link] = true }
  }

  usable
}

pub fn Usable.with_capacity(capacities: [i128]) -> Usable {
  Usable { by_link: capacities.map(capacity => capacity > 0) }
}

pub fn Usable.all(link_count: Size) -> Usable { Usable { by_link: List.filled(link_count, true) } }

// The links that were solved for, and so have a price.
pub fn Usable.priced(prices: [Integer?]) -> Usable {
  Usable { by_link: prices.map(price => price is not none) }
}

pub fn Usable.has(self, link: Size) -> Bool { @by_link[link] }

pub fn Usable.links(self) -> List<Size> {
  List<Size>.filled_by(@by_link.size, link => link).filter(link => @has(link))
}

pub fn Usable.left_out(self) -> List<Size> {
  List<Size>.filled_by(@by_link.size, link => link).filter(link => not @has(link))
}

// The same layout, with only the arcs of the usable links. They keep their numbers.
pub fn Usable.layout_from(self, all: Layout) -> Layout {
  var arcs = List<Arc>(), first_arc: List<Size> = [0]
  for end in 1..all.first_arc.size {
    for arc in all.arcs[all.first_arc[end - 1]..all.first_arc[end]] {
      if @has(arc.link) { arcs.push(arc) }
    }

    first_arc.push(arcs.size)
  }

  Layout { node_count: all.node_count, arcs, first_arc, sources: all.sources }
}

// The bundles that have a usable link. They keep their order, and all of their links, since any
// that's unbuilt has the same price as the rest.
pub fn Usable.bundles_from(self, all: Bundles) -> Bundles {
  members = all.members.filter(links => links.any(link => @has(link)))
  Bundles { members, link_count: all.link_count }
}

// Takes a price for each usable link, in order, and returns them by link, with none for the others.
pub fn Usable.known_prices(self, prices: [Integer]) -> List<Integer?> {
  var known = List<Integer?>.filled(@by_link.size, none)
  for at, link in @links() { known[link] = prices[at] }
  known
}
