// Parallel links, taken together as *bundles*. Traffic can't tell a bundle's links apart, so a
// bundle acts as one link with all of their capacity, and the best prices are the same for each.

import big { Integer, Nat }
import ./fraction { nat }
import ./problem { Link, Network }
import ./routing { Portion }
import ./rules { bundle_count }
import ./witness { Witness }

// Bundles are numbered in the order of their first links.
pub data Bundles {
  // The numbers of each bundle's links.
  members: List<List<Size>>,
  link_count: Size,
}

pub fn Bundles.new(network: Network) -> Bundles {
  claim result.members.size == bundle_count(network.links)

  var by_ends = Map<Ends, List<Size>>()
  for at, link in network.links {
    invariant by_ends.size == bundle_count(network.links[..at])
    invariant every ends: Ends {
      by_ends.has(ends) == network.links[..at].any(earlier => ends_of(earlier) == ends)
    }

    by_ends.get_or_insert(ends_of(link), []).push(at)
  }

  Bundles { members: by_ends.values(), link_count: network.links.size }
}

// These are the same for two links just if they're parallel.
type Ends = (Int, Int, Bool)

fn ends_of(link: Link) -> Ends {
  if link.is_two_way {
    (min(link.from, link.to), max(link.from, link.to), true)
  } else {
    (link.from, link.to, false)
  }
}

// The network with just the first link of each bundle. It has the same paths, but not the same
// capacities, since a bundle's may be too large for a Link.
pub fn Bundles.outline(self, network: Network) -> Network {
  Network { node_count: network.node_count, links: @members.map(links => network.links[links[0]]) }
}

pub fn Bundles.capacities(self, network: Network) -> List<i128> {
  @members.map(links => links.sum(link => i128(network.links[link].capacity)))
}

// The number of each link's bundle, unless that's left out.
pub fn Bundles.numbers_by_link(self) -> List<Size?> {
  var numbers = List<Size?>.filled(@link_count, none)
  for bundle, links in @members {
    for link in links { numbers[link] = bundle }
  }

  numbers
}

// What it costs to cross each bundle, by the cheapest of its links that have a price.
pub fn Bundles.cheapest(self, price_of: fn(Size) -> Integer?) -> List<Integer> {
  @members.map(links => {
    prices = links.filter_map(price_of)
    var least = prices[0]
    for price in prices {
      if price.compare(least) < 0 { least = price }
    }

    least
  })
}

// Gives each link its bundle's price, unless that's left out.
pub fn Bundles.link_prices(self, prices: [Integer]) -> List<Integer?> {
  @numbers_by_link().map(bundle => bundle.map(number => prices[number]))
}

// Takes paths that run along bundles, and shares them out among the bundles' links.
pub fn Bundles.spread(self, network: Network, witness: Witness) -> Witness {
  var filler = Filler {
    rooms: network.links.map(link => nat(link.capacity).mul(witness.scale)),
    unfilled: @members.map(links => links.filter(link => network.links[link].capacity > 0)),
  }

  var portions = witness.portions.map(_ => List<Portion>())
  for at, of_demand in witness.portions {
    for portion in of_demand { filler.place(portion, edit portions[at]) }
  }

  Witness { portions, parts: witness.parts, scale: witness.scale }
}

// What each link can still take, and each bundle's links that aren't yet full.
data Filler { rooms: List<Nat>, unfilled: List<List<Size>> }

// Sends a portion along one link of each of its bundles, and goes on to another when one is full.
fn Filler.place(edit self, portion: Portion, edit placed: List<Portion>) {
  var left = portion.size

  // Each pass but the last fills a link.
  for _ in 0..=@rooms.size {
    if left.is_zero() { return }
    links = portion.links.map(bundle => @unfilled[bundle].last() else panic("a bundle has room"))
    var size = left
    for link in links {
      if @rooms[link].compare(size) < 0 { size = @rooms[link] }
    }

    for step, link in links {
      @rooms[link] = @rooms[link].checked_sub(size) else panic("a path uses no link twice")
      if @rooms[link].is_zero() { _ = @unfilled[portion.links[step]].pop() }
    }

    left = left.checked_sub(size) else panic("the size is at most what's left")
    placed.push(Portion { nodes: portion.nodes, links, size })
  }
}
