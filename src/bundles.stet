// Parallel links, taken together as *bundles*. Traffic can't tell a bundle's links apart, so a
// bundle acts as one link with all of their capacity, and the best prices are the same for each.

import ./problem { Link, Network }

// Bundles are numbered in the order of their first links.
pub data Bundles {
  // The numbers of each bundle's links.
  members: List<List<Size>>,
  link_count: Size,
}

pub fn Bundles.new(network: Network) -> Bundles {
  links = List<Size>.filled_by(network.links.size, link => link)
  Bundles {
    members: links.group_by(link => ends_of(network.links[link])).values(),
    link_count: links.size,
  }
}

// These are the same for two links just if they're parallel.
fn ends_of(link: Link) -> (Int, Int, Bool) {
  if link.is_two_way {
    (min(link.from, link.to), max(link.from, link.to), true)
  } else {
    (link.from, link.to, false)
  }
}

// The network with just the first link of each bundle. It has the same paths, but not the same
// capacities, since a bundle's may be too large for a Link.
pub fn Bundles.outline(self, network: Network) -> Network {
  Network { node_count: network.node_count, links: @members.map(links => network.links[links[0]]) }
}

pub fn Bundles.capacities(self, network: Network) -> List<i128> {
  @members.map(links => links.sum(link => i128(network.links[link].capacity)))
}

// What it costs to cross each bundle, by its cheapest link.
pub fn Bundles.cheapest(self, link_prices: [i128]) -> List<i128> {
  @members.map(links => links.map(link => link_prices[link]).min() else panic("it has a link"))
}

// Gives each link its bundle's price.
pub fn Bundles.link_prices(self, prices: [i128]) -> List<i128> {
  var by_link = List<i128>.filled(@link_count, 0)
  for bundle, links in @members {
    for link in links { by_link[link] = prices[bundle] }
  }

  by_link
}
