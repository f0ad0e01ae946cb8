// A market as a network for the search. Each bundle that has capacity is one link, or *piece*, and
// each offer that the budget could be spent on is another beside it, with a fare.

import big { Integer, Nat }
import ./fraction { Fraction, nat }
import ./guide { Guide }
import ./layout { Layout }
import ./market { Market }
import ./problem { Network }
import ./routing { Flow, Proposal, split_all }
import ./search { Search }
import ./shop { Shop }
import ./usable { Usable }

data Piece { bundle: Size, capacity: F64, fare: F64 }

pub type Pieces { all: List<Piece>, pub readonly layout: Layout }

pub fn Pieces.new(market: Market, capacities: [i128], shop: Shop?) -> Pieces {
  usable = Usable.with_capacity(capacities)
  var all = List<Piece>()
  for bundle, capacity in capacities {
    if usable.has(bundle) {
      all.push(Piece { bundle, capacity: F64(capacity), fare: 0.0 })
    }

    Shop { budget, by_link } = shop else continue
    for offer in by_link[bundle] {
      fare = Fraction.from_nats(nat(offer.cost), budget.mul(nat(offer.step))).to_float()
      all.push(Piece { bundle, capacity: F64(offer.step * offer.limit), fare })
    }
  }

  links = all.map(piece => market.outline.links[piece.bundle])
  layout = Layout(Network { node_count: market.outline.node_count, links }, market.demands)
  Pieces { all, layout }
}

pub fn Pieces.start_search(self, tolerance: F64) -> Search {
  fares = if @all.any(piece => piece.fare > 0.0) { @all.map(piece => piece.fare) } else { [] }
  Search.with_budget(@all.map(piece => piece.capacity), fares, @layout, tolerance)
}

// The search's best flow, along the bundles.
pub fn Pieces.flow(self, market: Market, search: Search) -> Flow {
  proposals = search.proposals(@layout, market.demands).map(paths => @along_bundles(paths))
  split_all(market.outline, market.demands, proposals)
}

// What the search has found, as a guide for the simplex method.
pub fn Pieces.guide(self, market: Market, search: Search) -> Guide {
  paths = search.spread_paths(@layout, market.demands).map(of_demand => @along_bundles(of_demand))
  Guide(search, @bundle_prices(market, search), paths)
}

// Paths that only differ in their pieces become one.
fn Pieces.along_bundles(self, paths: [Proposal]) -> List<Proposal> {
  var merged = Map<List<Size>, Proposal>()
  for path in paths {
    links = path.links.map(piece => @all[piece].bundle)
    edit kept = merged.get_or_insert(links, Proposal { nodes: path.nodes, links, weight: 0.0 })
    kept.weight += path.weight
  }

  merged.values()
}

// A bundle has the price of its cheapest piece. One that has no piece is dearer than any path.
pub fn Pieces.bundle_prices(self, market: Market, search: Search) -> List<Integer> {
  piece_prices = search.long_prices()
  var total = Integer.from_int(0)
  for price in piece_prices { total = total.add(price) }

  var prices = List.filled(market.outline.links.size, total)
  for at, piece in @all {
    if piece_prices[at].compare(prices[piece.bundle]) < 0 {
      prices[piece.bundle] = piece_prices[at]
    }
  }

  prices
}
