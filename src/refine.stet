// Improves on a search by the simplex method, with a limit on the work. That gives better prices
// for a large network, and paths that finish a fine tolerance which the search is slow at.

import big { Integer }
import ./allowance { Allowance }
import ./layout { Layout }
import ./problem { Demand, Network }
import ./routing { Proposal }
import ./search { Search }
import ./solver { Solver }
import ./ties { settle_ties }

// A large network is solved for its dearest links, as if the others had no limit, and then for more
// of them while the work lasts and any that's left out could be a bottleneck.
pub const most_links = 128
const link_counts = [8, 32, most_links]

// The search's last digits come slowly. After this many rounds, and again after each four times as
// many, it's worth trying to solve for the paths exactly.
pub const first_shortcut = 4_096

// A network with few links is allowed all the work that its paths should ever need.
const few_links = 32
const ample_work = 2_000_000_000

// Returns the best prices that it can find for a large network with a limited amount of work, or
// none if it finds none as good as the search's.
pub fn refined_prices(
  network: Network,
  demands: [Demand],
  layout: Layout,
  search: Search,
) -> List<Integer>? {
  var solver = solver_for(network, demands, layout, search)
  var allowance = allowance_for(network, layout, search)
  dearest_first = solver.dearest_first()

  var best: List<Integer>? = none
  for count in link_counts {
    links = dearest_first.first_items(count).reversed()
    if solver.finish(links, :paths, solver.start(links, :paths), edit allowance) is some(simplex) {
      best = settle_ties(edit solver, links, :paths, simplex, edit allowance)
    }

    if count >= network.links.size or allowance.work <= 0 { break }
    if best is some(prices) and not could_rival(solver.rough, dearest_first[count], prices) {
      break
    }
  }

  best
}

// Returns paths for each demand that carry the best share, or none if that's too much work.
pub fn best_paths(
  network: Network,
  demands: [Demand],
  layout: Layout,
  search: Search,
) -> List<List<Proposal>>? {
  if network.links.size > most_links { return none }
  var solver = solver_for(network, demands, layout, search)
  links = List<Size>.filled_by(network.links.size, link => link)
  solution = try solver.solve(links, :paths, allowance_for(network, layout, search), _ => false)
  solution.mix.proposals(demands)
}

fn solver_for(network: Network, demands: [Demand], layout: Layout, search: Search) -> Solver {
  Solver(network.links.map(link => i128(link.capacity)), demands, layout, search.short_prices())
}

// It doesn't go past the bound that the search's prices give.
fn allowance_for(network: Network, layout: Layout, search: Search) -> Allowance {
  var allowance = Allowance.quarter_of_search(search.rounds, layout)
  if network.links.size <= few_links { allowance.work = ample_work }
  allowance.ceiling = search.bound * (1.0 + 1e-6)
  allowance
}

// Whether the search found this link nearly as dear as some link that has one of these prices.
fn could_rival(rough: [i128], link: Size, prices: [Integer]) -> Bool {
  for other, price in prices {
    if not price.is_zero() and rough[link] >= rough[other] / 4 { return true }
  }

  false
}
