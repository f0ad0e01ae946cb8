// What a search has found, as a guide for the simplex method.

import big { Integer }
import ./routing { Proposal }
import ./search { Search }
import ./solver { Solver }

// How near a search has to get for its paths to be worth blending, and how long it may take.
const guide_aim = 0.01
const most_guide_rounds = 4_096

// Rough prices, and paths for each demand.
pub data Guide { prices: List<Integer>, paths: List<List<Proposal>>, rounds: Int, is_near: Bool }

pub fn Guide.new(
  search: Search,
  take prices: List<Integer>,
  take paths: List<List<Proposal>>,
) -> Guide {
  Guide { prices, paths, rounds: search.rounds, is_near: search.has_reached(guide_aim) }
}

// Searches the solver's problem afresh, with just this part of each link's capacity.
pub fn search_again(solver: Solver, part_of: fn(Size) -> F64) -> Guide {
  capacities =
    List.filled_by(solver.capacities.size, link => F64(solver.capacities[link]) * part_of(link))
  var search = Search.with_budget(capacities, [], solver.layout, guide_aim)
  search.settle(solver.layout, guide_aim, most_guide_rounds)
  Guide(search, search.long_prices(), search.spread_paths(solver.layout, solver.demands))
}
