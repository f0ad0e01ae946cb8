// Chooses the columns for a solution that has no limit. Blends are far quicker than plain paths
// where a few links are the bottleneck, and slower elsewhere, so they get a trial first.

import ./allowance { Allowance }
import ./blend { Blender }
import ./guide { Guide, search_again }
import ./routing { Proposal }
import ./solver { Columns, Solution, Solver }
import ./whole { as_short }

// With fewer links than this, plain columns are soon done.
const least_to_blend = 33

// Blends have longer numbers, which only pays while at most one link in this many has a price.
const crowding = 3

// Good blends take a column or two for each link that has a price. Beyond this, they've stalled.
const columns_per_price = 5
const spare_columns = 32

// A search fills the shortest paths even where others have room, and then a blend may overfill
// them. So another search can hold back this much of each link whose price is slight beside the
// highest.
const reserve = 0.05
const slight_price = 0.01

// Solves for all the links, however long that takes. Blends may stand in for plain paths.
pub fn solve_in_full(
  edit solver: Solver,
  links: [Size],
  take columns: Columns,
  guide: Guide,
) -> Solution {
  // Whatever a shop sells is full, so blends would be crowded out.
  if columns is :paths and links.size >= least_to_blend {
    if take best_trial(edit solver, links, guide) is :solved(solution) { return solution }
  }

  solver.solve(links, columns, Allowance {}, _ => false) else panic("nothing limits the work")
}

// Blends are given up if too many links turn out to be full, or if they're slow to get there.
type Trial = solved(Solution) | crowded | stalled

// If blends of the guide's paths stall, it searches for better ones.
fn best_trial(edit solver: Solver, links: [Size], take guide: Guide) -> Trial {
  var trial = try_blends(edit solver, links, guide.paths, allowance_for(solver, guide))
  if trial is :stalled and not guide.is_near {
    guide = search_again(solver, _ => 1.0)
    trial = try_blends(edit solver, links, guide.paths, allowance_for(solver, guide))
  }

  if trial is not :stalled { return trial }

  // The guide's prices for links that are left out could be far above all the others.
  prices = as_short(guide.prices)
  highest = links.map(link => prices[link]).max() else panic("some link has capacity")
  with_reserve = search_again(solver, link => {
    if F64(prices[link]) < slight_price * F64(highest) { 1.0 - reserve } else { 1.0 }
  })

  try_blends(edit solver, links, with_reserve.paths, Allowance {})
}

fn allowance_for(solver: Solver, guide: Guide) -> Allowance {
  Allowance.of_search(guide.rounds / 4, solver.layout)
}

fn try_blends(
  edit solver: Solver,
  links: [Size],
  take paths: List<List<Proposal>>,
  allowance: Allowance,
) -> Trial {
  var is_crowded = false
  blender = Blender(solver.demands, paths)
  solution = solver.solve(links, :blends(blender), allowance, simplex => {
    is_crowded = crowding * simplex.priced_count() > links.size
    is_crowded or simplex.column_count > columns_per_price * simplex.priced_count() + spare_columns
  })

  :solved(solution else return if is_crowded { :crowded } else { :stalled })
}
