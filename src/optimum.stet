// Solves a whole problem exactly, for the best prices and for paths that show that they're the
// best.

import big { Integer }
import ./allowance { Allowance }
import ./built { Built, complete_prices }
import ./bundles { Bundles }
import ./challenge { Solved, dearest }
import ./guide { Guide }
import ./layout { Layout }
import ./problem { Demand, Network }
import ./residual { outermost_prices }
import ./routing { renumbered }
import ./search { Search }
import ./shop { Shop }
import ./solver { Columns, Solution, Solver }
import ./ties { settle_ties }
import ./trial { solve_in_full }
import ./usable { Usable }
import ./whole { as_short, short_bits }
import ./witness { Witness }

// The best prices, and paths that carry the share which those prices give as their bound.
pub data Optimum { prices: List<Integer>, witness: Witness }

// Solves the whole problem, however long that takes, given a search of its built links. Each bundle
// is solved for as one link.
pub fn optimum(
  network: Network,
  demands: [Demand],
  layout: Layout,
  all_bundles: Bundles,
  built: Built,
  search: Search,
  price_bits: Size = short_bits,
) -> Optimum {
  reduced = Reduced(demands)
  bundles = built.usable.bundles_from(all_bundles)
  guide = guide_along(bundles, demands, built, search)
  outline_layout = Layout(bundles.outline(network), reduced.demands)
  var solver = reduced.solver(bundles.capacities(network), outline_layout, guide, price_bits)
  links = solver.dearest_first().reversed()
  solution = solve_in_full(edit solver, links, :paths, guide)
  witness = bundles.spread(network, reduced.witness(solution))

  var unlimited = Allowance {}
  settled = settle_ties(edit solver, links, solution.columns, solution.simplex, edit unlimited)
  known = bundles.link_prices(settled)
  prices = complete_prices(network, layout, known)
  usable = Usable.priced(known)
  if usable.has(dearest(prices)) { return Optimum { prices, witness } }

  // An unbuilt link has come first, but it may only be in some of the bottlenecks that tie.
  if layout.has_one_pair() {
    return Optimum { prices: outermost_prices(network, demands, layout, witness), witness }
  }

  solved = Solved { usable, bundles, links, simplex: solution.simplex }
  Optimum {
    prices: solved.challenge_unbuilt(network, reduced.demands, layout, search.rounds, prices),
    witness,
  }
}

// What a search of the built links has found, along their bundles.
fn guide_along(bundles: Bundles, demands: [Demand], built: Built, search: Search) -> Guide {
  prices = built.usable.known_prices(search.long_prices())
  bundle_of = bundles.numbers_by_link()
  paths = renumbered(search.spread_paths(built.layout, demands), link => {
    bundle_of[built.numbers[link]] else panic("a built link is in one of the bundles")
  })

  Guide(search, bundles.cheapest(link => prices[link]), paths)
}

// Like `optimum`, but for links that are already bundled, and with a shop if there is one. Ties are
// left as they fall. Returns none if it takes more work than `rounds` rounds of a search would.
pub fn optimum_with(
  outline: Network,
  capacities: [i128],
  shop: Shop?,
  demands: [Demand],
  layout: Layout,
  guide: Guide,
  rounds: Int?,
) -> Optimum? {
  reduced = Reduced(demands)
  usable = if shop is none { Usable.with_capacity(capacities) } else { Usable.all(capacities.size) }
  (links, usable_layout) = (usable.links(), usable.layout_from(layout))
  var solver = reduced.solver(capacities, usable_layout, guide)
  columns: Columns = if shop is some(offers) { :paths_and_trades(offers) } else { :paths }
  solution = if rounds is some(count) {
    try solver.solve(links, columns, Allowance.of_search(count, usable_layout), _ => false)
  } else {
    solve_in_full(edit solver, links, columns, guide)
  }

  prices = solver.link_prices(links, solution.simplex)
  known = usable.known_prices(links.map(link => prices[link]))
  Optimum { prices: complete_prices(outline, layout, known), witness: reduced.witness(solution) }
}

// The `given` demands, with their amounts divided by `unit`. A factor that they all share would
// lengthen the simplex's numbers with each column.
type Reduced { given: [Demand], demands: List<Demand>, unit: Int }

fn Reduced.new(given: [Demand]) -> Reduced {
  var unit = 0
  for demand in given { unit = unit.gcd(demand.amount) }
  demands = given.map(demand => Demand { ..demand, amount: demand.amount / unit })
  Reduced { given, demands, unit }
}

fn Reduced.solver(
  self,
  take capacities: List<i128>,
  layout: Layout,
  guide: Guide,
  price_bits: Size = short_bits,
) -> Solver {
  Solver(capacities, @demands, layout, as_short(guide.prices), price_bits)
}

// The solution's paths, with amounts for the given demands.
fn Reduced.witness(self, solution: Solution) -> Witness {
  solution.mix.witness(@given, solution.simplex.scale.mul_int(@unit).magnitude)
}
