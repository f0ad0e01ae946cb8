// Turns the search's rough prices into the best ones, so that only true bottlenecks have a price.
// The same method gives the best paths, which finishes a fine tolerance that the search is slow at.

import big { Integer }
import ./allowance { Allowance, round_work }
import ./blend { Blender }
import ./built { complete_prices }
import ./bundles { Bundles }
import ./layout { Layout }
import ./problem { Demand, Network }
import ./residual { outermost_prices }
import ./routing { Proposal, renumbered }
import ./search { Search }
import ./shop { Shop }
import ./simplex { Simplex }
import ./solver { Columns, Solution, Solver }
import ./whole { as_short, short_bits }
import ./witness { Witness }

// A large network is solved for its dearest links, as if the others had no limit, and then for more
// of them while the work lasts and any that's left out could be a bottleneck.
pub const most_links = 128
const link_counts = [8, 32, most_links]

// The search's last digits come slowly. After this many rounds, and again after each four times as
// many, it's worth trying to solve for the paths exactly.
pub const first_shortcut = 4_096

// A network with few links is allowed all the work that its paths should ever need.
const few_links = 32
const ample_work = 2_000_000_000

// With fewer links than this, plain columns are soon done.
const least_to_blend = 33

// Blends have longer numbers, which only pays while at most one link in this many has a price.
const crowding = 3

// Good blends take a column or two for each link that has a price. Beyond this, they've stalled.
const columns_per_price = 5
const spare_columns = 32

// How near a search has to get for its paths to be worth blending, and how long it may take.
const guide_aim = 0.01
const most_guide_rounds = 4_096

// A search fills the shortest paths even where others have room, and then a blend may overfill
// them. So another search can hold back this much of each link whose price is slight beside the
// highest.
const reserve = 0.05
const slight_price = 0.01

// What a search has found: rough prices, and paths for each demand.
pub data Guide { prices: List<Integer>, paths: List<List<Proposal>>, rounds: Int, is_near: Bool }

pub fn Guide.new(
  search: Search,
  take prices: List<Integer>,
  take paths: List<List<Proposal>>,
) -> Guide {
  Guide { prices, paths, rounds: search.rounds, is_near: search.has_reached(guide_aim) }
}

// The best prices, and paths that carry the share which those prices give as their bound.
pub data Optimum { prices: List<Integer>, witness: Witness }

// Solves the whole problem, however long that takes. Each bundle is solved for as one link.
//
// Those that aren't built are left out and priced afterward. The simplex can't take any of a column
// that uses one, so with even a few, it could go through thousands with a total of 0.
pub fn optimum(
  network: Network,
  demands: [Demand],
  layout: Layout,
  bundles: Bundles,
  guide: Guide,
  price_bits: Size = short_bits,
) -> Optimum {
  // A factor that all the amounts share would lengthen the simplex's numbers with each column.
  unit = common_factor(demands)
  reduced = demands.map(demand => Demand { ..demand, amount: demand.amount / unit })

  built = bundles.keeping(link => network.links[link].capacity > 0)
  built_layout = Layout(built.outline(network), reduced)
  rough = built.cheapest(guide.prices)
  var solver = Solver(built.capacities(network), reduced, built_layout, as_short(rough), price_bits)
  numbers = built.numbers_by_link()
  paths = renumbered(guide.paths, link => numbers[link] else panic("a path's links have capacity"))
  links = solver.dearest_first().reversed()
  Solution { simplex, columns, mix } =
    solve_in_full(edit solver, links, :paths, Guide { ..guide, prices: rough, paths })
  witness = built.spread(network, mix.witness(demands, simplex.scale.mul_int(unit).magnitude))
  var unlimited = Allowance {}
  settled = settle_ties(edit solver, links, columns, simplex, edit unlimited)
  prices = complete_prices(network, layout, built.link_prices(settled))
  if numbers[dearest(prices)] is not none { return Optimum { prices, witness } }

  // An unbuilt link has come first, but it may only be in some of the bottlenecks that tie.
  if layout.has_one_pair() {
    return Optimum { prices: outermost_prices(network, demands, layout, witness), witness }
  }

  solved = Solved { bundles: built, links, simplex }
  Optimum {
    prices: solved.challenge_unbuilt(network, reduced, layout, guide.rounds, prices),
    witness,
  }
}

// The simplex at its end, and the bundles that are its resources, in the order of `links`.
data Solved { bundles: Bundles, links: List<Size>, simplex: Simplex }

// While an unbuilt link comes first, this looks for best prices that leave it free, and adds them
// in. The simplex goes on from its end, with just that link added. Even so it can take far longer
// than it took to get there, so its work is limited, by the search's `rounds`.
fn Solved.challenge_unbuilt(
  self,
  network: Network,
  demands: [Demand],
  layout: Layout,
  rounds: Int,
  take sums: List<Integer>,
) -> List<Integer> {
  numbers = @bundles.numbers_by_link()
  links = [@links.size] + @links
  var highest = sums[dearest(sums)]
  built_layout = layout.keeping(link => numbers[link] is not none)
  var allowance = Allowance.quarter_of_search(rounds, built_layout)
  while allowance.work > 0 {
    decreases allowance.work

    // A link that's in every bottleneck would have had the highest price each time.
    first = dearest(sums)
    if numbers[first] is not none or sums[first].compare(highest) < 0 { break }

    var wider = copy @bundles
    wider.members.push([first])
    wider_layout = Layout(wider.outline(network), demands)
    rough = whole.as_short(wider.cheapest(sums))
    var solver = Solver(wider.capacities(network), demands, wider_layout, rough)
    start = @simplex.with_empty_resource()
    simplex = solver.finish(links, :paths, start, edit allowance) else break
    if not simplex.prices()[0].is_zero() { break }

    prices = complete_prices(network, layout, wider.link_prices(solver.link_prices(links, simplex)))
    for link, price in prices { sums[link] = sums[link].add(price) }
    highest = highest.add(prices[dearest(prices)])
    allowance.work -= max(round_work(layout), 1)
  }

  sums
}

// Of several links with the highest price, this is the first.
fn dearest(prices: [Integer]) -> Size {
  var first = 0
  for link, price in prices {
    if price.compare(prices[first]) > 0 { first = link }
  }

  first
}

// Like `optimum`, but for links that are already bundled, and with a shop if there is one. Ties are
// left as they fall. Returns none if it takes more work than `rounds` rounds of a search would.
pub fn optimum_with(
  outline: Network,
  capacities: [i128],
  shop: Shop?,
  demands: [Demand],
  layout: Layout,
  guide: Guide,
  rounds: Int?,
) -> Optimum? {
  unit = common_factor(demands)
  reduced = demands.map(demand => Demand { ..demand, amount: demand.amount / unit })

  // A shop sells capacity on every link that has none.
  is_open = capacities.map(capacity => capacity > 0 or shop is not none)
  links = List<Size>.filled_by(capacities.size, link => link).filter(link => is_open[link])
  open_layout = layout.keeping(link => is_open[link])
  var solver = Solver(capacities, reduced, open_layout, as_short(guide.prices))
  columns: Columns = if shop is some(offers) { :paths_and_trades(offers) } else { :paths }
  Solution { simplex, mix, .. } = if rounds is some(count) {
    try solver.solve(links, columns, Allowance.of_search(count, open_layout), _ => false)
  } else {
    solve_in_full(edit solver, links, columns, guide)
  }

  var known = List<Integer?>.filled(capacities.size, none)
  for link, price in solver.link_prices(links, simplex) {
    if is_open[link] { known[link] = price }
  }

  Optimum {
    prices: complete_prices(outline, layout, known),
    witness: mix.witness(demands, simplex.scale.mul_int(unit).magnitude),
  }
}

fn common_factor(demands: [Demand]) -> Int {
  var factor = 0
  for demand in demands { factor = factor.gcd(demand.amount) }
  factor
}

// Returns the best prices that it can find for a large network with a limited amount of work, or
// none if it finds none as good as the search's.
pub fn refined_prices(
  network: Network,
  demands: [Demand],
  layout: Layout,
  search: Search,
) -> List<Integer>? {
  var solver = solver_for(network, demands, layout, search)
  var allowance = allowance_for(network, layout, search)
  dearest_first = solver.dearest_first()

  var best: List<Integer>? = none
  for count in link_counts {
    links = dearest_first.first_items(count).reversed()
    if solver.finish(links, :paths, solver.start(links, :paths), edit allowance) is some(simplex) {
      best = settle_ties(edit solver, links, :paths, simplex, edit allowance)
    }

    if count >= network.links.size or allowance.work <= 0 { break }
    if best is some(prices) and not could_rival(solver.rough, dearest_first[count], prices) {
      break
    }
  }

  best
}

// Returns paths for each demand that carry the best share, or none if that's too much work.
pub fn best_paths(
  network: Network,
  demands: [Demand],
  layout: Layout,
  search: Search,
) -> List<List<Proposal>>? {
  if network.links.size > most_links { return none }
  var solver = solver_for(network, demands, layout, search)
  links = List<Size>.filled_by(network.links.size, link => link)
  solution = try solver.solve(links, :paths, allowance_for(network, layout, search), _ => false)
  solution.mix.proposals(demands)
}

fn solver_for(network: Network, demands: [Demand], layout: Layout, search: Search) -> Solver {
  Solver(network.links.map(link => i128(link.capacity)), demands, layout, search.whole_prices())
}

// It doesn't go past the bound that the search's prices give.
fn allowance_for(network: Network, layout: Layout, search: Search) -> Allowance {
  var allowance = Allowance.quarter_of_search(search.rounds, layout)
  if network.links.size <= few_links { allowance.work = ample_work }
  allowance.ceiling = search.bound * (1.0 + 1e-6)
  allowance
}

// Whether the search found this link nearly as dear as some link that has one of these prices.
fn could_rival(rough: [i128], link: Size, prices: [Integer]) -> Bool {
  for other, price in prices {
    if not price.is_zero() and rough[link] >= rough[other] / 4 { return true }
  }

  false
}

// Returns the best prices, given the first solution for these links.
//
// Where cuts tie, only a link that's in all of them is worth enlarging by itself. So this goes on
// to find the best prices that most avoid the dearest links, and adds them in, until the link that
// comes first has stood up to that, or it's been tried and no link could.
fn settle_ties(
  edit solver: Solver,
  take links: List<Size>,
  columns: Columns,
  first: Simplex,
  edit allowance: Allowance,
) -> List<Integer> {
  var sums = solver.link_prices(links, first), challenged = Set<Size>()
  if not first.may_have_ties() { return sums }

  var always_priced = links.filter(link => not sums[link].is_zero())
  for _ in 0..links.size {
    // Dearest first, with ties by number, as the plan will list them.
    links.sort()
    links.sort_with((a, b) => sums[a].compare(sums[b]) > 0)
    was_challenged = not challenged.add(links[0])
    if was_challenged and (always_priced.has(links[0]) or always_priced.is_empty()) { break }
    simplex = solver.finish(links, columns, solver.start(links, columns), edit allowance) else break
    other = solver.link_prices(links, simplex)
    for link, price in other { sums[link] = sums[link].add(price) }
    always_priced.retain(link => not other[link].is_zero())
  }

  sums
}

// Solves for all the links, however long that takes. Blends may stand in for plain paths.
fn solve_in_full(
  edit solver: Solver,
  links: [Size],
  take columns: Columns,
  guide: Guide,
) -> Solution {
  // Whatever a shop sells is full, so blends would be crowded out.
  if columns is :paths and links.size >= least_to_blend {
    if take best_trial(edit solver, links, guide) is :solved(solution) { return solution }
  }

  solver.solve(links, columns, Allowance {}, _ => false) else panic("nothing limits the work")
}

// Blends are given up if too many links turn out to be full, or if they're slow to get there.
type Trial = solved(Solution) | crowded | stalled

// If blends of the guide's paths stall, it searches for better ones.
fn best_trial(edit solver: Solver, links: [Size], take guide: Guide) -> Trial {
  var trial = try_blends(edit solver, links, guide.paths, guide.allowance(solver.layout))
  if trial is :stalled and not guide.is_near {
    guide = search_again(solver, _ => false)
    trial = try_blends(edit solver, links, guide.paths, guide.allowance(solver.layout))
  }

  if trial is not :stalled { return trial }

  // The guide's prices for links that are left out could be far above all the others.
  prices = as_short(guide.prices)
  highest = links.map(link => prices[link]).max() else panic("some link has capacity")
  with_reserve = search_again(solver, link => F64(prices[link]) < slight_price * F64(highest))
  try_blends(edit solver, links, with_reserve.paths, Allowance {})
}

fn Guide.allowance(self, layout: Layout) -> Allowance { Allowance.of_search(@rounds / 4, layout) }

fn try_blends(
  edit solver: Solver,
  links: [Size],
  take paths: List<List<Proposal>>,
  allowance: Allowance,
) -> Trial {
  var is_crowded = false
  blender = Blender(solver.demands, paths)
  solution = solver.solve(links, :blends(blender), allowance, simplex => {
    is_crowded = crowding * simplex.priced_count() > links.size
    is_crowded or simplex.column_count > columns_per_price * simplex.priced_count() + spare_columns
  })

  :solved(solution else return if is_crowded { :crowded } else { :stalled })
}

fn search_again(solver: Solver, has_reserve: fn(Size) -> Bool) -> Guide {
  capacities = List.filled_by(solver.capacities.size, link => {
    F64(solver.capacities[link]) * if has_reserve(link) { 1.0 - reserve } else { 1.0 }
  })

  var search = Search.with_budget(capacities, [], solver.layout, guide_aim)
  search.settle(solver.layout, guide_aim, most_guide_rounds)
  Guide(search, search.long_prices(), search.spread_paths(solver.layout, solver.demands))
}
