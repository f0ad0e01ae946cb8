// Turns the search's rough prices into the best ones, so that only true bottlenecks have a price.
//
// The search can't tell a cut of 400 from one of 401, and prices both. A tiny link that bypasses
// several others then costs as much as all of them, and can come first though it holds nothing
// back. So this solves for the prices exactly. Each column of the simplex method sends every demand
// along its cheapest paths at some prices, and its resources are the links.
//
// The same method gives the best paths, which finishes a fine tolerance that the search is slow at.
//
// Nothing here is trusted either: routing.stet and bound.stet make the answer from what it
// proposes, and witness.stet checks that a bound is exact.

import big { Integer, Nat }
import ./blend { Blender, blend_parts }
import ./built { complete_prices }
import ./bundles { Bundles }
import ./layout { Layout }
import ./mix { Mix }
import ./problem { Demand, Network }
import ./residual { outermost_prices }
import ./routing { Proposal, renumbered }
import ./search { Search }
import ./shop { Shop }
import ./simplex { Simplex }
import ./tree { PathCost, Tree }
import ./whole { bit_length, short_bits, to_short }
import ./witness { Witness }

// A large network is solved for its dearest links, as if the others had no limit, and then for more
// of them while the budget lasts and any that's left out could be a bottleneck.
pub const most_links = 128
const link_counts = [8, 32, most_links]

// The search's last digits come slowly. After this many rounds, and again after each four times as
// many, it's worth trying to solve for the paths exactly.
pub const first_shortcut = 4_096

// Work is counted in links that a cheapest-path search looks at. A large network gets a quarter of
// what the search took, and a few milliseconds more. One with few links gets all that its paths
// should ever need.
const least_budget = 300_000
const few_links = 32
const ample_budget = 2_000_000_000
const work_per_entry = 10

// The simplex's prices are tried in these ways, in turn, until one gives a column that it takes.
// Columns that are also cheap at the rough prices get to the end in far fewer steps, so those are
// first added in, with a weight. Rounded prices give their paths sooner. Only prices that have had
// neither done to them can show that it's the end.
data Attempt { guide_weight: Int, may_round: Bool = true }

const attempts = [
  Attempt { guide_weight: 8 },
  Attempt { guide_weight: 1 },
  Attempt { guide_weight: 0 },
  Attempt { guide_weight: 0, may_round: false },
]

// A blend has its own guide, and needs the paths' prices to tie exactly.
const blend_attempt = Attempt { guide_weight: 0, may_round: false }

// With fewer links than this, plain columns are soon done.
const least_to_blend = 33

// Blends have longer numbers, which only pays while at most one link in this many has a price.
const crowding = 3

// Good blends take a column or two for each link that has a price. Beyond this, they've stalled.
const columns_per_price = 5
const spare_columns = 32

// How near a search has to get for its paths to be worth blending.
const guide_aim = 0.01

// A search fills the shortest paths even where others have room, and then a blend may overfill
// them. So another search can hold back this much of each link whose price is slight beside the
// highest.
const reserve = 0.05
const slight_price = 0.01

// What a search has found: rough prices, and paths for each demand.
pub data Guide { prices: List<Integer>, paths: List<List<Proposal>>, rounds: Int, is_near: Bool }

pub fn Guide.new(
  search: Search,
  take prices: List<Integer>,
  take paths: List<List<Proposal>>,
) -> Guide {
  Guide { prices, paths, rounds: search.rounds, is_near: search.has_reached(guide_aim) }
}

type Refiner {
  capacities: List<i128>,
  demands: [Demand],
  layout: read Layout,
  rough: List<i128>,
  // What it costs to send every demand along its cheapest path, at the rough prices.
  rough_bill: Integer = Integer.from_int(0),
  // A total above this is of no use.
  ceiling: F64 = F64.infinity(),
  // Unless it's lowered, this would last for centuries.
  budget: Int = Int.max_value(),
  // Longer prices than this are rounded, to find cheapest paths sooner. Tests lower it.
  price_bits: Size = short_bits,
  short_tree: Tree<i128>,
  tree: Tree<Integer>,
  // If it's kept, the prices that each column in the simplex's mix came from.
  column_prices: Map<Size, List<Integer>>? = none,
  // If there is one, the columns are its blends.
  blender: Blender? = none,
  // In a trial of blends, it gives up if they stall or too many links have a price.
  is_trial: Bool = false,
  is_crowded: Bool = false,
  // Where more capacity can be bought, if all the links are being solved for, in order.
  shop: Shop? = none,
}

// The best prices, and paths that carry the share which those prices give as their bound.
pub data Optimum { prices: List<Integer>, witness: Witness }

// Solves the whole problem, however long that takes. Each bundle is solved for as one link.
//
// Those that aren't built are left out and priced afterward. The simplex can't take any of a column
// that uses one, so with even a few, it could go through thousands with a total of 0.
pub fn optimum(
  network: Network,
  demands: [Demand],
  layout: Layout,
  bundles: Bundles,
  guide: Guide,
  price_bits: Size = short_bits,
) -> Optimum {
  // A factor that all the amounts share would lengthen the simplex's numbers with each column.
  unit = common_factor(demands)
  reduced = demands.map(demand => Demand { ..demand, amount: demand.amount / unit })

  built = bundles.keeping(link => network.links[link].capacity > 0)
  built_layout = Layout(built.outline(network), reduced)
  rough = built.cheapest(guide.prices)
  var refiner = Refiner(built.capacities(network), reduced, built_layout, as_short(rough))
  refiner.price_bits = price_bits
  numbers = built.numbers_by_link()
  paths = renumbered(guide.paths, link => numbers[link] else panic("a path's links have capacity"))
  links = refiner.dearest_first().reversed()
  (simplex, mix) = refiner.solve_in_full(links, Guide { ..guide, prices: rough, paths })
  witness = built.spread(network, mix.witness(demands, simplex.scale.mul_int(unit).magnitude))
  prices = complete_prices(network, layout, built.link_prices(refiner.settle_ties(links, simplex)))
  if numbers[dearest(prices)] is not none { return Optimum { prices, witness } }

  // An unbuilt link has come first, but it may only be in some of the bottlenecks that tie.
  if layout.has_one_pair() {
    return Optimum { prices: outermost_prices(network, demands, layout, witness), witness }
  }

  solved = Solved { bundles: built, links, simplex }
  Optimum {
    prices: solved.challenge_unbuilt(network, reduced, layout, guide.rounds, prices),
    witness,
  }
}

// The simplex at its end, and the bundles that are its resources, in the order of `links`.
data Solved { bundles: Bundles, links: List<Size>, simplex: Simplex }

// While an unbuilt link comes first, this looks for best prices that leave it free, and adds them
// in. The simplex goes on from its end, with just that link added. Even so it can take far longer
// than it took to get there, so it has a budget, by the search's `rounds`.
fn Solved.challenge_unbuilt(
  self,
  network: Network,
  demands: [Demand],
  layout: Layout,
  rounds: Int,
  take sums: List<Integer>,
) -> List<Integer> {
  numbers = @bundles.numbers_by_link()
  links = [@links.size] + @links
  var highest = sums[dearest(sums)]
  var budget = side_budget(rounds, layout.keeping(link => numbers[link] is not none))
  while budget > 0 {
    decreases budget

    // A link that's in every bottleneck would have had the highest price each time.
    first = dearest(sums)
    if numbers[first] is not none or sums[first].compare(highest) < 0 { break }

    var wider = copy @bundles
    wider.members.push([first])
    wider_layout = Layout(wider.outline(network), demands)
    rough = as_short(wider.cheapest(sums))
    var refiner = Refiner(wider.capacities(network), demands, wider_layout, rough)
    refiner.budget = budget
    simplex = refiner.solve_from(links, @simplex.with_empty_resource()) else break
    if not simplex.prices()[0].is_zero() { break }

    prices =
      complete_prices(network, layout, wider.link_prices(refiner.whole_prices(links, simplex)))
    for link, price in prices { sums[link] = sums[link].add(price) }
    highest = highest.add(prices[dearest(prices)])
    budget -= max(budget - refiner.budget + round_work(layout), 1)
  }

  sums
}

// Of several links with the highest price, this is the first.
fn dearest(prices: [Integer]) -> Size {
  var first = 0
  for link, price in prices {
    if price.compare(prices[first]) > 0 { first = link }
  }

  first
}

fn as_short(rough: [Integer]) -> List<i128> {
  to_short(rough) else (to_short(shortened(rough, short_bits)) else panic("it's short enough"))
}

// Like `optimum`, but for links that are already bundled, and with a shop if there is one. Ties are
// left as they fall. Returns none if it takes more work than `rounds` rounds of a search would.
pub fn optimum_with(
  outline: Network,
  capacities: [i128],
  shop: Shop?,
  demands: [Demand],
  layout: Layout,
  guide: Guide,
  rounds: Int?,
) -> Optimum? {
  unit = common_factor(demands)
  reduced = demands.map(demand => Demand { ..demand, amount: demand.amount / unit })

  // A shop sells capacity on every link that has none.
  is_open = capacities.map(capacity => capacity > 0 or shop is not none)
  links = List<Size>.filled_by(capacities.size, link => link).filter(link => is_open[link])
  open_layout = layout.keeping(link => is_open[link])
  var refiner = Refiner(capacities, reduced, open_layout, as_short(guide.prices))
  refiner.shop = shop
  (simplex, mix) = if rounds is some(count) {
    try refiner.solve_within(links, count)
  } else {
    refiner.solve_in_full(links, guide)
  }

  var known = List<Integer?>.filled(capacities.size, none)
  for link, price in refiner.whole_prices(links, simplex) {
    if is_open[link] { known[link] = price }
  }

  Optimum {
    prices: complete_prices(outline, layout, known),
    witness: mix.witness(demands, simplex.scale.mul_int(unit).magnitude),
  }
}

fn common_factor(demands: [Demand]) -> Int {
  var factor = 0
  for demand in demands { factor = factor.gcd(demand.amount) }
  factor
}

// Returns the best prices that it can find for a large network with a limited amount of work, or
// none if it finds none as good as the search's.
pub fn refined_prices(
  network: Network,
  demands: [Demand],
  layout: Layout,
  search: Search,
) -> List<Integer>? {
  var refiner = Refiner.limited(network, demands, layout, search)
  dearest_first = refiner.dearest_first()

  var best: List<Integer>? = none
  for count in link_counts {
    if refiner.best_prices(dearest_first.first_items(count)) is some(prices) { best = prices }
    if count >= network.links.size or refiner.budget <= 0 { break }
    if best is some(prices) and not refiner.could_rival(dearest_first[count], prices) { break }
  }

  best
}

// Returns paths for each demand that carry the best share, or none if that's too much work.
pub fn best_paths(
  network: Network,
  demands: [Demand],
  layout: Layout,
  search: Search,
) -> List<List<Proposal>>? {
  if network.links.size > most_links { return none }
  var refiner = Refiner.limited(network, demands, layout, search)
  (_, mix) = try refiner.solve_with_paths(List<Size>.filled_by(network.links.size, link => link))
  mix.proposals(demands)
}

fn Refiner.new(
  take capacities: List<i128>,
  demands: [Demand],
  layout: Layout,
  take rough: List<i128>,
) -> Refiner {
  var refiner = Refiner {
    capacities,
    demands,
    layout,
    rough,
    short_tree: Tree<i128>.new(layout.node_count),
    tree: Tree<Integer>.new(layout.node_count),
  }

  for link, load in loads_at(rough, edit refiner.short_tree, layout, demands) {
    cost = Integer.from_i128(load).mul(Integer.from_i128(rough[link]))
    refiner.rough_bill = refiner.rough_bill.add(cost)
  }

  refiner
}

// One that has a budget, and doesn't go past the bound that the search's prices give.
fn Refiner.limited(network: Network, demands: [Demand], layout: Layout, search: Search) -> Refiner {
  capacities = network.links.map(link => i128(link.capacity))
  var refiner = Refiner(capacities, demands, layout, search.whole_prices())
  refiner.ceiling = search.bound * (1.0 + 1e-6)
  refiner.budget = if network.links.size <= few_links {
    ample_budget
  } else {
    side_budget(search.rounds, layout)
  }

  refiner
}

fn Refiner.dearest_first(self) -> List<Size> {
  List<Size>.filled_by(@rough.size, link => link).sorted_by(link => -@rough[link])
}

// Whether the search found this link nearly as dear as some link that has one of these prices.
fn Refiner.could_rival(self, link: Size, prices: [Integer]) -> Bool {
  for other, price in prices {
    if not price.is_zero() and @rough[link] >= @rough[other] / 4 { return true }
  }

  false
}

// Returns the best prices that leave all the other links free.
fn Refiner.best_prices(edit self, dearest_first: [Size]) -> List<Integer>? {
  links = dearest_first.reversed()
  @settle_ties(links, try @solve(links))
}

// Returns the best prices, given the first solution for these links.
//
// Where cuts tie, only a link that's in all of them is worth enlarging by itself. So this goes on
// to find the best prices that most avoid the dearest links, and adds them in, until the link that
// comes first has stood up to that, or it's been tried and no link could.
fn Refiner.settle_ties(edit self, take links: List<Size>, first: Simplex) -> List<Integer> {
  var sums = @whole_prices(links, first), challenged = Set<Size>()
  if not first.may_have_ties() { return sums }

  var always_priced = links.filter(link => not sums[link].is_zero())
  for _ in 0..links.size {
    // Dearest first, with ties by number, as the plan will list them.
    links.sort()
    links.sort_with((a, b) => sums[a].compare(sums[b]) > 0)
    was_challenged = not challenged.add(links[0])
    if was_challenged and (always_priced.has(links[0]) or always_priced.is_empty()) { break }
    other = @whole_prices(links, @solve(links) else break)
    for link, price in other { sums[link] = sums[link].add(price) }
    always_priced.retain(link => not other[link].is_zero())
  }

  sums
}

// Runs the simplex method to its end, unless it passes one of its limits.
fn Refiner.solve(edit self, links: [Size]) -> Simplex? {
  for_shop = @shop.map(shop => shop.resources()) else []
  @solve_from(links, Simplex(links.map(link => Integer.from_i128(@capacities[link])) + for_shop))
}

fn Refiner.solve_from(edit self, links: [Size], take simplex: Simplex) -> Simplex? {
  var misses = 0
  while @budget > 0 and simplex.total() <= @ceiling {
    decreases @budget

    if @is_trial {
      @is_crowded = crowding * simplex.priced_count() > links.size
      has_stalled =
        simplex.column_count > columns_per_price * simplex.priced_count() + spare_columns
      if @is_crowded or has_stalled { break }
    }

    work_before = simplex.work
    if not simplex.mend_price() and not (@shop is some(shop) and shop.sell_to(edit simplex)) {
      Attempt { guide_weight, may_round } = if @blender is none {
        attempts[misses]
      } else {
        blend_attempt
      }

      guided = @guided_prices(links, simplex, guide_weight)
      is_rounded = may_round and bit_length(guided) > @price_bits
      prices = if is_rounded { shortened(guided, @price_bits) } else { guided }
      loads = @cheapest_loads(prices)
      @budget -= round_work(@layout)
      if links.all(link => loads[link] == 0) { return none }
      var uses = links.map(link => Integer.from_i128(loads[link]))
      uses.grow_to(simplex.resource_count(), Integer.from_int(0))
      is_taken = simplex.offer(uses, if @blender is none { 1 } else { blend_parts })
      if is_taken and edit @column_prices is some(kept) {
        kept[simplex.column_count - 1] = prices
        kept.retain((column, _) => simplex.has_column(column))
      }

      if not is_taken and guide_weight == 0 and not is_rounded { return simplex }
      misses = if is_taken { 0 } else { misses + 1 }
    }

    @budget -= max(links.size + work_per_entry * (simplex.work - work_before), 1)
  }

  none
}

// The simplex's prices plus `weight` times the rough ones, with both scaled to a bill of about 1.
fn Refiner.guided_prices(self, links: [Size], simplex: Simplex, weight: Int) -> List<Integer> {
  if weight == 0 { return @whole_prices(links, simplex) }
  var prices = @by_link(links, simplex.prices())
  factor = simplex.scale.mul_int(weight)
  for link, rough in @rough {
    prices[link] = prices[link].mul(@rough_bill).add(Integer.from_i128(rough).mul(factor))
  }

  prices
}

fn Refiner.cheapest_loads(edit self, prices: [Integer]) -> List<i128> {
  short = to_short(prices) else return loads_at(prices, edit @tree, @layout, @demands, @blender)
  loads_at(short, edit @short_tree, @layout, @demands, @blender)
}

// What each link carries if every demand is sent along its cheapest path, or else in a blend.
fn loads_at<Cost: PathCost>(
  prices: [Cost],
  edit tree: Tree<Cost>,
  layout: Layout,
  demands: [Demand],
  blender: read Blender? = none,
) -> List<i128> {
  parts = if blender is none { 1 } else { blend_parts }
  var loads = List<i128>.filled(prices.size, 0), inflows = List<i128>.filled(layout.node_count, 0)
  for source in layout.sources {
    tree.grow(layout, source, prices)
    for node in tree.order { inflows[node] = 0 }
    for sink in source.sinks {
      amount = i128(demands[sink.demand].amount)
      strands = if blender is some(known) {
        known.strands(source, sink.node, tree, prices)
      } else {
        []
      }

      if strands.is_empty() { inflows[sink.node] += amount * parts }
      for strand in strands {
        for link in strand.path.links { loads[link] += amount * strand.parts }
      }
    }

    for node in reverse tree.order[1..] {
      arc = layout.arcs[tree.last_arcs[node]]
      inflows[arc.from] += inflows[node]
      loads[arc.link] += inflows[node]
    }
  }

  loads
}

// Solves for all the links, however long that takes.
fn Refiner.solve_in_full(edit self, links: [Size], guide: Guide) -> (Simplex, Mix) {
  // Whatever a shop sells is full, so blends would be crowded out.
  if links.size >= least_to_blend and @shop is none {
    if @solve_by_blends(links, guide) is some(solution) { return solution }
    @blender = none
  }

  @solve_with_paths(links) else panic("nothing limits the work")
}

// If the guide's paths are slow to get there, it searches for better ones. Returns none if those
// stall too, or if too many links turn out to be full.
fn Refiner.solve_by_blends(edit self, links: [Size], take guide: Guide) -> (Simplex, Mix)? {
  @is_trial = true
  var solution = @try_blends(links, guide)
  if solution is none and not @is_crowded and not guide.is_near {
    guide = @search_again(_ => false)
    solution = @try_blends(links, guide)
  }

  if solution is none and not @is_crowded {
    // The guide's prices for links that are left out could be far above all the others.
    prices = as_short(guide.prices)
    highest = links.map(link => prices[link]).max() else panic("some link has capacity")
    with_reserve = @search_again(link => F64(prices[link]) < slight_price * F64(highest))
    @blender = Blender(@demands, with_reserve.paths)
    solution = @solve_with_paths(links)
  }

  @is_trial = false
  solution
}

fn Refiner.try_blends(edit self, links: [Size], guide: Guide) -> (Simplex, Mix)? {
  @blender = Blender(@demands, guide.paths)
  @solve_within(links, guide.rounds / 4)
}

fn Refiner.search_again(self, has_reserve: fn(Size) -> Bool) -> Guide {
  capacities = List.filled_by(@capacities.size, link => {
    F64(@capacities[link]) * if has_reserve(link) { 1.0 - reserve } else { 1.0 }
  })

  var search = Search.with_budget(capacities, [], @layout, guide_aim)
  search.settle(@layout, guide_aim, first_shortcut)
  Guide(search, search.long_prices(), search.spread_paths(@layout, @demands))
}

// Gives up once it has taken more work than this many rounds of a search would.
fn Refiner.solve_within(edit self, links: [Size], rounds: Int) -> (Simplex, Mix)? {
  unlimited = replace(edit @budget, least_budget + rounds * round_work(@layout))
  solution = @solve_with_paths(links)
  @budget = unlimited
  solution
}

// Like `solve`, but also returns the paths that it ends with.
fn Refiner.solve_with_paths(edit self, links: [Size]) -> (Simplex, Mix)? {
  @column_prices = Map<Size, List<Integer>>()
  simplex = try @solve(links)
  column_prices = @column_prices.take() else panic("they were kept")

  var mix = Mix.new()
  for part in simplex.mix() {
    mix.add(part, edit @tree, @layout, column_prices[part.column], @blender)
  }

  (simplex, mix)
}

// The simplex's prices in lowest terms, for all the links.
fn Refiner.whole_prices(self, links: [Size], simplex: Simplex) -> List<Integer> {
  to_whole(@by_link(links, simplex.prices()))
}

// Spreads the prices of some links over a list that has all of them.
fn Refiner.by_link(self, links: [Size], prices: [Integer]) -> List<Integer> {
  var all = List.filled(@capacities.size, Integer.from_int(0))
  for at, link in links { all[link] = prices[at] }
  all
}

// A quarter of what a search of this many rounds took, and a few milliseconds more.
fn side_budget(rounds: Int, layout: Layout) -> Int {
  least_budget + rounds * round_work(layout) / 4
}

fn round_work(layout: Layout) -> Int { layout.sources.sum(source => layout.arcs_for(source).size) }

// Whole numbers in the same ratios, in lowest terms. The best prices are then usually short.
fn to_whole(prices: [Integer]) -> List<Integer> {
  var common = Nat.zero()
  for price in prices { common = common.gcd(price.magnitude) }
  if common.is_zero() { return prices }
  divisor = common.to_integer()
  prices.map(price => (price.div_rem_floor(divisor) else panic("it isn't 0")).quotient)
}

// Rounds prices that are longer than this down to nearly the same ratios.
fn shortened(prices: [Integer], bits: Size) -> List<Integer> {
  excess = bit_length(prices) - bits
  prices.map(price => price.shr(excess))
}
