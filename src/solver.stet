// Solves for the best prices, by the simplex method. Its resources are the links, and each column
// sends every demand along its cheapest paths at some prices.
//
// The search can't tell a cut of 400 from one of 401, and prices both. A tiny link that bypasses
// several others then costs as much as all of them, and can come first though it holds nothing
// back. At the best prices, only true bottlenecks have one.
//
// Nothing here is trusted either: routing.stet and bound.stet make the answer from what it
// proposes, and witness.stet checks that a bound is exact.

import big { Integer }
import ./allowance { Allowance, round_work }
import ./blend { Blender, blend_parts }
import ./layout { Layout }
import ./mix { Mix }
import ./problem { Demand }
import ./shop { Shop }
import ./simplex { Simplex }
import ./tree { PathCost, Tree }
import ./whole { bit_length, in_lowest_terms, short_bits, shortened, to_short }

// Working out one entry of the simplex's table takes about as long as looking at this many links.
const work_per_entry = 10

// The simplex's prices are tried in these ways, in turn, until one gives a column that it takes.
// Columns that are also cheap at the rough prices get to the end in far fewer steps, so those are
// first added in, with a weight. Rounded prices give their paths sooner. Only prices that have had
// neither done to them can show that it's the end.
data Attempt { guide_weight: Int, may_round: Bool = true }

const attempts = [
  Attempt { guide_weight: 8 },
  Attempt { guide_weight: 1 },
  Attempt { guide_weight: 0 },
  Attempt { guide_weight: 0, may_round: false },
]

// A blend has its own guide, and needs the paths' prices to tie exactly.
const blend_attempt = Attempt { guide_weight: 0, may_round: false }

// What the simplex is offered. A shop needs all the links to be solved for, in order.
pub type Columns = paths | blends(Blender) | paths_and_trades(Shop)

fn Columns.blender(self) -> read Blender? {
  if self is :blends(blender) { blender } else { none }
}

// The simplex at its end, the kind of columns that got it there, and their paths.
pub data Solution { simplex: Simplex, columns: Columns, mix: Mix }

// A problem, and room to find its cheapest paths in. No run changes how a later one goes.
//
// Each run is given the `links` that are its resources, and treats the others as having no limit.
// Where several sets of prices are best, it ends at the one that's lowest for the first links.
pub type Solver {
  pub readonly capacities: List<i128>,
  pub readonly demands: [Demand],
  pub readonly layout: read Layout,
  // The search's prices, and what it costs to send every demand along its cheapest path at those.
  pub readonly rough: List<i128>,
  rough_bill: Integer = Integer.from_int(0),
  // Longer prices than this are rounded, to find cheapest paths sooner. Tests lower it.
  price_bits: Size,
  short_tree: Tree<i128>,
  tree: Tree<Integer>,
}

pub fn Solver.new(
  take capacities: List<i128>,
  demands: [Demand],
  layout: Layout,
  take rough: List<i128>,
  price_bits: Size = short_bits,
) -> Solver {
  var solver = Solver {
    capacities,
    demands,
    layout,
    rough,
    price_bits,
    short_tree: Tree<i128>.new(layout.node_count),
    tree: Tree<Integer>.new(layout.node_count),
  }

  for link, load in loads_at(rough, edit solver.short_tree, layout, demands) {
    cost = Integer.from_i128(load).mul(Integer.from_i128(rough[link]))
    solver.rough_bill = solver.rough_bill.add(cost)
  }

  solver
}

pub fn Solver.dearest_first(self) -> List<Size> {
  List<Size>.filled_by(@rough.size, link => link).sorted_by(link => -@rough[link])
}

// A simplex that has no columns yet.
pub fn Solver.start(self, links: [Size], columns: Columns) -> Simplex {
  for_shop = if columns is :paths_and_trades(shop) { shop.resources() } else { [] }
  Simplex(links.map(link => Integer.from_i128(@capacities[link])) + for_shop)
}

// Takes a simplex to its end, for its prices alone. Returns none if it passes the allowance, or if
// these links don't limit the share.
pub fn Solver.finish(
  edit self,
  links: [Size],
  columns: Columns,
  take simplex: Simplex,
  edit allowance: Allowance,
) -> Simplex? {
  @run(links, columns, simplex, edit allowance, _ => false, (_, _) => {})
}

// Like `finish`, but it goes from the start, and also finds the paths. It asks `gives_up` before
// each step.
pub fn Solver.solve(
  edit self,
  links: [Size],
  take columns: Columns,
  allowance: Allowance,
  gives_up: fn(Simplex) -> Bool,
) -> Solution? {
  // A column's paths are found again from the prices that it came from.
  var column_prices = Map<Size, List<Integer>>(), left = allowance
  start = @start(links, columns)
  simplex = try @run(links, columns, start, edit left, gives_up, (so_far, prices) => {
    column_prices[so_far.column_count - 1] = prices
    column_prices.retain((column, _) => so_far.has_column(column))
  })

  var mix = Mix.new()
  for part in simplex.mix() {
    mix.add(part, edit @tree, @layout, column_prices[part.column], columns.blender())
  }

  Solution { simplex, columns, mix }
}

// Each time that the simplex takes a column of paths, `on_column` gets the prices that it came
// from.
fn Solver.run(
  edit self,
  links: [Size],
  columns: Columns,
  take simplex: Simplex,
  edit allowance: Allowance,
  gives_up: fn(Simplex) -> Bool,
  on_column: fn(Simplex, [Integer]),
) -> Simplex? {
  is_blend = columns is :blends(_)
  var misses = 0
  while allowance.work > 0 and simplex.total() <= allowance.ceiling and not gives_up(simplex) {
    decreases allowance.work

    work_before = simplex.work
    has_stepped =
      simplex.mend_price() or (columns is :paths_and_trades(shop) and shop.sell_to(edit simplex))
    if not has_stepped {
      Attempt { guide_weight, may_round } = if is_blend { blend_attempt } else { attempts[misses] }
      guided = @guided_prices(links, simplex, guide_weight)
      is_rounded = may_round and bit_length(guided) > @price_bits
      prices = if is_rounded { shortened(guided, @price_bits) } else { guided }
      loads = @cheapest_loads(prices, columns.blender())
      allowance.work -= round_work(@layout)
      if links.all(link => loads[link] == 0) { return none }

      var uses = links.map(link => Integer.from_i128(loads[link]))
      uses.grow_to(simplex.resource_count(), Integer.from_int(0))
      is_taken = simplex.offer(uses, if is_blend { blend_parts } else { 1 })
      if is_taken { on_column(simplex, prices) }
      if not is_taken and guide_weight == 0 and not is_rounded { return simplex }
      misses = if is_taken { 0 } else { misses + 1 }
    }

    allowance.work -= max(links.size + work_per_entry * (simplex.work - work_before), 1)
  }

  none
}

// The simplex's prices in lowest terms, for all the links.
pub fn Solver.link_prices(self, links: [Size], simplex: Simplex) -> List<Integer> {
  in_lowest_terms(@by_link(links, simplex.prices()))
}

// Spreads the prices of some links over a list that has all of them.
fn Solver.by_link(self, links: [Size], prices: [Integer]) -> List<Integer> {
  var all = List.filled(@capacities.size, Integer.from_int(0))
  for at, link in links { all[link] = prices[at] }
  all
}

// The simplex's prices plus `weight` times the rough ones, with both scaled to a bill of about 1.
fn Solver.guided_prices(self, links: [Size], simplex: Simplex, weight: Int) -> List<Integer> {
  if weight == 0 { return @link_prices(links, simplex) }
  var prices = @by_link(links, simplex.prices())
  factor = simplex.scale.mul_int(weight)
  for link, rough in @rough {
    prices[link] = prices[link].mul(@rough_bill).add(Integer.from_i128(rough).mul(factor))
  }

  prices
}

fn Solver.cheapest_loads(edit self, prices: [Integer], blender: read Blender?) -> List<i128> {
  short = to_short(prices) else return loads_at(prices, edit @tree, @layout, @demands, blender)
  loads_at(short, edit @short_tree, @layout, @demands, blender)
}

// What each link carries if every demand is sent along its cheapest path, or else in a blend.
fn loads_at<Cost: PathCost>(
  prices: [Cost],
  edit tree: Tree<Cost>,
  layout: Layout,
  demands: [Demand],
  blender: read Blender? = none,
) -> List<i128> {
  var loads = List<i128>.filled(prices.size, 0), inflows = List<i128>.filled(layout.node_count, 0)
  var on_strands = List<i128>.filled(prices.size, 0)
  for source in layout.sources {
    tree.grow(layout, source, prices)

    // The tree only carries the demands that have no strands.
    tree.carry(
      layout,
      source,
      edit inflows,
      sink => {
        amount = i128(demands[sink.demand].amount)
        strands = (blender else return amount).strands(source, sink.node, tree, prices)
        for strand in strands {
          for link in strand.path.links { on_strands[link] += amount * strand.parts }
        }

        if strands.is_empty() { amount * blend_parts } else { 0 }
      },
      (link, load) => { loads[link] += load },
    )
  }

  for link, load in on_strands { loads[link] += load }
  loads
}
