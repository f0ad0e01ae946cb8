// A quick guess at whether some capacities carry a target, for a search that asks of thousands
// which hardly differ. It's the simplex method in floats, and it goes on from where it last ended,
// so most answers take a few pivots.
//
// There's a row for each bundle, and one for each source, which has to send the whole share. A
// column is a source's tree of cheapest paths. Amounts are counted as parts of all the traffic.
//
// Nothing here is trusted: a cut is made from its prices, and a probe confirms the final order.

import big { Integer }
import ./fraction { Fraction }
import ./layout { Layout }
import ./tree { Tree }
import ./usable { Usable }
import ./vector { add_multiple }

// Beyond this, the table is too large to be quick.
const most_rows = 512

// Anything smaller may be a rounding error.
const noise = 1e-9
const least_pivot = 1e-6

// A share has to be this far above the target to be believed.
const margin = 1e-9

// A price of 1 becomes this whole number. It has many factors, so simple ratios stay exact.
const price_scale = 720_720.0 * 1_048_576.0

// If they fall short, these are the prices that seem to show it.
pub type Guess = fits | short(List<Integer>) | unsure

// What it's made of is as it was when the column was added. `entries` has been through the pivots,
// and ends with what the column loses.
data Column { entries: List<F64>, role: Role, is_basic: Bool = false }
type Role = spare | share | tree(Size, List<F64>)

pub type Estimator {
  layout: Layout,
  link_count: Size,
  // Each source's demands added up, and all of them times the target.
  totals: List<F64>,
  traffic: F64,
  // The first columns stand for each row's spare amount, so they hold the inverse of the basis.
  columns: List<Column> = [],
  // For each row, its column, and that column's amount. The amounts end with the share.
  basis: List<Size> = [],
  amounts: List<F64> = [],
  tree: Tree<F64>,
  inflows: List<F64>,
}

// Returns none if there are too many links and sources. Every demand has to have a path.
pub fn Estimator.of(layout: Layout, link_count: Size, target: Fraction) -> Estimator? {
  if link_count + layout.sources.size > most_rows { return none }
  totals = layout.sources.map(source => source.sinks.sum(sink => sink.amount))
  var estimator = Estimator {
    layout,
    link_count,
    traffic: totals.sum() * target.to_float(),
    totals,
    tree: Tree<F64>.new(layout.node_count),
    inflows: List.filled(layout.node_count, 0.0),
  }

  estimator.restart()
  estimator
}

fn Estimator.restart(edit self) {
  rows = @link_count + @layout.sources.size
  @basis = List<Size>.filled_by(rows, row => row)
  @columns = @basis.map(row => {
    entries = List.filled_by(rows + 1, at => if at == row { 1.0 } else { 0.0 })
    Column { entries, role: :spare, is_basic: true }
  })

  entries = List.filled(@link_count, 0.0) + @weights() + [-1.0]
  @columns.push(Column { entries, role: :share })
}

// Each source's part of all the traffic.
fn Estimator.weights(self) -> List<F64> {
  sum = @totals.sum()
  @totals.map(total => total / sum)
}

pub fn Estimator.guess(edit self, capacities: [i128]) -> Guess {
  // No link needs more than all of the traffic, so larger ones would only spoil the arithmetic.
  rooms =
    capacities.map(capacity => if capacity == 0 { 0.0 } else { min(F64(capacity) / @traffic, 2.0) })

  left_out = @links_to_leave_out(capacities)

  // Rounding errors build up, so if it gets lost, it tries once more from the start.
  for _ in 0..2 {
    if @solve(rooms, left_out) is some(guess) { return guess }
    @restart()
  }

  :unsure
}

// New trees keep off the links that aren't usable, unless some demand can't.
fn Estimator.links_to_leave_out(edit self, capacities: [i128]) -> List<Size> {
  unbuilt = Usable.with_capacity(capacities).left_out()
  free = List.filled(capacities.size, 0.0)
  if unbuilt.is_empty() or @has_bill(priced_out(free, unbuilt)) { [] } else { unbuilt }
}

// Makes these links dearer than any path.
fn priced_out(take prices: List<F64>, links: [Size]) -> List<F64> {
  dear = prices.sum() + 1.0
  for link in links { prices[link] = dear }
  prices
}

fn Estimator.solve(edit self, rooms: [F64], left_out: [Size]) -> Guess? {
  rows = @basis.size
  @amounts = List.filled(rows + 1, 0.0)
  for link, room in rooms { add_multiple(edit @amounts, @columns[link].entries, room) }

  for _ in 0..20 * rows {
    lowest = try @amounts[..rows].find_min_by(amount => amount)
    if @amounts[lowest] < -noise {
      @pivot(lowest, try @column_to_raise(lowest))
    } else if @amounts[rows] > 1.0 + 2.0 * margin {
      return if @carries_target(rooms) { :fits } else { none }
    } else if @most_gainful() is some(column) {
      @pivot(try @first_to_run_out(column), column)
    } else {
      prices = @columns[..@link_count].map(column => max(column.entries[rows], 0.0))
      (bill, has_added) = @add_trees(priced_out(prices, left_out))

      // The bound is the share over the bill. As in a probe, it will do once it's nearer to the
      // share than to the target.
      is_clear = @amounts[rows] + noise < bill * bill
      if is_clear or not has_added { return :short(try @rounded_prices(prices, left_out)) }
    }
  }

  none
}

// The column that raises a negative amount at the least loss. Of several, it's the steepest.
fn Estimator.column_to_raise(self, row: Size) -> Size? {
  var best: Size? = none, least = F64.infinity()
  for at, column in @columns {
    rate = -column.entries[row]
    if rate < least_pivot { continue }
    loss = (max(column.entries[@basis.size], 0.0) + noise) / rate
    if loss < least { (best, least) = (at, loss) }
  }

  best
}

fn Estimator.most_gainful(self) -> Size? {
  best = try @columns.find_min_by(column => column.entries[@basis.size])
  if @columns[best].entries[@basis.size] < -noise { best } else { none }
}

// Of several rows that run out together, it's the steepest.
fn Estimator.first_to_run_out(self, column: Size) -> Size? {
  var first: Size? = none, least = F64.infinity()
  for row, rate in @columns[column].entries[..@basis.size] {
    if rate < least_pivot { continue }
    reach = (max(@amounts[row], 0.0) + noise) / rate
    if reach < least { (first, least) = (row, reach) }
  }

  first
}

fn Estimator.pivot(edit self, row: Size, entering: Size) {
  // Adding a multiple of this to a column clears the row, and leaves the multiple in its place.
  rate = @columns[entering].entries[row]
  var change = @columns[entering].entries.map(entry => -entry / rate)
  change[row] = 1.0 / rate - 1.0
  add_multiple(edit @amounts, change, @amounts[row])
  for edit column in @columns {
    factor = column.entries[row]
    if factor.abs() > 1e-14 { add_multiple(edit column.entries, change, factor) }
  }

  for at, edit entry in @columns[entering].entries {
    entry = if at == row { 1.0 } else { 0.0 }
  }

  @columns[@basis[row]].is_basic = false
  @columns[entering].is_basic = true
  @basis[row] = entering
}

// Adds each source's cheapest tree if it would gain something. Returns the least that the traffic
// costs at these prices, and whether it added any.
fn Estimator.add_trees(edit self, prices: [F64]) -> (F64, Bool) {
  rows = @basis.size
  var bill = 0.0, has_added = false
  for at, weight in @weights() {
    // A source whose row has no price can't gain.
    allowance = @columns[@link_count + at].entries[rows]
    if allowance <= 2.0 * noise { continue }
    @tree.grow(@layout, @layout.sources[at], prices)
    cost = @layout.sources[at].sinks.sum(sink => sink.amount * @tree.costs[sink.node]) / @totals[at]
    bill += weight * cost
    if cost >= allowance - 2.0 * noise { continue }

    loads = @tree_loads(at)
    var entries = @columns[@link_count + at].entries.map(entry => -entry)
    for link, load in loads {
      if load > 0.0 { add_multiple(edit entries, @columns[link].entries, load) }
    }

    @add_column(Column { entries, role: :tree(at, loads) })
    has_added = true
  }

  (bill, has_added)
}

fn Estimator.tree_loads(edit self, source: Size) -> List<F64> {
  var loads = List.filled(@link_count, 0.0)
  (sender, total) = (@layout.sources[source], @totals[source])
  @tree.carry(
    @layout,
    sender,
    edit @inflows,
    sink => sink.amount / total,
    (link, load) => { loads[link] += load },
  )

  loads
}

// Once there are two trees for each row, it takes the place of the one that would lose the most.
fn Estimator.add_column(edit self, take column: Column) {
  rows = @basis.size
  worst = @columns.find_max_by(other => {
    if other.role is :tree(_, _) and not other.is_basic {
      other.entries[rows]
    } else {
      -F64.infinity()
    }
  })

  if @columns.size > 3 * rows and worst is some(at) {
    @columns[at] = column
  } else {
    @columns.push(column)
  }
}

// Adds up the trees afresh, so that the errors from earlier pivots can't make it seem to fit.
fn Estimator.carries_target(self, rooms: [F64]) -> Bool {
  var loads = List.filled(@link_count, 0.0), shares = List.filled(@layout.sources.size, 0.0)
  for row, column in @basis {
    if @columns[column].role is :tree(source, tree_loads) and @amounts[row] > noise {
      shares[source] += @amounts[row]
      add_multiple(edit loads, tree_loads, @amounts[row])
    }
  }

  var least = F64.infinity()
  for source, weight in @weights() { least = min(least, shares[source] / weight) }
  for link, load in loads {
    if not (load * (1.0 + margin) <= rooms[link] * least) { return false }
  }

  least > 0.0
}

// Returns none if every demand would have a free path, since such prices give no bound.
fn Estimator.rounded_prices(edit self, prices: [F64], left_out: [Size]) -> List<Integer>? {
  highest = try prices.max()
  if not (0.0 < highest < F64.infinity()) { return none }
  rounded = priced_out(prices.map(price => (price / highest * price_scale).round()), left_out)
  if not @has_bill(rounded) { return none }
  var whole = List<Integer>()
  for price in rounded { whole.push(try Integer.from_float(price)) }
  whole
}

// Whether some demand has no free path.
fn Estimator.has_bill(edit self, prices: [F64]) -> Bool {
  for source in @layout.sources {
    @tree.grow(@layout, source, prices)
    if source.sinks.any(sink => @tree.costs[sink.node] > 0.0) { return true }
  }

  false
}
