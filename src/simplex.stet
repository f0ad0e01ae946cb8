// The simplex method, in exact whole numbers, for a packing problem. Each *column* uses some amount
// of every resource, and the aim is the largest total of columns that fits the capacities. The
// caller supplies the columns one at a time, by looking for one that's cheap at the current prices.

import big { Integer, Nat }

const zero = Integer.from_int(0)

// A value, and then its entries that aren't 0, in the order of their resources. In a large network
// most resources are never short, and only have an entry in their own row.
data Row { value: Integer, entries: List<Entry> }
data Entry { resource: Size, value: Integer }

// How much of a column is in the mix. Columns are numbered in the order that they were taken.
// `units` is the exact amount, in units of `1 / scale`.
pub data Part { column: Size, amount: F64, units: Nat }

// The rows count in units of `1 / scale`, which keeps their numbers whole.
pub type Simplex {
  // The total so far, and each resource's price.
  objective: Row,
  // The amount of each column in the mix or spare resource, and the inverse of the basis.
  rows: List<Row>,
  // For each row, its column, or none if it stands for a spare resource or a trade.
  columns: List<Size?>,
  pub readonly column_count: Size = 0,
  pub readonly scale: Integer,
  // How many entries have been worked out, as a measure of time.
  pub readonly work: Int = 0,
}

// If several sets of prices are best, it ends at the one that's lowest for the first resource, then
// for the second, and so on.
pub fn Simplex.new(capacities: [Integer]) -> Simplex {
  rows = List.filled_by(capacities.size, resource => Row {
    value: capacities[resource],
    entries: [Entry { resource, value: Integer.from_int(1) }],
  })

  Simplex {
    objective: Row { value: Integer.from_int(0), entries: [] },
    rows,
    columns: List<Size?>.filled(capacities.size, none),
    scale: Integer.from_int(1),
  }
}

// The same mix, with a new first resource that has no capacity. Going on from there gives it the
// lowest price that it can have.
pub fn Simplex.with_empty_resource(take self) -> Simplex {
  for edit entry in @objective.entries { entry.resource += 1 }
  for edit row in @rows {
    for edit entry in row.entries { entry.resource += 1 }
  }

  @rows.insert(0, Row { value: zero, entries: [Entry { resource: 0, value: @scale }] })
  @columns.insert(0, none)
  self
}

pub fn Simplex.resource_count(self) -> Size { @rows.size }

pub fn Simplex.total(self) -> F64 { @to_float(@objective.value) }

// Each resource's price, times `scale`. They're the best if none is negative, and no column at all
// costs less than 1.
pub fn Simplex.prices(self) -> List<Integer> {
  List.filled_by(@rows.size, resource => @objective.entry(resource))
}

pub fn Simplex.priced_count(self) -> Size { @objective.entries.size }

// If this is false at the end, no other prices are as good.
pub fn Simplex.may_have_ties(self) -> Bool { @rows.any(row => row.value.is_zero()) }

// Whether a column that was taken still has a row. One that has lost it never comes back.
pub fn Simplex.has_column(self, column: Size) -> Bool { @columns.has(column) }

pub fn Simplex.mix(self) -> List<Part> {
  var mix = List<Part>()
  for at, row in @rows {
    if @columns[at] is some(column) and not row.value.is_zero() {
      mix.push(Part { column, amount: @to_float(row.value), units: row.value.magnitude })
    }
  }

  mix
}

// If some price is negative, leaves more of that resource spare, and returns true.
pub fn Simplex.mend_price(edit self) -> Bool {
  var lowest = @objective.entries.first_where(price => price.value.negative) else return false
  for price in @objective.entries {
    if price.value.compare(lowest.value) < 0 { lowest = price }
  }

  @pivot(none, lowest.value, @rows.map(row => row.entry(lowest.resource)))
  true
}

// Takes a column and returns true, if it costs less than it adds to the total. It has to use some
// resource.
pub fn Simplex.offer(edit self, column: [Integer], worth: Int = 1) -> Bool {
  excess = @objective.times(column).sub(@scale.mul_int(worth))
  if not excess.negative { return false }
  @pivot(@column_count, excess, @rows.map(row => row.times(column)))
  @column_count += 1
  true
}

// Takes a *trade* and returns true, if it costs less than 0. That's a column that adds nothing to
// the total, but supplies one resource, as a negative amount, in exchange for others.
pub fn Simplex.offer_trade(edit self, column: [Integer]) -> Bool {
  excess = @objective.times(column)
  if not excess.negative { return false }
  @pivot(none, excess, @rows.map(row => row.times(column)))
  true
}

// Brings in a column, which uses up each row's value at its rate, until one of them runs out.
fn Simplex.pivot(edit self, column: Size?, excess: Integer, rates: [Integer]) {
  var leaving = rates.find_where(rate => rate.sign() > 0) else panic("a column uses some resource")
  for at in leaving + 1..rates.size {
    if rates[at].sign() > 0
        and runs_out_first(@rows[at], rates[at], @rows[leaving], rates[leaving]) {
      leaving = at
    }
  }

  step = Step { row: @rows[leaving], new_scale: rates[leaving], old_scale: @scale }
  @work += step.apply(edit @objective, excess)
  for at, rate in rates {
    if at != leaving { @work += step.apply(edit @rows[at], rate) }
  }

  @columns[leaving] = column
  @scale = step.new_scale
}

fn Simplex.to_float(self, value: Integer) -> F64 {
  value.divide_to_float(@scale) else panic("an amount is at most the sum of the capacities")
}

// The entries break a tie, as if each capacity had a speck added that dwarfs the next one's speck.
// That keeps the method from going in circles, and makes it prefer low prices in that order.
fn runs_out_first(row: Row, rate: Integer, other: Row, other_rate: Integer) -> Bool {
  var order = row.value.mul(other_rate).compare(other.value.mul(rate))
  if order != 0 { return order < 0 }
  walk(row.entries, other.entries, (_, entry, other_entry) => {
    order = entry.mul(other_rate).compare(other_entry.mul(rate))
    order == 0
  })

  order < 0
}

fn Row.entry(self, resource: Size) -> Integer {
  at = @entries.partition_point(entry => entry.resource < resource)
  if @entries.get(at) is some(entry) and entry.resource == resource { return entry.value }
  zero
}

fn Row.times(self, column: [Integer]) -> Integer {
  var total = Integer.from_int(0)
  for entry in @entries {
    amount = column[entry.resource]
    if not amount.is_zero() { total = total.add(entry.value.mul(amount)) }
  }

  total
}

// Calls `visit` for each resource that has an entry in either row, in order, until it returns
// false.
fn walk(left: [Entry], right: [Entry], visit: fn(Size, Integer, Integer) -> Bool) {
  var i = 0, j = 0
  while i < left.size or j < right.size {
    decreases left.size - i + right.size - j

    in_left = j == right.size or (i < left.size and left[i].resource <= right[j].resource)
    in_right = i == left.size or (j < right.size and right[j].resource <= left[i].resource)
    goes_on = visit(
      if in_left { left[i].resource } else { right[j].resource },
      if in_left { left[i].value } else { zero },
      if in_right { right[j].value } else { zero },
    )

    if not goes_on { return }
    if in_left { i += 1 }
    if in_right { j += 1 }
  }
}

// One step of Bareiss's elimination, whose divisions leave no remainder.
data Step { row: Row, new_scale: Integer, old_scale: Integer }

// Subtracts a multiple of the step's row, and returns how many entries that took.
fn Step.apply(self, edit row: Row, rate: Integer) -> Int {
  row.value = @combine(row.value, @row.value, rate)
  var entries = List<Entry>(), work = 1
  walk(row.entries, if rate.is_zero() { [] } else { @row.entries }, (resource, entry, other) => {
    value = @combine(entry, other, rate)
    if not value.is_zero() { entries.push(Entry { resource, value }) }
    work += 1
    true
  })

  row.entries = entries
  work
}

fn Step.combine(self, entry: Integer, other: Integer, rate: Integer) -> Integer {
  scaled = entry.mul(@new_scale)
  difference = if other.is_zero() { scaled } else { scaled.sub(other.mul(rate)) }
  (difference.div_rem_truncated(@old_scale) else panic("the scale isn't 0")).quotient
}
