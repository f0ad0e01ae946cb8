type Amount = Int where 0 <= it <= 4

// Returns the simplex at its end, and the columns that it took, in order.
fn pack(capacities: [Int], columns: [List<Int>]) -> (Simplex, List<List<Int>>) {
  pack_from(Simplex(capacities.map(capacity => Integer.from_int(capacity))), columns)
}

fn pack_from(take simplex: Simplex, columns: [List<Int>]) -> (Simplex, List<List<Int>>) {
  var taken = List<List<Int>>()
  for _ in 0..100 {
    if simplex.mend_price() { continue }
    before = taken.size
    for column in columns {
      if simplex.offer(column.map(amount => Integer.from_int(amount))) {
        taken.push(column)
        break
      }
    }

    if taken.size == before { return (simplex, taken) }
  }

  panic("the method went in circles")
}

fn float_prices(simplex: Simplex) -> List<F64> {
  simplex.prices().map(price => simplex.to_float(price))
}

test "two columns share two resources, and a spare one is free" {
  (simplex, _) = pack([10, 100, 5], [[3, 1, 1], [1, 1, 2]])
  expect simplex.total() == 4.0 and float_prices(simplex) == [0.2, 0.0, 0.4]
  expect simplex.mix().sorted_by(part => part.column) == [
    Part { column: 0, amount: 3.0, units: simplex.scale.mul_int(3).magnitude },
    Part { column: 1, amount: 1.0, units: simplex.scale.magnitude },
  ]
}

test "of two resources that run out together, the later gets the price" {
  expect float_prices(pack([6, 6], [[2, 2]]).0) == [0.0, 0.5]
  expect float_prices(pack([9, 9, 6, 6], [[1, 1, 2, 2]]).0) == [0.0, 0.0, 0.0, 0.5]
}

test "capacities that no float can tell apart are still ordered" {
  largest = Int.max_value()
  expect float_prices(pack([largest - 1, largest], [[1, 1]]).0) == [1.0, 0.0]
}

// A mix that fits, and prices at which the capacities are worth its total, prove each other best.
test "the mix and the prices are the best" (capacities: [Amount; 4], drawn: List<[Amount; 4]>) {
  columns = drawn.map(column => column.map(n => Int(n))).filter(column => column.sum() > 0)
  (simplex, taken) = pack(capacities.map(n => Int(n)), columns)
  prices = float_prices(simplex)
  mix = simplex.mix()

  var worth = 0.0
  for at, capacity in capacities {
    expect prices[at] >= 0.0
    expect mix.sum(part => part.amount * F64(taken[part.column][at])) <= F64(capacity) + 1e-9
    worth += prices[at] * F64(capacity)
  }

  for column in columns {
    var cost = 0.0
    for at, amount in column { cost += prices[at] * F64(amount) }
    expect cost >= 1.0 - 1e-9
  }

  expect mix.all(part => part.amount > 0.0)
  expect (mix.sum(part => part.amount) - worth).abs() < 1e-9
  expect (simplex.total() - worth).abs() < 1e-9
}

test "an empty resource that's added at the end gets the price that it would have from the start" (
  capacities: [Amount; 3],
  drawn: List<[Amount; 4]>,
) {
  columns = drawn.map(column => column.map(n => Int(n))).filter(column => column.sum() > 0)
  others = capacities.map(n => Int(n))
  (without, _) =
    pack(others, columns.filter(column => column[0] == 0).map(column => column[1..].list()))
  (resumed, _) = pack_from(without.with_empty_resource(), columns)
  (afresh, _) = pack([0] + others, columns)
  expect resumed.total() == afresh.total() and float_prices(resumed) == float_prices(afresh)
}
