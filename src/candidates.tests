import ./offers { cost_of }
import ./samples { offers_of }

test "up to 100,000 purchases can be listed" {
  expect can_list([])
  expect can_list(offers_of([(0, 1, 1, 99), (0, 1, 1, 0), (0, 1, 1, 999)]))
  expect not can_list(offers_of([(0, 1, 1, 100_000)]))
  expect not can_list(offers_of([(0, 1, 1, Int.max_value()); 3]))
}

test "each purchase has one rank, with its cost" {
  listed = offers_of([(0, 1, 7, 2), (0, 1, 1, 0), (0, 1, 100, 3)])
  candidates = Candidates(listed)
  purchases = List.filled_by(candidates.costs.size, at => purchase_at(listed, at))
  expect purchases.size == 12 and Set.of(purchases).size == 12
  expect candidates.costs == purchases.map(steps => cost_of(listed, steps))
}

test "the cheapest purchase that a cut allows has no free step to spare" {
  listed = offers_of([(0, 1, 0, 9), (1, 1, 5, 9), (2, 1, 0, 1)])
  var candidates = Candidates(listed)
  expect purchase_at(listed, candidates.cheapest()) == [0, 0, 0]

  cut = Cut { base: nat(1), gains: [nat(1), nat(10), nat(0)], bill: nat(15) }
  candidates.apply(listed, cut, Fraction(1))
  expect purchase_at(listed, candidates.cheapest()) == [4, 1, 0]
}
