import ./samples { demands_of, offers_of, row }

const row_offers = offers_of([(0, 10, 3, 5), (1, 10, 5, 5), (2, 25, 15, 1)])

// It prices the two links that enter the row's last node.
fn last_hop() -> Cut {
  demands = demands_of([(0, 2, 30)])
  prices = [0, 1, 1].map(price => Integer.from_int(price))
  Cut(row(), demands, row_offers, Layout(row(), demands), prices)
}

test "a cut rules out the purchases that add too little across it" {
  expect last_hop().rules_out([5, 1, 0], Fraction(1))
  expect not last_hop().rules_out([0, 2, 0], Fraction(1))
  expect not last_hop().rules_out([0, 0, 1], Fraction(7, 6))
  expect last_hop().rules_out([0, 0, 1], Fraction(71, 60))
}

test "a cut's floor takes the cheapest capacity first, splits a step and rounds up" {
  expect last_hop().floor(row_offers, Fraction(1, 3)) == nat(0)
  expect last_hop().floor(row_offers, Fraction(1, 2)) == nat(3)
  expect last_hop().floor(row_offers, Fraction(1)) == nat(10)
  expect last_hop().floor(row_offers, Fraction(7, 3)) == nat(31)
}
