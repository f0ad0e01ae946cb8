import ./samples { offers_of, row }

const largest = Int.max_value()

fn check_second(offer: (Int, Int, Int, Int), target: Fraction = Fraction(1)) {
  check_request(row(), offers_of([(0, 10, 3, 5), offer]), target)
}

test "an offer that's at fault is named" {
  expect check_second((each(-1, 3), 10, 1, 1)) fails :offer_link_unknown(1)
  expect check_second((1, each(0, -1), 1, 1)) fails :step_below_one(1)
  expect check_second((1, 10, -1, 1)) fails :negative_cost(1)
  expect check_second((1, 10, 1, -1)) fails :negative_limit(1)
  expect check_second((1, 1, 0, 0)) succeeds
}

test "an offer can't take its link above the largest capacity, with the offers before it" {
  expect check_second((0, largest - 59, 1, 1)) fails :capacity_too_large(1)
  expect check_second((2, largest, 1, largest)) fails :capacity_too_large(1)
  expect check_second((0, largest - 60, 1, 1)) succeeds
  expect check_second((1, largest - 10, 1, 1)) succeeds
  expect check_second((0, largest, 1, 0)) succeeds
}

test "the target is checked last" {
  expect check_second((1, 10, 1, 1), Fraction(0)) fails :zero_target
  expect check_second((3, 0, -1, -1), Fraction(0)) fails :offer_link_unknown(1)
}

test "a link gains the steps from all of its offers" {
  larger = enlarged(row(), offers_of([(0, 10, 3, 5), (2, 25, 1, 1), (0, 1, 1, 9)]), [2, 0, 7])
  expect larger.links.map(link => link.capacity) == [37, 10, 0]
}

test "a cost is exact, however large" {
  cost = cost_of(offers_of([(0, 1, largest, largest); 4]), [largest; 4])
  expect cost == nat(largest).mul(nat(largest)).mul(nat(4))
}

expect "{PurchaseError.negative_cost(3)}" == "offer 3 has a negative cost"
