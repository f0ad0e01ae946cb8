import ./fraction { nat }
import ./offers { Offer }
import ./samples { demands_of, fabric, offers_of, row }

fn goal_of(target: Fraction, precision: Precision) -> Goal {
  Goal(target, Fraction(101, 100), precision)
}

test "on a small network, the floor is the split cost itself" {
  listed = offers_of([(0, 10, 3, 5), (1, 10, 5, 5), (2, 25, 15, 1)])
  market = Market(row(), demands_of([(0, 2, 30)]), listed)
  (floor, order) = rounded_order(market, goal_of(Fraction(1), :exact))
  expect floor == nat(12) and order?.steps == [0, 0, 1]
}

test "on a large network, the floor is within the tolerance, whatever a step costs" {
  cost = each(100, Int.max_value())
  listed = List.filled_by(36, at => Offer { link: at + 1, step: 400, cost, limit: 1 })
  market = Market(fabric(6), demands_of([(0, 3, 4_800)]), listed)
  (floor, order) = rounded_order(market, goal_of(Fraction(3, 4), :within(0.01)))

  // Split steps reach 3/4 for just under 18 steps, and 3/4 less 1% for just over 17.4.
  expect floor.compare(nat(i128(cost) * 174 / 10)) >= 0 and floor.compare(nat(i128(cost) * 18)) <= 0
  expect order is not none
}
