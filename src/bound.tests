import big { Integer }
import ./samples { demands_of, one_way, two_way }

fn bound_for(network: Network, demands: [(Int, Int, Int)], proposed: [i128]) -> Bound {
  wanted = demands_of(demands)
  bound_from(network, wanted, Layout(network, wanted), proposed)
}

test "a price on the bottleneck alone gives the best share itself" {
  network = one_way(3, [(0, 1, 100), (1, 2, 10)])
  bound = bound_for(network, [(0, 2, 20), (1, 2, 10)], [0, 7])
  expect bound.value == Fraction(1, 3) and bound.prices == [Fraction(0), Fraction(1, 30)]
}

test "poor prices give a looser bound" {
  network = one_way(3, [(0, 1, 100), (1, 2, 10)])
  expect bound_for(network, [(0, 2, 20), (1, 2, 10)], [1, 1]).value == Fraction(110, 50)
}

test "a price is lowered as far as it can be without making a path cheaper" {
  network = one_way(3, [(0, 1, 4), (0, 1, 6), (1, 0, 50), (1, 2, 50)])
  bound = bound_for(network, [(0, 1, 5)], [3, 900, 900, 900])
  expect bound.value == Fraction(2)
  expect bound.prices == [Fraction(1, 5), Fraction(1, 5), Fraction(0), Fraction(0)]
}

test "a two-way link is paid for in both directions" {
  expect bound_for(two_way(2, [(0, 1, 6)]), [(1, 0, 5)], [1]).value == Fraction(6, 5)
  expect bound_for(two_way(2, [(0, 1, 6)]), [(1, 0, 5), (0, 1, 4)], [1]).value == Fraction(2, 3)
}

test "a demand with no path gives a bound of 0" {
  expect bound_for(one_way(2, [(1, 0, 6)]), [(0, 1, 5)], [0]).value == Fraction(0)
}

test "prices of any length are kept exactly" {
  network = one_way(3, [(0, 1, 3), (1, 2, 5)])
  demands = demands_of([(0, 2, 1)])
  long = Integer.from_int(1).shl(300)
  bound = bound_from(network, demands, Layout(network, demands), [long, Integer.from_int(1)])
  expect bound.prices[1] == Fraction.from_nats(nat(1), long.add_int(1).magnitude)
}
