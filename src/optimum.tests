import ./bound { bound_from }
import ./fraction { Fraction, nat }
import ./samples {
  SmallDemand, SmallLink, demands_of, drawn_demands, drawn_network, offers_of, one_way, row,
  with_ring,
}
import ./whole { in_lowest_terms }

fn integers(numbers: [i128]) -> List<Integer> { numbers.map(number => Integer.from_i128(number)) }

type FewBits = Int where 1 <= it <= 6
type FewLinks = List<SmallLink> where it.size <= 12
type FewDemands = List<SmallDemand> where it.size <= 6

// With so few bits, a small network meets the rounding that a large one does at 100.
test "the best paths reach the bound, however coarsely prices are rounded on the way" (
  links: FewLinks,
  wanted: FewDemands,
  price_bits: FewBits,
) {
  network = with_ring(drawn_network(links), 20)
  demands = drawn_demands(wanted)
  layout = Layout(network, demands)
  built = Built(network, demands)
  var search = Search(built.network, built.layout, 0.01)
  search.run_round(built.layout)

  best = optimum(network, demands, layout, Bundles(network), built, search, price_bits)
  bound = bound_from(network, demands, layout, best.prices)
  expect best.witness.attains(network, demands, bound.value)
}

test "a guide has the search's own prices, and each bundle has that of its cheapest built link" {
  network = one_way(3, [(1, 2, 0), (0, 1, 5), (0, 2, 0), (1, 2, 50), (0, 1, 9)])
  demands = demands_of([(0, 2, 5)])
  built = Built(network, demands)
  var search = Search(built.network, built.layout, 0.01)
  search.run_round(built.layout)
  [narrow, onward, wide] = search.long_prices() else panic("three links are built")

  bundles = built.usable.bundles_from(Bundles(network))
  expect wide.compare(narrow) < 0
  guide = guide_along(bundles, demands, built, search)
  expect guide.prices == [onward, wide] and guide.paths[0].all(path => path.links == [1, 0])
}

// The best share of 30 across the row, with split steps that cost no more than this.
fn share_for(budget: Int) -> Fraction {
  demands = demands_of([(0, 2, 30)])
  by_link = [offers_of([(0, 10, 3, 4), (0, 5, 9, 6)]), offers_of([(1, 10, 5, 9)]), offers_of([])]
  shop = Shop { budget: nat(budget), by_link }
  layout = Layout(row(), demands)
  guide = Guide { prices: integers([1, 1, 1]), paths: [], rounds: 0, is_near: false }
  best = optimum_with(row(), [10, 10, 0], shop, demands, layout, guide, none)
    else panic("nothing limits the work")
  Fraction.from_nats(best.witness.parts, best.witness.scale)
}

test "a budget buys the cheaper offer first, and nothing beyond the limits" {
  expect share_for(0) == Fraction(1, 3)
  expect share_for(4) == Fraction(1, 2)
  expect share_for(32 + 23) == Fraction(2)
  expect share_for(1_000) == Fraction(8, 3)
}

test "with no shop, a link that has no capacity gets the price of the path that it would replace" {
  demands = demands_of([(0, 2, 30)])
  guide = Guide { prices: integers([1, 1, 2]), paths: [], rounds: 0, is_near: false }
  best = optimum_with(row(), [10, 20, 0], none, demands, Layout(row(), demands), guide, none)
    else panic("nothing limits the work")
  expect in_lowest_terms(best.prices) == integers([1, 0, 1])
  expect Fraction.from_nats(best.witness.parts, best.witness.scale) == Fraction(1, 3)
}
