import ./offers { Offer }
import ./probe { Precision }
import ./samples { demands_of, fabric, offers_of, one_way, row }

// Buys everything, and then trims that.
fn trimmed(market: Market, target: Fraction, precision: Precision) -> List<Int> {
  steps = market.everything()
  question = Question.of_purchase(steps, target, target)
  :flow(flow) = probe(market, question, :exact) else panic("everything is enough")
  trim(market, Goal(target, Fraction(101, 100), precision), Order { steps, flow }).steps
}

test "free steps take the place of others, and then those that are left over go too" {
  listed = offers_of([(2, 1, 1, 1_000_000), (0, 1, 0, 1_000), (1, 1, 0, 1_000)])
  expect trimmed(Market(row(), demands_of([(0, 2, 30)]), listed), Fraction(1), :exact)
    == [0, 20, 20]
}

test "a huge number of steps is trimmed to the last one" {
  huge = 1 << 61
  network = one_way(3, [(0, 2, 0), (0, 1, huge), (1, 2, huge)])
  market = Market(network, demands_of([(0, 2, huge + 7)]), offers_of([(0, 1, 1, 2 * huge)]))
  expect trimmed(market, Fraction(1), :exact) == [7]
}

test "the search trims a fabric to two paths in each hop" {
  listed = List.filled_by(36, at => Offer { link: at + 1, step: 400, cost: 1, limit: 1 })
  market = Market(fabric(6), demands_of([(0, 3, 4_800)]), listed)
  expect trimmed(market, Fraction(3, 5), each(:exact, :within(0.01))).sum() == 12
}
