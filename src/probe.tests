import ./offers { Offer }
import ./samples { demands_of, fabric, offers_of, row }

// The share is 1/2, and each 6 that's spent adds another `1 / (2 * width)`.
fn fabric_market(width: Size) -> Market {
  listed = List.filled_by(6 * width, at => Offer { link: at + 1, step: 400, cost: 1, limit: 1 })
  Market(fabric(width), demands_of([(0, 3, 800 * width)]), listed)
}

fn ask(
  market: Market,
  budget: Int,
  enough: Fraction,
  too_much: Fraction,
  how: Precision,
) -> Answer {
  steps = market.offers.map(_ => 0)
  probe(market, Question { steps, budget: nat(budget), enough, too_much }, how)
}

test "an exact answer tells a share that just fits from one that just doesn't" {
  market = fabric_market(each(2, 6))
  budget = market.offers.size / 2
  (best, beyond) = (Fraction(3, 4), Fraction(750_000_001, 1_000_000_000))
  expect ask(market, 2 * budget, Fraction(1), Fraction(1), :exact) is :flow(_)
  expect ask(market, budget, best, best, :exact) is :flow(_)
  expect ask(market, 0, Fraction(1, 2), Fraction(1, 2), :exact) is :flow(_)
  expect ask(market, 0, beyond, beyond, :exact) is :cut(_)
}

test "the search answers for a budget that's clearly enough, or clearly not" {
  market = fabric_market(6)
  expect ask(market, 18, Fraction(74, 100), Fraction(7_474, 10_000), :within(0.01)) is :flow(_)
  expect ask(market, 18, Fraction(76, 100), Fraction(7_676, 10_000), :within(0.01)) is :cut(_)
}

test "an outage's cut asks for a link out of what one source can reach" {
  var network = row()
  network.links[0].capacity = 0
  listed = offers_of([(0, 1, 1, 1), (1, 1, 1, 1), (2, 1, 1, 1)])
  market = Market(network, demands_of([(0, 2, 1)]), listed)
  :cut(cut) = ask(market, 0, Fraction(1), Fraction(1), :exact) else panic("nothing fits")
  expect cut.base.is_zero() and cut.gains == [nat(1), nat(0), nat(1)]
}
