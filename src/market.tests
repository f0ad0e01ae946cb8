import ./offers { cost_of }
import ./samples { demands_of, offers_of, one_way }

// Two parallel links that hold 30 in all, and a flow that puts its share on them.
fn trunk(listed: [(Int, Int, Int, Int)]) -> Market {
  Market(one_way(2, [(0, 1, 10), (0, 1, 20)]), demands_of([(0, 1, 1)]), offers_of(listed))
}

fn across() -> Flow { Flow { portions: [], parts: nat(1), sizes: [nat(1)] } }

fn cover_of(market: Market, load: Int) -> List<Int>? {
  market.cover(across(), Fraction(load), market.everything())
}

test "split steps come from the cheapest offers on any of the parallel links" {
  market = trunk([(0, 100, 10, 9), (1, 400, 25, 1)])
  expect market.split_cost(across(), Fraction(30)) == Fraction(0)
  expect market.split_cost(across(), Fraction(61, 2)) == Fraction(1, 32)
  expect market.split_cost(across(), Fraction(480)) == Fraction(30)
  expect market.split_cost(across(), Fraction(1_331)) is none
}

test "the last of a load goes on a small step if that's cheaper than a large one" {
  market = trunk([(0, 100, 10, 9), (1, 400, 25, 9)])
  expect cover_of(market, 30) == [0, 0]
  expect cover_of(market, 31) == [1, 0]
  expect cover_of(market, 530) == [1, 1]
  expect cover_of(market, 631) == [0, 2]
}

type Few = Int where 0 <= it <= 5

test "a cover carries the load, has no step to spare, and is within a step of each offer" (
  drawn: List<(Few, Few, Few)>,
  load: u8,
) {
  market = trunk(drawn.map(((step, cost, limit)) => (0, 3 * step + 1, Int(cost), Int(limit))))
  steps = cover_of(market, load) else {
    expect market.capacities(market.everything())[0] < load
    return
  }

  surplus = market.capacities(steps)[0] - load
  expect surplus >= 0
  for at, offer in market.offers { expect steps[at] == 0 or offer.step > surplus }

  split = market.split_cost(across(), Fraction(load)) else panic("whole steps carry it")
  most = split.add(Fraction(market.offers.sum(offer => offer.cost)))
  expect Fraction.from_nats(cost_of(market.offers, steps), nat(1)).compare(most) <= 0
}
