// Lets the simplex method spend a budget on split steps.
//
// After the links, its resources are the budget, and then each link's *stock*. A column uses some
// of both to give the link more capacity. It buys the same part of each offer that's worth its
// cost, so the simplex has one row for a link's offers, however many there are.

import big { Integer, Nat }
import ./offers { Offer }
import ./simplex { Simplex }

// There's a list of offers for each link, and none has a limit of 0.
pub data Shop { budget: Nat, by_link: List<List<Offer>> }

// One unit of a link's stock, and how much more it's worth than it costs.
data Basket { link: Size, capacity: Integer, cost: Integer, profit: Integer }

pub fn Shop.resources(self) -> List<Integer> {
  [@budget.to_integer()] + @by_link.map(for_link => Integer.from_int(stock(for_link)))
}

// Any number above 0 would do, but one that divides the limits keeps the columns whole and short.
fn stock(for_link: [Offer]) -> Int {
  var factor = 0
  for offer in for_link { factor = factor.gcd(offer.limit) }
  max(factor, 1)
}

// Buys what's most profitable at the simplex's prices, and returns false if nothing is.
pub fn Shop.sell_to(self, edit simplex: Simplex) -> Bool {
  prices = simplex.prices()
  var best = @basket(0, prices)
  for link in 1..@by_link.size {
    basket = @basket(link, prices)
    if basket.profit.compare(best.profit) > 0 { best = basket }
  }

  var column = List.filled(prices.size, Integer.from_int(0))
  column[best.link] = best.capacity.neg()
  column[@by_link.size] = best.cost
  column[@by_link.size + 1 + best.link] = Integer.from_int(1)
  simplex.offer_trade(column)
}

fn Shop.basket(self, link: Size, prices: [Integer]) -> Basket {
  (link_price, budget_price) = (prices[link], prices[@by_link.size])
  units = stock(@by_link[link])
  var capacity = Integer.from_int(0), cost = Integer.from_int(0)
  for offer in @by_link[link] {
    if link_price.mul_int(offer.step).compare(budget_price.mul_int(offer.cost)) <= 0 { continue }
    steps = Integer.from_int(offer.limit / units)
    capacity = capacity.add(steps.mul_int(offer.step))
    cost = cost.add(steps.mul_int(offer.cost))
  }

  outlay = cost.mul(budget_price).add(prices[@by_link.size + 1 + link])
  Basket { link, profit: capacity.mul(link_price).sub(outlay), capacity, cost }
}
