// Counts the purchases below a cost, to tell how far the search for a cheapest one has to go.

import ./offers { Offer }

const many = 100_001

// Where there are fewer than `many` purchases, each has fewer steps too, and so costs less than
// this.
pub const beyond_any_few: i128 = 1 << 80

// How many different purchases the first `count` offers allow.
pub spec fn purchase_count(offers: [Offer], count: Int) -> Int {
  claim result >= 1

  if not (0 < count <= offers.size) { return 1 }
  purchase_count(offers, count - 1) * (max(offers[count - 1].limit, 0) + 1)
}

// How many different purchases cost less than this.
pub spec fn cheaper_count(offers: [Offer], cost: Int) -> Int {
  ways(offers, offers.size, last_limit(offers, offers.size), cost)
}

// The same for the first `count` offers, with at most `most` steps of the last. A purchase either
// has none of those, or it has one and up to `most - 1` more.
spec fn ways(offers: [Offer], count: Int, most: Int, cost: Int) -> Int {
  decreases (max(count, 0), max(most, 0))
  claim result >= 0

  if not (0 < count <= offers.size) {
    return if cost > 0 { 1 } else { 0 }
  }

  without = ways(offers, count - 1, last_limit(offers, count - 1), cost)
  if most <= 0 {
    without
  } else {
    without + ways(offers, count, most - 1, cost - offers[count - 1].cost)
  }
}

spec fn last_limit(offers: [Offer], count: Int) -> Int { offers.get(count - 1)?.limit else 0 }

// Returns the least cost that more than 100,000 purchases are below, or none if there's no such
// cost. Those that only differ in free steps count as one here, which can only raise it.
pub fn horizon(offers: [Offer]) -> i128? {
  claim if result is some(cost) { cheaper_count(offers, cost) > 100_000 }

  least = offers.filter(offer => offer.cost > 0 and offer.limit > 0).map(offer => offer.cost).min()
    else return none
  if count_below(offers, offers.size, beyond_any_few, least, many) < many { return none }

  // Costs are mostly small, so this starts low, and doubles its way up.
  var too_low: i128 = 0, enough = beyond_any_few
  while too_low + 1 < enough {
    cost = min(2 * too_low + least, (too_low + enough) / 2)
    if count_below(offers, offers.size, cost, least, many) < many {
      too_low = cost
    } else {
      enough = cost
    }
  }

  enough
}

// Counts the purchases from the first `count` offers that cost less than `cost`, with no free
// steps. It stops once it has as many as are wanted. `least` is the least that another step could
// cost.
fn count_below(offers: [Offer], count: Size, cost: i128, least: Int, wanted: Int) -> Int {
  require cost > 0, count <= offers.size
  decreases count
  claim result <= ways(offers, count, last_limit(offers, count), cost)

  proof more_offers_give_more_ways(offers, 0, count, cost)
  if cost <= least { return 1 }
  var total = 1
  for at in 0..count {
    proof more_offers_give_more_ways(offers, at, count, cost)
    if total >= wanted { return total }
    offer = offers[at]
    var steps = 0, left = cost
    while steps < offer.limit and 0 < offer.cost < left and total < wanted {
      invariant total + ways(offers, at + 1, offer.limit - steps, left)
        <= ways(offers, at + 1, offer.limit, cost) + ways(offers, at, last_limit(offers, at), left)

      steps += 1
      left -= offer.cost

      // allow(deep-input): each level doubles the count, which stops at `many`.
      total += count_below(offers, at, left, least, wanted - total)
    }
  }

  total
}

proof fn more_offers_give_more_ways(offers: [Offer], fewer: Int, count: Int, cost: Int) {
  require 0 <= fewer <= count <= offers.size
  claim ways(offers, fewer, last_limit(offers, fewer), cost)
    <= ways(offers, count, last_limit(offers, count), cost)

  if fewer < count { more_offers_give_more_ways(offers, fewer, count - 1, cost) }
}

pub proof fn more_are_below_a_higher_cost(offers: [Offer], cost: Int, higher: Int) {
  require cost <= higher
  claim cheaper_count(offers, cost) <= cheaper_count(offers, higher)

  ways_rise_with_cost(offers, offers.size, last_limit(offers, offers.size), cost, higher)
}

proof fn ways_rise_with_cost(offers: [Offer], count: Int, most: Int, cost: Int, higher: Int) {
  require cost <= higher
  decreases (max(count, 0), max(most, 0))
  claim ways(offers, count, most, cost) <= ways(offers, count, most, higher)

  if 0 < count <= offers.size {
    ways_rise_with_cost(offers, count - 1, last_limit(offers, count - 1), cost, higher)
    price = offers[count - 1].cost
    if most > 0 {
      ways_rise_with_cost(offers, count, most - 1, cost - price, higher - price)
    }
  }
}

pub proof fn cheaper_are_among_all(offers: [Offer], cost: Int) {
  claim cheaper_count(offers, cost) <= purchase_count(offers, offers.size)

  ways_are_among_all(offers, offers.size, last_limit(offers, offers.size), cost)
}

proof fn ways_are_among_all(offers: [Offer], count: Int, most: Int, cost: Int) {
  decreases (max(count, 0), max(most, 0))
  claim ways(offers, count, most, cost)
    <= if 0 < count <= offers.size {
      purchase_count(offers, count - 1) * (max(most, 0) + 1)
    } else {
      1
    }

  if 0 < count <= offers.size {
    ways_are_among_all(offers, count - 1, last_limit(offers, count - 1), cost)
    if most > 0 {
      ways_are_among_all(offers, count, most - 1, cost - offers[count - 1].cost)
    }
  }
}
