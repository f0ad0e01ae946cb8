// Counts the purchases below a cost, to tell how far the search for a cheapest one has to go.

import ./offers { Offer }

// How many different purchases cost less than this.
pub spec fn cheaper_count(offers: [Offer], cost: Int) -> Int {
  ways(offers, offers.size, last_limit(offers, offers.size), cost)
}

// The same for the first `count` offers, with at most `most` steps of the last. A purchase either
// has none of those, or it has one and up to `most - 1` more.
spec fn ways(offers: [Offer], count: Int, most: Int, cost: Int) -> Int {
  decreases (max(count, 0), max(most, 0))
  claim result >= 0

  if not (0 < count <= offers.size) {
    return if cost > 0 { 1 } else { 0 }
  }

  without = ways(offers, count - 1, last_limit(offers, count - 1), cost)
  if most <= 0 {
    without
  } else {
    without + ways(offers, count, most - 1, cost - offers[count - 1].cost)
  }
}

spec fn last_limit(offers: [Offer], count: Int) -> Int { offers.get(count - 1)?.limit else 0 }
