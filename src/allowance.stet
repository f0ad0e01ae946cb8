// How far the simplex method may go. Work is counted in links that a cheapest-path search looks at.

import ./layout { Layout }

// This takes a few milliseconds.
const least_work = 300_000

// With the defaults, nothing is limited, since that much work would last for centuries.
pub data Allowance {
  // What's left. Several runs can draw on it in turn.
  work: Int = Int.max_value(),
  // A total above this is of no use.
  ceiling: F64 = F64.infinity(),
}

// What a search of this many rounds took, and a little more.
pub fn Allowance.of_search(rounds: Int, layout: Layout) -> Allowance {
  Allowance { work: least_work + rounds * round_work(layout) }
}

// A quarter of what a search of this many rounds took, and a little more.
pub fn Allowance.quarter_of_search(rounds: Int, layout: Layout) -> Allowance {
  Allowance { work: least_work + rounds * round_work(layout) / 4 }
}

pub fn round_work(layout: Layout) -> Int {
  layout.sources.sum(source => layout.arcs_for(source).size)
}
