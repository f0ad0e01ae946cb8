// The share that a purchase has to reach, and how sharply that's judged.

import ./fraction { Fraction }
import ./probe { Precision }
import ./routing { Flow }

pub data Goal {
  target: Fraction,
  // 1 plus the tolerance.
  margin: Fraction,
  precision: Precision,
  // A purchase whose best share is below this may be treated as falling short.
  safe_share: Fraction,
}

pub fn Goal.new(target: Fraction, margin: Fraction, precision: Precision) -> Goal {
  safe_share = if precision is :exact { target } else { target.mul(margin) }
  Goal { target, margin, precision, safe_share }
}

// A purchase, and a flow along the market's bundles that it carries at the target.
pub data Order { steps: List<Int>, flow: Flow }
