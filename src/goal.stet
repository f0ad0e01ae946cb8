// The share that a purchase has to reach, and how sharply that's judged.

import ./fraction { Fraction }
import ./probe { Precision }
import ./routing { Flow }

// `margin` is 1 plus the tolerance.
pub data Goal { target: Fraction, margin: Fraction, precision: Precision }

// A purchase whose best share is below this may be treated as falling short.
pub fn Goal.safe_share(self) -> Fraction {
  if @precision is :exact { @target } else { @target.mul(@margin) }
}

// A purchase, and a flow along the market's bundles that it carries at the target.
pub data Order { steps: List<Int>, flow: Flow }
