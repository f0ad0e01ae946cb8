// What the scripts and the tests ask of a plan whose best share they know.

import manyflows { Fraction, Plan }

// Whether the best share lies between the plan's share and its bound.
pub fn brackets(plan: Plan, best: Fraction) -> Bool {
  plan.share.compare(best) <= 0 and best.compare(plan.bound) <= 0
}
