// Lowers a routing's share, and scales all of its amounts and loads down with it.

import big { Nat }
import ./fraction { Fraction, units_of_ratio }
import ./routing { Routing }
import ./rules { Route }

// Carries a smaller share by the same paths.
pub fn shrink(take routing: Routing, share: Fraction) -> Routing {
  require share.compare(routing.share) < 0

  factor = Fraction.from_nats(
    share.numerator.mul(routing.share.denominator),
    share.denominator.mul(routing.share.numerator),
  )

  for edit routes in routing.routes {
    for edit route in routes { route.amount = route.amount.mul(factor) }
  }

  for edit load in routing.loads { load = load.mul(factor) }
  Routing { ..routing, share, scale: routing.scale.mul(factor.denominator) }
}
