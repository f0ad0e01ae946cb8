// Lowers a routing's share, and scales all of its amounts and loads down with it.

import ./fraction { Fraction, units_of_ratio }
import ./problem { Demand, Network }
import ./routing { Routing }
import ./rules { Route, load, serves, total_load }

// Carries a smaller share by the same paths.
pub fn shrink(
  network: Network,
  demands: [Demand],
  take routing: Routing,
  share: Fraction,
) -> Routing {
  proved require routing.is_right(network, demands), not routing.share.is_at_most(share)
  claim result.is_right(network, demands) and identical(result.share, share)
  claim are_in_proportion(result.routes, share, (old routing).routes, (old routing).share)

  factor = Fraction.from_nats(
    share.numerator.mul(routing.share.denominator),
    share.denominator.mul(routing.share.numerator),
  )

  spec before = routing
  for edit routes in routing.routes { scale_routes(edit routes, factor) }
  for edit total in routing.loads { total = total.mul(factor) }
  shrunk = Routing { ..routing, share, scale: routing.scale.mul(factor.denominator) }
  proof smaller_is_right(network, demands, before, shrunk, factor)
  shrunk
}

fn scale_routes(edit routes: [Route], factor: Fraction) {
  claim are_scaled(routes, old routes, factor)

  for edit route in routes { route.amount = route.amount.mul(factor) }
}

// The routes have the same paths in the same order, and each amount has changed as the share has.
pub spec fn are_in_proportion(
  routes: [List<Route>],
  share: Fraction,
  old_routes: [List<Route>],
  old_share: Fraction,
) -> Bool {
  routes.size == old_routes.size and every j in 0..routes.size {
    routes[j].size == old_routes[j].size and every i in 0..routes[j].size {
      has_same_path(routes[j][i], old_routes[j][i])
        and has_same_ratio(routes[j][i].amount, old_routes[j][i].amount, share, old_share)
    }
  }
}

spec fn has_same_path(a: Route, b: Route) -> Bool { a.nodes == b.nodes and a.links == b.links }

// `a` is to `b` as `c` is to `d`.
spec fn has_same_ratio(a: Fraction, b: Fraction, c: Fraction, d: Fraction) -> Bool {
  a.numerator.value() * d.numerator.value() * b.denominator.value() * c.denominator.value()
    == b.numerator.value() * c.numerator.value() * a.denominator.value() * d.denominator.value()
}

spec fn is_product(product: Fraction, number: Fraction, factor: Fraction) -> Bool {
  product.is_ratio(
    number.numerator.value() * factor.numerator.value(),
    number.denominator.value() * factor.denominator.value(),
  )
}

spec fn are_scaled(routes: [Route], before: [Route], factor: Fraction) -> Bool {
  routes.size == before.size and every i in 0..routes.size {
    has_same_path(routes[i], before[i]) and is_product(routes[i].amount, before[i].amount, factor)
  }
}

// With the factor's denominator in the scale, every count of units is multiplied by its numerator.
proof fn smaller_is_right(
  network: Network,
  demands: [Demand],
  before: Routing,
  after: Routing,
  factor: Fraction,
) {
  spec times = factor.numerator.value()
  spec scale = before.scale.value()
  spec finer = after.scale.value()

  require before.is_right(network, demands)
  require times <= factor.denominator.value(), finer == scale * factor.denominator.value()
  require is_product(after.share, before.share, factor)
  require after.routes.size == before.routes.size, after.loads.size == before.loads.size
  require every j in 0..after.routes.size { are_scaled(after.routes[j], before.routes[j], factor) }
  require every e in 0..after.loads.size { is_product(after.loads[e], before.loads[e], factor) }

  claim after.is_right(network, demands)

  units_of_product(after.share, before.share, factor, before.share.units(scale), scale, finer)
  prove every j in 0..demands.size {
    serves(network, demands[j], after.routes[j], after.share.units(finer), finer) and every e: Int {
      load(after.routes[j], e, finer) == times * load(before.routes[j], e, scale)
    }
  } by {
    scaled_sums(after.routes[j], before.routes[j], factor, scale, finer)
  }

  prove every e in 0..after.loads.size {
    total_load(after.routes, e, finer) == times * total_load(before.routes, e, scale)
  } by {
    scaled_total(after.routes, before.routes, e, times, scale, finer)
  }

  prove every e in 0..after.loads.size {
    after.loads[e].is_ratio(total_load(after.routes, e, finer), finer)
  }
}

proof fn units_of_product(
  product: Fraction,
  number: Fraction,
  factor: Fraction,
  units: Int,
  scale: Int,
  finer: Int,
) {
  require is_product(product, number, factor), number.is_ratio(units, scale)
  require finer == scale * factor.denominator.value()
  claim product.is_ratio(factor.numerator.value() * units, finer)
  claim product.is_whole_at(finer) and product.units(finer) == factor.numerator.value() * units
}

proof fn scaled_sums(routes: [Route], before: [Route], factor: Fraction, scale: Int, finer: Int) {
  spec times = factor.numerator.value()

  require are_scaled(routes, before, factor), finer == scale * factor.denominator.value()
  require every route in before { route.amount.is_whole_at(scale) }

  claim every route in routes { route.amount.is_whole_at(finer) }
  claim routes.sum(route => route.amount.units(finer))
    == times * before.sum(route => route.amount.units(scale))
  claim every e: Int { load(routes, e, finer) == times * load(before, e, scale) }

  if routes.size > 0 {
    last = routes.size - 1
    units = before[last].amount.units(scale)
    units_of_product(routes[last].amount, before[last].amount, factor, units, scale, finer)
    scaled_sums(routes[..last], before[..last], factor, scale, finer)
  }
}

proof fn scaled_total(
  routes: [List<Route>],
  before: [List<Route>],
  link: Int,
  times: Int,
  scale: Int,
  finer: Int,
) {
  require routes.size == before.size
  require every j in 0..routes.size {
    load(routes[j], link, finer) == times * load(before[j], link, scale)
  }

  claim total_load(routes, link, finer) == times * total_load(before, link, scale)

  if routes.size > 0 {
    last = routes.size - 1
    scaled_total(routes[..last], before[..last], link, times, scale, finer)
  }
}
