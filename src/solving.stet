// The workings of `solve`: the search for a plan, its bound, and rounding its share.

part of manyflows

import ./bound { Bound, bound_at }
import ./built { Built }
import ./bundles { Bundles }
import ./optimum { optimum }
import ./refine { best_paths, first_shortcut, refined_prices }
import ./shrink { shrink }

// Gives up after `patience` rounds, unless the options have their own limit.
fn search_for_plan(
  network: Network,
  demands: [Demand],
  layout: Layout,
  options: Options,
  patience: RoundLimit,
) -> Plan fails InputError {
  claim if fails { fails :tolerance_out_of_reach and options.max_rounds is none }
  claim if fails { Search.run_round.calls.size == patience }
  claim if succeeds {
    result.is_sound(network, demands) and result.cut_off.is_empty()
  }

  claim if succeeds {
    result.is_within(options.tolerance) or result.rounds == options.max_rounds
  }

  claim if succeeds and needs_exact_prices(network, options) { result.has_exact_prices }

  aim = aim_for(F64(options.tolerance))
  built = Built(network, demands)
  var search = Search(built.network, built.layout, aim), next_shortcut = first_shortcut
  for done in 0..(options.max_rounds else patience) {
    invariant done != options.max_rounds and Search.run_round.calls.size == done

    round = done + 1
    search.run_round(built.layout)
    var proposals: List<List<Proposal>>? = none
    if round == next_shortcut {
      next_shortcut *= 4
      proposals = best_paths(built.network, demands, built.layout, search)
    }

    is_last = round == options.max_rounds
    if proposals is none and (is_last or search.has_reached(aim)) {
      proposals = search.proposals(built.layout, demands)
    }

    routing = fill(network, demands, built.renumbered(proposals else continue))
    plan = plan_of(routing, best_bound(network, demands, layout, built, search, options), round)
    if is_last or plan.is_within(options.tolerance) { return plan }
  }

  fail :tolerance_out_of_reach
}

// Exact prices are promised for up to 32 bundles of parallel links, and for more if they're asked
// for. Every other threshold in the package only tunes its speed.
fn is_exact_problem(bundle_total: Size, options: Options) -> Bool {
  options.exact_prices or bundle_total <= 32
}

// The bound from exact prices, if they're asked for or the network is small. Otherwise it's from
// the refined prices, or from the search's own if that's lower.
fn best_bound(
  network: Network,
  demands: [Demand],
  layout: Layout,
  built: Built,
  search: Search,
  options: Options,
) -> Bound {
  claim result.is_right(network, demands)
  claim if needs_exact_prices(network, options) { result.is_exact }

  bundles = Bundles(network)
  if is_exact_problem(bundles.members.size, options) {
    best = optimum(network, demands, layout, bundles, built, search)
    return bound_at(network, demands, layout, best.prices).confirmed(network, demands, best.witness)
  }

  rough_prices = built.all_prices(network, layout, search.long_prices())
  rough = bound_at(network, demands, layout, rough_prices)
  prices = refined_prices(built.network, demands, built.layout, search) else return rough
  refined = bound_at(network, demands, layout, built.all_prices(network, layout, prices))
  if refined.value.compare(rough.value) <= 0 { refined } else { rough }
}

fn plan_of(take routing: Routing, take bound: Bound, rounds: Int) -> Plan {
  Plan {
    share: routing.share,
    bound: bound.value,
    routes: routing.routes,
    loads: routing.loads,
    prices: bound.prices,
    has_exact_prices: bound.is_exact,
    cut_off: [],
    common_denominator: routing.scale,
    price_denominator: bound.scale,
    rounds,
  }
}

// Rounds the share down as the options ask, unless that would take it too far from the bound, or
// below the target if there is one.
fn Plan.rounded(
  take self,
  network: Network,
  demands: [Demand],
  options: Options,
  target: Fraction? = none,
) -> Plan {
  proved require @is_sound(network, demands)
  claim result.is_sound(network, demands) and result.is_scaled_from(old self)
  claim result.is_rounded_from(old self, options, target)
  claim if (old self).keeps_rules(network, demands, options) and options.max_rounds is none {
    result.keeps_rules(network, demands, options)
  }

  claim if target is some(least) and least.is_at_most((old self).share) {
    least.is_at_most(result.share)
  }

  claim if (old self).is_within(options.tolerance) and (old self).rounds != options.max_rounds {
    result.is_within(options.tolerance)
  }

  places = options.share_places else return self
  share = fraction.round_down(@share, places)
  proof fraction.ratio_compares_alike(
    share,
    @share.units(big.power(10, places)),
    big.power(10, places),
    @bound.numerator.value() * 1_000_000,
    @bound.denominator.value() * (1_000_000 + options.tolerance.units),
  )

  is_near_enough = is_near(share, @bound, options.tolerance) or @rounds == options.max_rounds
  is_short = target is some(least) and share.compare(least) < 0
  if share.compare(@share) == 0 or is_short or not is_near_enough { return self }

  full = Routing { share: @share, routes: @routes, loads: @loads, scale: @common_denominator }
  Routing { routes, loads, scale, .. } = shrink(network, demands, full, share)
  Plan { ..self, share, routes, loads, common_denominator: scale }
}
