// Purchases whose answers are known.

import big { Nat }
import manyflows {
  Demand, Fraction, Link, Network, Offer, Options, Outcome, Plan, Purchase, Route, buy,
}
import ../src/samples { demands_of, fabric, offers_of, one_way, row, six_cities }
import ../test/networks { all_pairs, row_with_ways_back }

const across = demands_of([(0, 2, 30)])
const usual_offers = offers_of([(0, 10, 3, 5), (1, 10, 5, 5), (2, 25, 15, 1)])
const largest = Int.max_value()
const three_places = Options { share_places: 3 }

fn reached(take outcome: Outcome) -> Purchase {
  :reached(purchase) = outcome else panic("the target can be reached")
  purchase
}

fn out_of_reach(take outcome: Outcome) -> Plan {
  :out_of_reach(plan) = outcome else panic("the target can't be reached")
  plan
}

fn expect_cheapest(purchase: Purchase, steps: List<Int>, cost: u64) {
  expect purchase.steps == steps
  expect purchase.cost == Nat.from_u64(cost) and purchase.floor == purchase.cost
}

fn offers_for_six_cities(limit: Int) -> List<Offer> {
  costs = [20, 30, 40, 50, 60, 50, 70, 60]
  List.filled_by(8, link => Offer { link, step: 100, cost: costs[link], limit })
}

fn buy_for_six_cities(options: Options) -> Purchase {
  (network, demands) = six_cities()
  reached(buy(network, demands, offers_for_six_cities(3), options: options))
}

test "six cities need three steps" {
  purchase = buy_for_six_cities(Options {})
  expect_cheapest(purchase, [0, 0, 1, 1, 0, 0, 0, 1], 150)
  expect purchase.plan.bound == Fraction(30, 29) and purchase.plan.share.compare(Fraction(1)) >= 0
}

test "generous limits don't make the order dearer" {
  limit = each(5, 1_000, 1_000_000_000_000)
  offers = offers_of([(0, 10, 3, limit), (1, 10, 5, limit), (2, 1_000, 500, 1)])
  expect_cheapest(reached(buy(row(), across, offers)), [2, 2, 0], 16)
}

test "with generous limits, a new link is built once it's cheaper, and no sooner" {
  offers = offers_of([(0, 10, 3, 1_000), (1, 10, 5, 1_000), (2, 1_000, 500, 1)])
  expect_cheapest(reached(buy(row(), demands_of([(0, 2, 630)]), offers)), [62, 62, 0], 496)
  expect_cheapest(reached(buy(row(), demands_of([(0, 2, 640)]), offers)), [0, 0, 1], 500)
}

test "six cities get a cheapest order with limits of 1,000" {
  (network, demands) = six_cities()
  offers = offers_for_six_cities(1_000)
  larger = reached(buy(network, demands, offers, Fraction(3, 2)))
  expect_cheapest(larger, [1, 0, 2, 3, 0, 0, 1, 1], 380)
  expect_cheapest(reached(buy(network, demands, offers)), [0, 0, 1, 1, 0, 0, 0, 1], 150)
}

test "a new link is built if it's cheaper than enlarging a row" {
  purchase = reached(buy(row(), across, usual_offers))
  expect_cheapest(purchase, [0, 0, 1], 15)
  expect purchase.plan.bound == Fraction(7, 6)
  expect purchase.network == one_way(3, [(0, 1, 10), (1, 2, 10), (0, 2, 25)])
}

test "exactly the target is enough" {
  purchase = reached(buy(row(), across, offers_of([(0, 10, 3, 5), (1, 10, 5, 5), (2, 25, 17, 1)])))
  expect_cheapest(purchase, [2, 2, 0], 16)
  expect purchase.plan.share == Fraction(1)
}

test "a free step isn't taken unless it's needed" {
  purchase = reached(buy(row(), across, offers_of([(0, 10, 0, 5), (1, 10, 5, 5), (2, 25, 17, 1)])))
  expect_cheapest(purchase, [2, 2, 0], 10)
}

test "a free offer with a limit of 0 is of no use" {
  purchase = reached(buy(row(), across, offers_of([(0, 10, 3, 5), (1, 10, 5, 5), (2, 25, 0, 0)])))
  expect_cheapest(purchase, [2, 2, 0], 16)
  expect purchase.plan.share == Fraction(1)
}

test "demands that need no links don't change the order" {
  purchase = reached(buy(row(), demands_of([(0, 2, 30), (1, 1, 7), (2, 0, 0)]), usual_offers))
  expect_cheapest(purchase, [0, 0, 1], 15)
  Plan { share, bound, routes, cut_off, .. } = purchase.plan
  expect bound == Fraction(7, 6) and cut_off.is_empty()
  expect routes[1] == [Route { nodes: [1], links: [], amount: share.mul(Fraction(7)) }]
  expect routes[2].is_empty()
}

test "a parallel link can be built, and a link from a node to itself isn't enlarged" {
  network = one_way(2, [(0, 1, 10), (0, 1, 0), (0, 0, 5)])
  offers = offers_of([(0, 10, 4, 5), (1, 15, 7, 1), (2, 10, 0, 3)])
  purchase = reached(buy(network, demands_of([(0, 1, 25)]), offers))
  expect_cheapest(purchase, [0, 1, 0], 7)
  expect purchase.plan.loads == [Fraction(10), Fraction(15), Fraction(0)]
  expect purchase.plan.prices == [Fraction(1, 25), Fraction(1, 25), Fraction(0)]
}

test "a network that already reaches the target buys nothing" {
  offers = usual_offers.first_items(each(3, 0)).list()
  purchase = reached(buy(row(), across, offers, Fraction(1, 3)))
  expect_cheapest(purchase, offers.map(_ => 0), 0)
  expect purchase.plan.share == Fraction(1, 3)
}

test "buying can end an outage" {
  (network, demands) = (one_way(2, [(0, 1, 0)]), demands_of([(0, 1, 500)]))
  purchase = reached(buy(network, demands, offers_of([(0, 100, 10, 9), (0, 400, 25, 9)])))
  expect_cheapest(purchase, [1, 1], 35)
  expect purchase.plan.cut_off.is_empty() and purchase.plan.share == Fraction(1)
  expect out_of_reach(buy(network, demands, [])).cut_off == [0]
}

test "only the way back from a row's far end is bought, though the others are cheaper" {
  offers = offers_of([(3, 10, 1, 1), (4, 10, 2, 1), (5, 10, 9, 1)])
  purchase = reached(buy(row_with_ways_back(4), all_pairs(4), offers))
  expect_cheapest(purchase, [0, 0, 1], 9)
  expect purchase.plan.bound == Fraction(5, 3) and purchase.plan.cut_off.is_empty()
}

test "a target that's out of reach gives the plan with everything bought" {
  network = one_way(3, [(0, 1, 10), (1, 2, 10)])
  plan = out_of_reach(buy(network, across, offers_of([(0, 10, 3, 5), (1, 10, 5, 1)])))
  expect plan.bound == Fraction(2, 3) and plan.links_by_price() == [1]
}

test "a demand that no link could serve puts the target out of reach" {
  plan = out_of_reach(buy(row(), demands_of([(0, 2, 30), (2, 0, 5)]), usual_offers))
  expect plan.cut_off == [1] and plan.share.is_zero() and plan.bound.is_zero()
  expect plan.has_exact_prices and plan.links_by_price().is_empty()
}

test "a billion steps are counted exactly" {
  offers = offers_of([(0, 1, 3, 1_000_000_000_000), (1, 1, 5, 1_000_000_000_000)])
  purchase = reached(buy(row(), demands_of([(0, 2, 1_000_000_000)]), offers))
  expect_cheapest(purchase, [999_999_990, 999_999_990], 7_999_999_920)
  expect purchase.plan.share == Fraction(1)
}

test "a fabric gets both links of four paths in each hop" {
  set_time_limit(120s)
  offers = List.filled_by(120, at => Offer { link: at + 1, step: 400, cost: 1, limit: 1 })
  purchase = reached(buy(fabric(20), demands_of([(0, 3, 16_000)]), offers, Fraction(29, 50)))
  for hop in purchase.steps.chunks(40) {
    expect hop.sum() == 8 and hop.chunks(2).all(path => path[0] == path[1])
  }

  expect purchase.cost.to_u64() == 24 and purchase.floor.to_u64() is some(18..=24)
  expect purchase.plan.share.compare(Fraction(29, 50)) >= 0
}

fn buy_with(
  second: (Int, Int, Int, Int),
  demands: [Demand] = across,
  target: Fraction = Fraction(1),
) -> Outcome {
  buy(row(), demands, offers_of([(0, 10, 3, 5), second]), target)
}

test "the first offer at fault is named" {
  expect buy_with((3, 10, 1, 1)) fails :offer_link_unknown(1)
  expect buy_with((1, 0, 1, 1)) fails :step_below_one(1)
  expect buy_with((1, 10, -1, 1)) fails :negative_cost(1)
  expect buy_with((1, 10, 1, -1)) fails :negative_limit(1)
  expect buy_with((0, largest - 59, 1, 1)) fails :capacity_too_large(1)
  expect buy_with((0, largest - 60, 1, 1)) is :out_of_reach(_)
}

test "an offer with several faults is refused for the first, even if the target is 0" {
  expect buy_with((3, 0, -1, -1), target: Fraction(0)) fails :offer_link_unknown(1)
  expect buy_with((1, 0, -1, -1), target: Fraction(0)) fails :step_below_one(1)
  expect buy_with((1, 10, -1, -1), target: Fraction(0)) fails :negative_cost(1)
}

test "the demands are checked before the offers, and the target after them" {
  expect buy_with((3, 10, 1, 1), demands_of([(0, 2, -1)])) fails :negative_amount(0)
  expect buy(row(), across, offers_of([(0, 10, 3, 5)]), Fraction(0)) fails :zero_target
}

test "a limit on rounds doesn't apply" {
  expect buy(row(), across, usual_offers, options: Options { max_rounds: 1 })
    == buy(row(), across, usual_offers)
}

test "a target that a large network can only just reach doesn't buy everything" {
  // The last link can't be enlarged, and has exactly the room that the target needs.
  var network = one_way(41, List.filled_by(40, from => (from, from + 1, 10)))
  network.links[39].capacity = 25
  offers = List.filled_by(39, link => Offer { link, step: 10, cost: 1, limit: 1_000_000 })
  options = Options { exact_prices: each(false, true) }
  purchase = reached(buy(network, demands_of([(0, 40, 25)]), offers, options: options))
  expect purchase.steps.all(steps => steps == 2) and purchase.plan.share == Fraction(1)
}

test "a target may be of any size, and a cost may be too large for an Int" {
  offers = offers_of([(0, 1, largest, largest - 10), (1, 1, largest, largest - 10)])
  purchase = reached(buy(row(), demands_of([(0, 2, 1)]), offers, Fraction(largest)))
  each_cost = Nat.from_u64(u64(largest)).mul(Nat.from_u64(u64(largest - 10)))
  expect purchase.cost == each_cost.add(each_cost) and purchase.floor == purchase.cost

  (one, huge) = (Nat.from_u64(1), Nat.from_u64(10).pow(400))
  expect buy(row(), across, offers, Fraction.from_nats(huge, one)) is :out_of_reach(_)
  unbuilt = one_way(3, [(0, 1, 0), (1, 2, 0)])
  expect reached(buy(unbuilt, across, offers, Fraction.from_nats(one, huge))).steps == [1, 1]
}

// The estimate in floats once ended at prices that left every demand a free path.
test "sizes that are too far apart for floats still get a cheapest order" {
  links = [
    (0, 1, 4266105115770880, false),
    (1, 2, 66428094503714816, true),
    (2, 3, 1934, true),
    (3, 4, 518969488310272, false),
    (4, 5, 37717646879227904, true),
    (5, 6, 406847488, true),
    (6, 7, 271579372060672, false),
    (7, 8, 20478404067328, false),
    (8, 0, 5523946417946624, false),
    (1, 6, 4749890231992320, false),
    (0, 0, 1424, true),
    (0, 3, 0, true),
    (7, 1, 130560, true),
    (1, 5, 30015488, false),
    (3, 7, 0, true),
    (0, 4, 0, true),
    (5, 3, 1864771720708096, false),
    (5, 1, 0, false),
    (4, 2, 872, true),
    (0, 7, 64225280, true),
  ]
  network = Network {
    node_count: 9,
    links: links.list()
      .map(((from, to, capacity, is_two_way)) => Link { from, to, capacity, is_two_way }),
  }

  demands = demands_of([
    (1, 0, 419),
    (0, 4, 964),
    (0, 8, 43430709297152),
    (5, 0, 1931264),
    (0, 6, 1112396529664),
    (4, 0, 32960),
    (0, 3, 9361686528),
    (4, 0, 54656),
  ])
  offers = offers_of([
    (2, 764411904, 0, 3),
    (7, 114487721984, 58720256, 2),
    (17, 9519104, 1610612736, 3),
    (11, 9596567552, 2199023255552, 3),
    (15, 9271082045407232, 105553116266496, 1),
    (12, 4240, 134217728, 2),
  ])
  purchase = reached(buy(network, demands, offers, Fraction(77_141, 161_792)))
  expect purchase.cost.to_u64() == 2_199_140_696_064 and purchase.floor == purchase.cost
}

test "with three places, six cities need the same three steps" {
  purchase = buy_for_six_cities(three_places)
  expect_cheapest(purchase, [0, 0, 1, 1, 0, 0, 0, 1], 150)
  expect purchase.plan.share == Fraction(1_033, 1_000) and purchase.plan.bound == Fraction(30, 29)
}

test "a purchase's share is rounded down, and one that's exactly the target stays" {
  var offers = copy usual_offers
  built = reached(buy(row(), across, offers, options: three_places))
  expect_cheapest(built, [0, 0, 1], 15)
  expect built.plan.share == Fraction(233, 200) and built.plan.bound == Fraction(7, 6)

  offers[2].cost = 17
  enlarged = reached(buy(row(), across, offers, options: three_places))
  expect_cheapest(enlarged, [2, 2, 0], 16)
  expect enlarged.plan.share == Fraction(1)
}

test "the plan with everything bought is rounded too" {
  network = one_way(3, [(0, 1, 10), (1, 2, 10)])
  offers = offers_of([(0, 10, 3, 5), (1, 10, 5, 1)])
  plan = out_of_reach(buy(network, across, offers, options: three_places))
  expect plan.share == Fraction(333, 500) and plan.bound == Fraction(2, 3)
  expect plan.loads == [Fraction(999, 50), Fraction(999, 50)]
}

test "a purchase's share is rounded as far as the target, but not below it" {
  // The first needs nothing bought, and the second needs a step on each link.
  (thirds, thousandths) = each((1, 333), (2, 666))
  offers = offers_of([(0, 10, 3, 1), (1, 10, 5, 1)])
  exact = Fraction(thirds, 3)
  expect buy(row(), across, offers, exact, three_places) == buy(row(), across, offers, exact)

  short = Fraction(thousandths, 1_000)
  expect reached(buy(row(), across, offers, short, three_places)).plan.share == short
}

test "no plan from buy is rounded out of the tolerance, whatever the limit on rounds" {
  target = each(Fraction(1, 10), Fraction(1, 2), Fraction(1))
  offers = offers_of([(0, 10, 3, 1), (1, 10, 5, 1)])
  plain = buy(row(), across, offers, target)
  max_rounds = match plain {
    :reached(purchase) => purchase.plan.rounds
    :out_of_reach(plan) => plan.rounds
  }

  expect buy(row(), across, offers, target, Options { share_places: 1, max_rounds }) == plain
}
