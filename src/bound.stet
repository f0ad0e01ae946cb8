// Turns rough link prices into exact ones, and the upper bound that they give.
//
// The cheapest paths from a source give each node a *height*. Each link is then priced at the most
// that it climbs for any source, so every path costs at least the height that it gains. That holds
// for any heights, so poor prices give a loose bound, but they can't give a wrong one.

import big { Integer, Nat }
import ./duality { are_distances, bill_of, costs_at_least, covers_climb, worth_of }
import ./fraction { Fraction, nat }
import ./layout { Layout }
import ./problem { Demand, Link, Network }
import ./rules { is_attainable, is_upper_bound, prices_give_bound }
import ./tree { Tree }
import ./whole { Whole, to_short, values }
import ./witness { Witness }

// The prices are scaled so that sending every demand along its cheapest path costs 1. The bound is
// then the sum of each capacity times its price. `scale` is a common denominator. An exact
// bound is the best share itself.
pub data Bound { value: Fraction, prices: List<Fraction>, scale: Nat, is_exact: Bool = false }

pub spec fn Bound.is_right(self, network: Network, demands: [Demand]) -> Bool {
  is_upper_bound(network, demands, @value)
    and prices_give_bound(network, demands, @prices, @scale.value(), @value)
    and (not @is_exact or is_attainable(network, demands, @value))
}

// Marks the bound as exact. The witness has to reach it.
pub fn Bound.confirmed(take self, network: Network, demands: [Demand], witness: Witness) -> Bound {
  proved require @is_right(network, demands)
  claim result.is_right(network, demands) and result.is_exact

  if not witness.attains(network, demands, @value) { panic("the best paths reach an exact bound") }
  Bound { ..self, is_exact: true }
}

// Under the proposed prices, some demand has to have no free path. Their sum has to fit their type.
// A price is lowered if that makes no path cheaper, except for that of the link `kept`.
pub fn bound_from<Price: Whole>(
  network: Network,
  demands: [Demand],
  layout: Layout,
  proposed: [Price],
  kept: Size? = none,
) -> Bound {
  claim result.is_right(network, demands)

  var prices = List.filled(network.links.size, Price.zero())
  if kept is some(link) { raise(edit prices[link], proposed[link]) }
  var distances = List.filled(demands.size, Price.zero())
  var tree = Tree<Price>.new(network.node_count)

  for source in layout.sources {
    invariant are_distances(network, values(prices), demands, values(distances))

    tree.grow(layout, source, proposed)
    heights = heights_in(tree)
    spec before = values(prices)
    raise_to_climbs(edit prices, network.links, heights)

    // Prices only rise, so the distances for earlier sources still hold.
    prove every j in 0..demands.size {
      costs_at_least(network, values(prices), demands[j], distances[j].exact())
    } by {
      duality.raising_prices_keeps_distances(
        network,
        before,
        values(prices),
        demands[j],
        distances[j].exact(),
      )
    }

    for sink in source.sinks {
      demand = demands[sink.demand]
      proof duality.paths_pay_for_their_climb(network, values(prices), values(heights), demand)
      distances[sink.demand] = heights[demand.to].minus(heights[demand.from])
    }
  }

  bill = bill_for(demands, distances)
  value = Fraction.from_nats(worth_at(network.links, prices), bill)
  scaled = prices.map(price => Fraction.from_nats(price.to_nat(), bill))
  proof duality.scaled_prices_give_bound(
    network,
    values(prices),
    demands,
    values(distances),
    scaled,
    value,
  )
  proof duality.prices_bound_the_share(network, demands, scaled, bill.value(), value)
  Bound { value, prices: scaled, scale: bill }
}

// The same, for prices of any length. It's several times faster if they're short.
pub fn bound_at(network: Network, demands: [Demand], layout: Layout, proposed: [Integer]) -> Bound {
  claim result.is_right(network, demands)

  short = to_short(proposed) else return bound_from(network, demands, layout, proposed)
  bound_from(network, demands, layout, short)
}

// A node that the tree didn't get to is as high as its furthest sink. If it missed a sink too, then
// no path leads to any such node, so no link pays for making them higher.
// Traffic climbs toward the start of a backward tree, so there the heights are negative.
pub fn heights_in<Price: Whole>(tree: Tree<Price>) -> List<Price> {
  furthest = tree.costs[tree.order[tree.order.size - 1]]
  beyond = if tree.has_every_sink { furthest } else { furthest.plus(Price.one()) }
  List.filled_by(tree.costs.size, node => {
    cost = if tree.reaches(node) { tree.costs[node] } else { beyond }
    if tree.is_backward { Price.zero().minus(cost) } else { cost }
  })
}

pub fn raise_to_climbs<Price: Whole>(edit prices: [Price], links: [Link], heights: [Price]) {
  require prices.size == links.size
  claim every e in 0..prices.size {
    prices[e].exact() >= (old prices)[e].exact()
      and covers_climb(prices[e].exact(), links[e], values(heights))
  }

  for at, link in links {
    climb = heights[link.to].minus(heights[link.from])
    raise(edit prices[at], if link.is_two_way { climb.absolute() } else { climb })
  }
}

fn raise<Price: Whole>(edit price: Price, take least: Price) {
  if price.is_below(least) { price = least }
}

fn worth_at<Price: Whole>(links: [Link], prices: [Price]) -> Nat {
  claim result.value() == worth_of(links, values(prices))

  var worth = Nat.zero()
  for at, link in links {
    worth = worth.add(nat(link.capacity).mul(prices[at].to_nat()))
  }

  worth
}

fn bill_for<Price: Whole>(demands: [Demand], distances: [Price]) -> Nat {
  claim result.value() == bill_of(demands, values(distances))

  var bill = Nat.zero()
  for at, demand in demands {
    bill = bill.add(nat(demand.amount).mul(distances[at].to_nat()))
  }

  bill
}
