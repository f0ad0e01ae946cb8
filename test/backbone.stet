// Buys for a backbone of 100 nodes and 300 links, with an offer on each link and 9,900 demands.

import manyflows { Demand, Fraction, Offer, buy }
import random
import ./networks { draw_backbone, draw_usual_capacity }

const node_count = 100

fn main() -> u8 {
  var rng = random.new(1), demands = List<Demand>()
  network = draw_backbone(edit rng, node_count, draw_usual_capacity)
  for from in 0..node_count {
    for to in 0..node_count {
      if from != to { demands.push(Demand { from, to, amount: 1 + rng.below(20) }) }
    }
  }

  offers = List.filled_by(network.links.size, link => {
    Offer { link, step: 100, cost: 10 + rng.below(91), limit: 1_000 }
  })

  :reached(purchase) = buy(network, demands, offers) else return 1
  Console.print(
    "{purchase.steps.sum()} steps cost {purchase.cost}, over a floor of {purchase.floor}"
  )

  // The rules would allow far more above the floor. It comes to 4.5%, so this shows if that slips.
  over_floor = Fraction.from_nats(purchase.cost, purchase.floor).to_float()
  if purchase.plan.share.compare(Fraction(1)) >= 0 and 1.0 <= over_floor <= 1.06 { 0 } else { 1 }
}
