// Plans a small backbone that can't carry its traffic, and finds what to buy so that it can.

import manyflows { Demand, Fraction, Link, Network, Offer, Options, Plan, Purchase, buy, solve }

table City  | title: Str {
  london    | "London"
  paris     | "Paris"
  amsterdam | "Amsterdam"
  frankfurt | "Frankfurt"
  milan     | "Milan"
  vienna    | "Vienna"
}

const step_gbps = 100

// What a step costs on each link.
const step_costs = [20, 30, 40, 50, 60, 50, 70, 60]

fn fiber(from: City, to: City, gbps: Int) -> Link {
  Link { from: Int(from), to: Int(to), capacity: gbps, is_two_way: true }
}

fn traffic(from: City, to: City, gbps: Int) -> Demand {
  Demand { from: Int(from), to: Int(to), amount: gbps }
}

fn main() {
  network = Network {
    node_count: City.all.size,
    links: [
      fiber(:london, :paris, 200),
      fiber(:london, :amsterdam, 400),
      fiber(:paris, :frankfurt, 100),
      fiber(:amsterdam, :frankfurt, 200),
      fiber(:paris, :milan, 100),
      fiber(:frankfurt, :milan, 200),
      fiber(:frankfurt, :vienna, 100),
      fiber(:milan, :vienna, 40),
    ],
  }

  demands = [
    traffic(:london, :frankfurt, 250),
    traffic(:london, :milan, 120),
    traffic(:amsterdam, :vienna, 110),
    traffic(:paris, :vienna, 100),
  ]

  // Three places are a tenth of a percent, so the share that's printed is just what's carried.
  options = Options { share_places: 3 }
  print_plan(network, solve(network, demands, options))

  offers = List.filled_by(step_costs.size, link => {
    Offer { link, step: step_gbps, cost: step_costs[link], limit: 3 }
  })

  match buy(network, demands, offers, options: options) {
    :reached(purchase) => print_purchase(offers, purchase)
    :out_of_reach(plan) => Console.print("\nEven everything only carries {percent(plan.share)}.")
  }
}

fn print_purchase(offers: [Offer], purchase: Purchase) {
  Console.print("\nWhat to buy")
  for at, steps in purchase.steps {
    if steps == 0 { continue }
    offer = offers[at]
    name = link_name(purchase.network.links[offer.link])
    Console.print("  {name.pad_end(20)}another {steps * offer.step} Gb/s, for {steps * offer.cost}")
  }

  Console.print("That costs {purchase.cost}, and carries {percent(purchase.plan.share)}.")
  Console.print("Nothing that carries all the traffic costs less than {purchase.floor}.")
}

fn print_plan(network: Network, plan: Plan) {
  Console.print("Every demand gets {percent(plan.share)}. No plan can beat {percent(plan.bound)}.")

  Console.print("\nRoutes")
  for routes in plan.routes {
    for route in routes {
      stops = route.nodes.map(node => City.all[node].title).join(" > ")
      Console.print("  {gbps_text(route.amount)} Gb/s  {stops}")
    }
  }

  Console.print("\nThe dearest links")
  for at in plan.links_by_price().first_items(3) {
    link = network.links[at]
    use = "{gbps_text(plan.loads[at])} of {link.capacity} Gb/s".pad_end(20)
    gain = percent(plan.prices[at].mul(Fraction(10)))
    Console.print("  {link_name(link).pad_end(20)}{use}10 Gb/s more raises the bound by {gain}")
  }
}

fn link_name(link: Link) -> Text { "{City.all[link.from].title}-{City.all[link.to].title}" }

fn percent(share: Fraction) -> Text { "{(100.0 * share.to_float()).to_fixed(1)}%" }

fn gbps_text(amount: Fraction) -> Text { amount.to_float().to_fixed(2).pad_start(6) }
