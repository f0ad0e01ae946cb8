// Unbuilt links on drawn networks in round figures, which are full of ties. Listing them, few or
// many, should add little to the time that exact prices take.

import manyflows { Demand, Fraction, Link, Network, Options, Outcome, buy, solve }
import random
import ./networks { Traffic, missing_links, offers_on }
import ./timing { Report, about, timed }

const exact = Options { exact_prices: true }
const buying_limit = 20s

type Shape = ring | chords | grid

fn draw_shape(edit rng: random.Rng, shape: Shape, node_count: Size) -> Network {
  var ends = List<(Int, Int)>()
  width = node_count.isqrt()
  for node in 0..node_count {
    if shape is :grid {
      if node % width > 0 { ends.push((node - 1, node)) }
      if node >= width { ends.push((node - width, node)) }
    } else {
      ends.push((node, (node + 1) % node_count))
    }

    if shape is :chords and node % 4 == 0 {
      ends.push((node, (node + 2 + rng.below(node_count - 3)) % node_count))
    }
  }

  links = ends.map(((from, to)) => Link { from, to, capacity: 100, is_two_way: true })
  Network { node_count, links }
}

fn draw_demands(edit rng: random.Rng, traffic: Traffic, node_count: Size) -> List<Demand> {
  (hub, spread) = (rng.below(node_count), 1 + 2 * rng.below(2))
  traffic.demands(node_count, hub, (_, _) => 10 + 10 * rng.below(spread))
}

// Adds up to this many unbuilt links between nodes that aren't joined, before or among the others.
fn with_some_unbuilt(edit rng: random.Rng, backbone: Network, count: Size) -> Network {
  var unbuilt = missing_links(backbone)
  rng.shuffle(edit unbuilt)
  var links = unbuilt.first_items(count) + backbone.links[..]
  if rng.below(2) == 0 { rng.shuffle(edit links) }
  Network { node_count: backbone.node_count, links }
}

fn without_unbuilt(network: Network) -> Network {
  Network { ..network, links: network.links.filter(link => link.capacity > 0) }
}

// Times a backbone of each shape, with each kind of traffic, against the same with nothing unbuilt.
fn check_plans(edit report: Report, node_count: Size, unbuilt_count: Size, options: Options) {
  var rng = random.new(u64(node_count * unbuilt_count)), is_right = true
  var total = Duration.from_ms(0), twin_total = Duration.from_ms(0)
  for shape in Shape.all {
    for traffic in Traffic.all {
      backbone = draw_shape(edit rng, shape, node_count)
      network = with_some_unbuilt(edit rng, backbone, unbuilt_count)
      demands = draw_demands(edit rng, traffic, node_count)
      (twin, twin_time) = timed(() => solve(without_unbuilt(network), demands, options))
      (plan, time) = timed(() => solve(network, demands, options))
      is_right = is_right and plan.has_exact_prices and plan.bound == twin.bound
      (total, twin_total) = (total + time, twin_total + twin_time)
    }
  }

  report.check("{node_count} nodes, {unbuilt_count} unbuilt", is_right, total, about(twin_total))
}

fn floor_of(outcome: Outcome) -> u64? {
  if outcome is :reached(purchase) { purchase.floor.to_u64() } else { none }
}

// A ring has to carry half as much again, by enlarging its links, and then by building others.
fn check_purchases(edit report: Report, node_count: Size, unbuilt_count: Size, traffic: Traffic) {
  var rng = random.new(u64(node_count * unbuilt_count))
  backbone = draw_shape(edit rng, :ring, node_count)
  network = with_some_unbuilt(edit rng, backbone, unbuilt_count)
  demands = draw_demands(edit rng, traffic, node_count)
  built = without_unbuilt(network)
  target = solve(built, demands, exact).bound.mul(Fraction(3, 2))
  name = "{node_count} nodes, {unbuilt_count} unbuilt, {traffic.name}"

  upgrades = offers_on(network, link => link.capacity > 0)
  (twin, twin_time) = timed(() => buy(built, demands, offers_on(built, _ => true), target, exact))
  (enlarged, time) = timed(() => buy(network, demands, upgrades, target, exact))
  is_right = enlarged is :reached(_) and floor_of(enlarged) == floor_of(twin)
  report.check("{name}, enlarging", is_right, time, about(twin_time))

  new_links = offers_on(network, link => link.capacity == 0)
  (outcome, building_time) = timed(() => buy(network, demands, new_links, target, exact))
  links = network.links.map(link => Link { ..link, capacity: 100 })
  can_reach = solve(Network { node_count, links }, demands, exact).bound.compare(target) >= 0
  report.check(
    "{name}, building",
    (outcome is :reached(_)) == can_reach,
    building_time,
    buying_limit,
  )
}

fn main() -> u8 {
  var report = Report()

  // These have at most 32 links, so they get exact prices without asking.
  for node_count in 8..=12 { check_plans(edit report, node_count, 15, Options {}) }
  for node_count in [9, 16, 31, 45, 60] {
    for unbuilt_count in [5, 20, 32, 100, 5_000] {
      check_plans(edit report, node_count, unbuilt_count, exact)
    }
  }

  for (node_count, unbuilt_count) in [(16, 20), (24, 60), (40, 32)] {
    for traffic in Traffic.all {
      check_purchases(edit report, node_count, unbuilt_count, traffic)
    }
  }

  report.exit_code()
}
