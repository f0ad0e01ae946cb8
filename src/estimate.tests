import ./bound { bound_at }
import ./samples { SmallDemand, SmallLink, demands_of, drawn_demands, drawn_network, with_ring }
import ../manyflows { solve }
import ../test/networks { ring }

type FewLinks = List<SmallLink> where it.size <= 8
type FewDemands = List<SmallDemand> where it.size <= 6
type FewChanges = List<(u8, u8)> where it.size <= 8

test "as the capacities change, each guess agrees with the best share" (
  links: FewLinks,
  wanted: FewDemands,
  changes: FewChanges,
) {
  var network = with_ring(drawn_network(links), 20)
  demands = drawn_demands(wanted)
  layout = Layout(network, demands)
  target = Fraction(1, 2)
  var estimator = Estimator.of(layout, network.links.size, target) else panic("it's small")
  for (link, capacity) in changes {
    network.links[link % network.links.size].capacity = capacity
    best = solve(network, demands).bound
    match estimator.guess(network.links.map(each_link => i128(each_link.capacity))) {
      :fits => expect best.compare(target) > 0
      :short(prices) => {
        expect best.compare(target) <= 0
        bound = bound_at(network, demands, layout, prices).value
        expect best == target or bound.compare(target) < 0
      }
      :unsure => panic("these numbers are easy for floats")
    }
  }
}

test "many links with no capacity don't leave it unsure" {
  // Every node of a ring sends 1 to every other, so the best share is 25/16.
  network = ring(16, 32)
  demands = demands_of(List.filled_by(16 * 16, at => (at / 16, at % 16, 1)))
  layout = Layout(network, demands)
  (target, fits) = each((Fraction(3, 2), true), (Fraction(8, 5), false))
  var estimator = Estimator.of(layout, network.links.size, target) else panic("it's small")
  match estimator.guess(network.links.map(link => i128(link.capacity))) {
    :fits => expect fits
    :short(prices) =>
      expect not fits and bound_at(network, demands, layout, prices).value.compare(target) < 0
    :unsure => panic("these numbers are easy for floats")
  }
}
