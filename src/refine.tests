import ./bound { bound_from }
import ./problem { Link }
import ./samples { SmallLink, SmallNode, demands_of, small_node_count }

fn integers(numbers: [i128]) -> List<Integer> { numbers.map(number => Integer.from_i128(number)) }

test "huge prices keep their exact ratios" {
  factor = Integer.from_int(7).pow(90)
  expect to_whole([factor.mul_int(3), factor.mul_int(0), factor]) == integers([3, 0, 1])
}

test "huge prices are cut to fit" {
  huge = Integer.from_int(1).shl(300)
  expect shortened([huge.add_int(1), huge.shr(1)], 100) == integers([1 << 99, 1 << 98])
}

type FewBits = Int where 1 <= it <= 6
type FewLinks = List<SmallLink> where it.size <= 12
type FewDemands = List<(SmallNode, SmallNode, u8)> where it.size <= 6

// With so few bits, a small network meets the rounding that a large one does at 100.
test "the best paths reach the bound, however coarsely prices are rounded on the way" (
  links: FewLinks,
  wanted: FewDemands,
  price_bits: FewBits,
) {
  var network = samples.small_network(links)
  for from in 0..small_node_count {
    network.links.push(Link { from, to: (from + 1) % small_node_count, capacity: 20 })
  }

  demands =
    demands_of([(0, 3, 7)] + wanted.map(((from, to, amount)) => (Int(from), Int(to), Int(amount))))
  layout = Layout(network, demands)
  var search = Search(network, layout, 0.01)
  search.run_round(layout)

  best = optimum(network, demands, Bundles(network), search, price_bits)
  bound = bound_from(network, demands, layout, best.prices)
  expect best.witness.attains(network, demands, bound.value)
}
