import ./routing { Portion }
import ./samples { demands_of, one_way }

test "of three links in a row that tie, only a link around them all has the highest price" {
  built: List<(Int, Int, Int)> = [(0, 1, 5), (1, 2, 5), (2, 3, 5)]
  network = one_way(5, built + [(0, 2, 0), (1, 3, 0), (0, 3, 0), (1, 2, 0), (3, 0, 0), (0, 4, 0)])
  demands = demands_of([(0, 3, 1)])
  path = Portion { nodes: [0, 1, 2, 3], links: [0, 1, 2], size: nat(5) }
  witness = Witness { portions: [[path]], parts: nat(5), scale: nat(1) }
  expect outermost_prices(network, demands, Layout(network, demands), witness)
    == [2, 0, 2, 2, 2, 4, 0, 0, 0].map(price => Integer.from_int(price))
}
