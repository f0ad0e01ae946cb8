import ./routing { scale_to_fit }
import ./samples { demands_of, one_way }

// A demand of 4 from node 0 to node 1 is meant to get 3/2 of that, by these links and half units.
fn attains(sent: [(Size, Int)], share: Fraction) -> Bool {
  network = one_way(2, [(0, 1, 1), (0, 1, 5), (1, 0, 9)])
  portions = sent.map(((link, size)) => Portion { nodes: [0, 1], links: [link], size: nat(size) })
  Witness { portions: [portions], parts: nat(3), scale: nat(2) }.attains(
    network,
    demands_of([(0, 1, 4)]),
    share,
  )
}

test "a witness attains just the share that it carries" {
  expect attains([(0, 2), (1, 10)], Fraction(3, 2))
  expect not attains([(0, 2), (1, 10)], each(Fraction(1), Fraction(2)))
}

test "a witness attains nothing if it falls short, overloads a link or goes the wrong way" {
  expect not attains([(0, 2), (1, 9)], Fraction(3, 2))
  expect not attains([(0, 3), (1, 9)], Fraction(3, 2))
  expect not attains([(0, 2), (2, 10)], Fraction(3, 2))
}

test "a witness gives routes that keep its exact split, with the largest first" {
  (network, demands) = (one_way(2, [(0, 1, 1), (0, 1, 2)]), demands_of([(0, 1, 1)]))
  portions = [0, 1].map(link => Portion { nodes: [0, 1], links: [link], size: nat(link + 1) })
  witness = Witness { portions: [portions], parts: nat(3), scale: nat(1) }
  routing = scale_to_fit(network, demands, witness.to_flow(network, demands))
  expect routing.share == Fraction(3)
  expect routing.routes[0].map(route => route.amount) == [Fraction(2), Fraction(1)]
}
