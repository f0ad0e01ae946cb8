import big { Nat }
import ./routing { Proposal, fill }
import ./samples { demands_of, one_way }

// Shrinks a share of 5, which has routes of 30 and 10.
fn two_routes(share: Fraction) -> Routing {
  (network, demands) = (one_way(2, [(0, 1, 10), (0, 1, 60)]), demands_of([(0, 1, 8)]))
  proposals: List<Proposal> = [
    Proposal { nodes: [0, 1], links: [0], weight: 1.0 },
    Proposal { nodes: [0, 1], links: [1], weight: 3.0 },
  ]

  shrink(network, demands, fill(network, demands, [proposals]), share)
}

test "the amounts and the loads shrink with the share, and are whole at the new scale" {
  routing = two_routes(Fraction(1, 7))
  expect routing.share == Fraction(1, 7) and routing.loads == [Fraction(2, 7), Fraction(6, 7)]
  expect routing.routes == [
    [
      Route { nodes: [0, 1], links: [1], amount: Fraction(6, 7) },
      Route { nodes: [0, 1], links: [0], amount: Fraction(2, 7) },
    ],
  ]
  expect routing.scale.div_rem(Nat.from_u64(7))?.remainder == Nat.zero()
}

test "a share of 0 keeps its routes" {
  routing = two_routes(Fraction(0))
  expect routing.routes[0].map(route => route.amount) == [Fraction(0), Fraction(0)]
  expect routing.loads == [Fraction(0), Fraction(0)]
}
