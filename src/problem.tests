import ./samples { demands_of, one_way, two_way }

test "a link that's at fault is named" {
  demands = demands_of([(0, 1, 1)])
  outside = each(-1, 2)
  expect check_input(one_way(2, [(0, 1, 5), (outside, 1, 5)]), demands) fails :link_node_unknown(1)
  expect check_input(one_way(2, [(0, outside, 5)]), demands) fails :link_node_unknown(0)
  expect check_input(one_way(2, [(0, 1, 0), (0, 1, -1)]), demands) fails :negative_capacity(1)
}

test "a demand that's at fault is named" {
  network = one_way(2, [(0, 1, 5)])
  outside = each(-1, 2)
  expect check_input(network, demands_of([(outside, 1, 1)])) fails :demand_node_unknown(0)
  expect check_input(network, demands_of([(0, outside, 1)])) fails :demand_node_unknown(0)
  expect check_input(network, demands_of([(0, 1, 0), (0, 1, -1)])) fails :negative_amount(1)
}

test "some demand has to need the network" {
  network = one_way(2, [(0, 1, 5)])
  expect check_input(network, []) fails :nothing_to_carry
  expect check_input(network, demands_of([(0, 1, 0), (1, 1, 9)])) fails :nothing_to_carry
  check_input(network, demands_of([(0, 1, 0), (1, 1, 9), (0, 1, 1)]))
}

test "only a two-way link leads back" {
  expect one_way(2, [(0, 1, 5)]).links[0].leads(0, 1)
  expect not one_way(2, [(0, 1, 5)]).links[0].leads(1, 0)
  expect two_way(2, [(0, 1, 5)]).links[0].leads(1, 0)
}

expect "{InputError.negative_capacity(3)}" == "link 3 has a negative capacity"
