// A network and the demands on it, and the checks that they pass on the way in.

// Nodes are numbered from 0. A link's number is its position in `links`.
pub data Network { node_count: Size, links: List<Link> }

// A two-way link can be used in either direction, and the two share its capacity.
pub data Link { from: Int, to: Int, capacity: Int, is_two_way: Bool = false }

// The amount is in the same unit as the capacities.
pub data Demand { from: Int, to: Int, amount: Int }

// A case that has a number holds the position of the link or the demand that's at fault.
pub type InputError =
  | link_node_unknown(Size)
  | negative_capacity(Size)
  | demand_node_unknown(Size)
  | negative_amount(Size)
  | nothing_to_carry
  | tolerance_out_of_reach

pub InputError is Shown {
  fn text(self) -> Text {
    match self {
      :link_node_unknown(link) => "link {link} names a node that isn't in the network"
      :negative_capacity(link) => "link {link} has a negative capacity"
      :demand_node_unknown(demand) => "demand {demand} names a node that isn't in the network"
      :negative_amount(demand) => "demand {demand} has a negative amount"
      :nothing_to_carry => "no demand needs the network, so there's no largest share"
      :tolerance_out_of_reach => "the search gave up, so loosen the tolerance or set max_rounds"
    }
  }
}

fn Network.has_node(self, node: Int) -> Bool { 0 <= node < @node_count }

// The same network with every link turned around.
pub fn Network.mirrored(self) -> Network {
  links = @links.map(link => Link { ..link, from: link.to, to: link.from })
  Network { node_count: @node_count, links }
}

// Whether traffic on this link can go from the one node to the other.
pub fn Link.leads(self, from: Int, to: Int) -> Bool {
  (@from == from and @to == to) or (@is_two_way and @from == to and @to == from)
}

pub fn Demand.needs_links(self) -> Bool { @amount > 0 and @from != @to }

pub spec fn is_well_formed(network: Network, demands: [Demand]) -> Bool {
  nodes = network.node_count
  (every link in network.links { is_good_link(link, nodes) })
    and (every demand in demands { is_good_demand(demand, nodes) })
    and (any demand in demands { demand.amount != 0 and demand.from != demand.to })
}

spec fn is_good_link(link: Link, nodes: Int) -> Bool {
  0 <= link.from < nodes and 0 <= link.to < nodes and link.capacity >= 0
}

spec fn is_good_demand(demand: Demand, nodes: Int) -> Bool {
  0 <= demand.from < nodes and 0 <= demand.to < nodes and demand.amount >= 0
}

// The error is true of the first link at fault, or if there's none, the first demand.
pub spec fn is_first_fault(network: Network, demands: [Demand], error: InputError) -> Bool {
  nodes = network.node_count
  link = network.links.find_where(each_link => not is_good_link(each_link, nodes))
  demand = demands.find_where(each_demand => not is_good_demand(each_demand, nodes))
  match error {
    :link_node_unknown(at) =>
      link == at and not (0 <= network.links[at].from < nodes and 0 <= network.links[at].to < nodes)
    :negative_capacity(at) => link == at and network.links[at].capacity < 0
    :demand_node_unknown(at) => link is none
      and demand == at
      and not (0 <= demands[at].from < nodes and 0 <= demands[at].to < nodes)
    :negative_amount(at) => link is none and demand == at and demands[at].amount < 0
    :nothing_to_carry => link is none and demand is none
    :tolerance_out_of_reach => false
  }
}

pub fn check_input(network: Network, demands: [Demand]) fails InputError {
  claim succeeds == is_well_formed(network, demands)
  claim if fails error { is_first_fault(network, demands, error) }

  for at, link in network.links {
    if not network.has_node(link.from) or not network.has_node(link.to) {
      fail :link_node_unknown(at)
    }

    if link.capacity < 0 { fail :negative_capacity(at) }
  }

  for at, demand in demands {
    if not network.has_node(demand.from) or not network.has_node(demand.to) {
      fail :demand_node_unknown(at)
    }

    if demand.amount < 0 { fail :negative_amount(at) }
  }

  if not demands.any(demand => demand.needs_links()) { fail :nothing_to_carry }
}
