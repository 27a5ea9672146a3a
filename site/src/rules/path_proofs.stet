// What the costs from paths.stet mean for whole paths, of any length.
import ./paths { Lane, Network, are_cheapest, are_reachable, is_next_hop }

// Whether these lanes lead from one router to another, each beginning where the last one ended.
pub spec fn is_path(network: Network, path: [Lane], from: Int, to: Int) -> Bool {
  first = path.first() else return from == to
  network.lanes.has(first) and first.from == from and is_path(network, path[1..], first.to, to)
}

pub spec fn path_cost(path: [Lane]) -> Int { path.sum(lane => lane.cost) }

// A router that has any path has a cost, and no path is cheaper than that. So a router that's
// reported as cut off really has no path.
pub proof fn no_path_is_cheaper(
  network: Network,
  to: Size,
  costs: [Size?],
  from: Size,
  path: [Lane],
) {
  require are_cheapest(network, to, costs) and from < network.router_count
  require is_path(network, path, from, to)
  claim costs[from] is some(cost) and cost <= path_cost(path)

  if path.first() is some(first) { no_path_is_cheaper(network, to, costs, first.to, path[1..]) }
}

// A path costs the least possible if, and only if, each of its lanes is a next hop. So traffic that
// follows next hops uses only the cheapest paths, and no tie is missed.
pub proof fn next_hops_are_cheapest(
  network: Network,
  to: Size,
  costs: [Size?],
  from: Size,
  path: [Lane],
) {
  require are_cheapest(network, to, costs) and from < network.router_count
  require is_path(network, path, from, to)
  claim (costs[from] is some(cost) and cost == path_cost(path))
    == every lane in path { network.lanes.has(lane) and is_next_hop(lane, costs) }

  if path.first() is some(first) {
    no_path_is_cheaper(network, to, costs, first.to, path[1..])
    next_hops_are_cheapest(network, to, costs, first.to, path[1..])
  }
}

// Every router that has a cost has a next hop, which is nearer. So it does have a path.
pub proof fn has_next_hop(network: Network, to: Size, costs: [Size?], from: Size) {
  require are_cheapest(network, to, costs) and from < network.router_count
  require from != to and costs[from] is not none
  claim any lane in network.lanes { lane.from == from and is_next_hop(lane, costs) }
}

// A router's cost as a number, which is more than any path's if it has none.
pub spec fn distance(costs: [Size?], router: Int) -> Int {
  if costs.get(router) is some(some(cost)) { cost } else { 1 << 60 }
}

// If no lane lowers some measure by more than the lane's cost, then no path does.
pub proof fn falls_by_at_most_the_cost(
  network: Network,
  to: Size,
  costs: [Size?],
  measure: fn(Int) -> Int,
  from: Size,
) {
  require are_reachable(network, to, costs) and from < network.router_count
  require every lane in network.lanes { measure(lane.from) <= lane.cost + measure(lane.to) }
  decreases distance(costs, from)
  claim if costs[from] is some(cost) { measure(from) <= cost + measure(to) }

  prove every lane in network.lanes {
    if lane.from == from and costs[lane.to] is some(onward) and onward < distance(costs, from) {
      measure(lane.to) <= onward + measure(to)
    }
  } by {
    falls_by_at_most_the_cost(network, to, costs, measure, lane.to)
  }
}

pub proof fn costs_are_unique(network: Network, to: Size, a: [Size?], b: [Size?]) {
  require are_cheapest(network, to, a) and are_cheapest(network, to, b)
  claim a == b

  prove every from in 0..network.router_count { a[from] == b[from] } by {
    falls_by_at_most_the_cost(network, to, a, router => distance(b, router), from)
    falls_by_at_most_the_cost(network, to, b, router => distance(a, router), from)
  }
}
