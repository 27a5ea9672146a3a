// Finds the cheapest paths to one router.
import ./plan { Cost }

// One direction of a working link. Its id is its place in a list of loads.
pub data Lane { id: Size, from: Size, to: Size, cost: Cost }

// The routers, and the lanes that traffic can use between them.
pub data Network { router_count: Size, lanes: List<Lane> }
  where lanes.all(lane => lane.from < router_count and lane.to < router_count)

// What it costs each router to reach the destination, or none if it can't. Its claim looks at one
// lane at a time, and the lemmas in path_proofs.stet show what that means for whole paths.
pub fn costs_to(network: Network, destination: Size) -> List<Size?> {
  proved require destination < network.router_count
  claim are_cheapest(network, destination, result)
  claim terminates

  var costs = List<Size?>.filled(network.router_count, none)
  costs[destination] = 0
  while lower_costs(network, destination, edit costs) {
    // Every cost is one that some path achieves, so the search can only end at the cheapest.
    invariant are_reachable(network, destination, costs)
    decreases total_of(costs)
  }

  costs
}

// One round of Bellman and Ford's search. It returns whether it found a cheaper way for any router.
fn lower_costs(network: Network, destination: Size, edit costs: List<Size?>) -> Bool {
  proved require are_reachable(network, destination, costs)
  claim are_reachable(network, destination, costs)
  claim if not result {
    every lane in network.lanes { not is_shortcut(lane, costs) }
  }

  claim if result { total_of(costs) < total_of(old costs) }

  var has_lowered = false
  for lane in network.lanes {
    invariant total_of(costs) + Int(has_lowered) <= total_of(old costs)

    onward = costs[lane.to] else continue
    if costs[lane.from] is some(known) and known <= lane.cost + onward { continue }
    costs[lane.from] = lane.cost + onward
    has_lowered = true
  }

  has_lowered
}

// A router that has no cost yet counts as more than any cost, so each change lowers this.
spec fn total_of(costs: [Size?]) -> Int {
  costs.sum(cost => if cost is some(known) { Int(known) } else { 1 << 60 })
}

// The lanes that begin a cheapest path from their routers.
pub fn next_hops(network: Network, costs: [Size?]) -> List<Lane> {
  proved require costs.size == network.router_count
  claim result == network.lanes.filter(lane => is_next_hop(lane, costs))

  network.lanes.filter(
    lane => costs[lane.from] is some(here)
      and costs[lane.to] is some(onward)
      and here - onward == lane.cost
  )
}

pub spec fn are_in_order(lanes: [Lane]) -> Bool {
  every i in 0..lanes.size {
    every j in 0..i { lanes[j].id < lanes[i].id }
  }
}

pub spec fn is_next_hop(lane: Lane, costs: [Size?]) -> Bool {
  costs.get(lane.from) is some(some(here))
    and costs.get(lane.to) is some(some(onward))
    and here == lane.cost + onward
}

pub spec fn is_shortcut(lane: Lane, costs: [Size?]) -> Bool {
  require lane.from < costs.size and lane.to < costs.size

  onward = costs[lane.to] else return false
  here = costs[lane.from] else return true
  lane.cost + onward < here
}

// No cost is lower than some lane can offer.
pub spec fn are_reachable(network: Network, destination: Size, costs: [Size?]) -> Bool {
  costs.size == network.router_count
    and destination < costs.size
    and costs[destination] == 0
    and every router in 0..costs.size {
      if router != destination and costs[router] is some(here) {
        any lane in network.lanes {
          lane.from == router and costs[lane.to] is some(onward) and lane.cost + onward <= here
        }
      }
    }
}

pub spec fn are_cheapest(network: Network, destination: Size, costs: [Size?]) -> Bool {
  are_reachable(network, destination, costs)
    and every lane in network.lanes { not is_shortcut(lane, costs) }
}
