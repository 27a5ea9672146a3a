// Moves all the traffic for one destination, hop by hop, as routers do.
import ./paths { Lane, Network, are_cheapest, costs_to, is_next_hop, next_hops }
import ./plan { Demand }

part flow_proofs

// Traffic is counted in whole parts, so that none is lost at a tie, and a link's load is rounded to
// whole grains. A grain is about a quarter of a bit per second. There are 10! of them in 1 Mb/s,
// which most ties divide with nothing left over.
pub const parts_per_grain = 1000
pub const parts_per_mbps = 3_628_800 * parts_per_grain

pub type Parts = Int where it >= 0

pub data Flow { lane: Lane, amount: Parts }

// What became of the traffic for one destination.
pub data Delivery { costs: List<Size?>, flows: List<Flow>, arrived: Parts, cut_off: List<Demand> }

pub fn parts_of(demand: Demand) -> Parts { demand.mbps * parts_per_mbps }

pub fn deliver(network: Network, destination: Size, demands: [Demand]) -> Delivery {
  proved require destination < network.router_count
  proved require every demand in demands { demand.from < network.router_count }
  claim is_delivery(network, destination, demands, result)

  // No traffic disappears, and none is made up.
  claim result.arrived + result.cut_off.sum(parts_of) == demands.sum(parts_of)

  costs = costs_to(network, destination)
  flows = spread(next_hops(network, costs), costs, demands)
  proof all_that_has_a_route_arrives(network, destination, demands, costs, flows)

  arrived = gathered(flows, demands, destination)
  cut_off = demands.filter(demand => costs[demand.from] is none)
  Delivery { costs, flows, arrived, cut_off }
}

// The rules of routing, for one destination.
pub spec fn is_delivery(
  network: Network,
  destination: Size,
  demands: [Demand],
  delivery: Delivery,
) -> Bool {
  (costs, flows) = (delivery.costs, delivery.flows)
  are_cheapest(network, destination, costs)
    // Traffic takes the next hops, and no other lanes.
    and flows.map(flow => flow.lane) == network.lanes.filter(lane => is_next_hop(lane, costs))
    and are_even(flows)
    and favors_the_first(flows)
    and (every router in 0..network.router_count { passes_all_on(flows, demands, router) })
    and delivery.arrived == has_in_hand(flows, demands, destination)
    and delivery.cut_off == demands.filter(demand => costs.get(demand.from) == some(none))
}

// A router's tied next hops get the same amount, but for one part that can't be divided.
pub spec fn are_even(flows: [Flow]) -> Bool {
  every a in flows {
    every b in flows {
      if a.lane.from == b.lane.from { a.amount <= b.amount + 1 }
    }
  }
}

// Such a part goes to the earlier hop, so the rules leave just one way to divide any amount.
pub spec fn favors_the_first(flows: [Flow]) -> Bool {
  every i in 0..flows.size {
    every j in 0..i {
      if flows[j].lane.from == flows[i].lane.from { flows[j].amount >= flows[i].amount }
    }
  }
}

// A router that has a next hop sends on its own traffic and all that it receives.
pub spec fn passes_all_on(flows: [Flow], demands: [Demand], router: Int) -> Bool {
  if any flow in flows { flow.lane.from == router } {
    sent(flows, router) == has_in_hand(flows, demands, router)
  }
}

pub spec fn sent(flows: [Flow], router: Int) -> Int {
  flows.sum(flow => if flow.lane.from == router { flow.amount } else { 0 })
}

pub spec fn received(flows: [Flow], router: Int) -> Int {
  flows.sum(flow => if flow.lane.to == router { flow.amount } else { 0 })
}

pub spec fn own(demands: [Demand], router: Int) -> Int {
  demands.sum(demand => if demand.from == router { parts_of(demand) } else { 0 })
}

pub spec fn has_in_hand(flows: [Flow], demands: [Demand], router: Int) -> Int {
  own(demands, router) + received(flows, router)
}

// Traffic only moves nearer, so if the farthest routers go first, each has heard from everyone
// before its turn.
fn spread(hops: [Lane], costs: [Size?], demands: [Demand]) -> List<Flow> {
  proved require every hop in hops {
    hop.from < costs.size and hop.to < costs.size and is_next_hop(hop, costs)
  }

  claim result.map(flow => flow.lane) == hops
  claim are_even(result) and favors_the_first(result)
  claim every router in 0..costs.size { passes_all_on(result, demands, router) }

  var flows = hops.map(lane => Flow { lane, amount: 0 })
  order = farthest_first(costs)
  for turn, router in order {
    invariant flows.size == hops.size and every i, flow in flows { flow.lane == hops[i] }
    invariant are_even(flows) and favors_the_first(flows)
    invariant every done in order[..turn] { passes_all_on(flows, demands, done) }

    divide(edit flows, router, gathered(flows, demands, router))
  }

  flows
}

fn farthest_first(costs: [Size?]) -> List<Int> {
  claim every router in 0..costs.size { result.has(router) }
  claim every router in result { 0 <= router < costs.size }
  claim every i in 0..result.size {
    every j in 0..i {
      (costs[result[j]] else 0) >= (costs[result[i]] else 0) and result[i] != result[j]
    }
  }

  costs.sorted_indexes((a, b) => (a else 0) > (b else 0))
}

fn gathered(flows: [Flow], demands: [Demand], router: Int) -> Parts {
  claim result == has_in_hand(flows, demands, router)

  demands.sum(demand => if demand.from == router { parts_of(demand) } else { 0 })
    + flows.sum(flow => if flow.lane.to == router { flow.amount } else { 0 })
}

// Shares an amount among a router's next hops. Any parts that are left over go one to each.
fn divide(edit flows: List<Flow>, router: Int, amount: Parts) {
  claim flows.size == old flows.size
  claim every i, flow in flows { flow.lane == (old flows)[i].lane }
  claim every i, flow in flows { flow.lane.from == router or flow == (old flows)[i] }
  claim if are_even(old flows) { are_even(flows) }
  claim if favors_the_first(old flows) { favors_the_first(flows) }
  claim if any flow in flows { flow.lane.from == router } { sent(flows, router) == amount }

  ties = flows.count(flow => flow.lane.from == router)
  if ties == 0 { return }

  share = amount / ties
  var left_over = amount % ties
  for at in 0..flows.size {
    invariant flows.size == old flows.size
    invariant every i, flow in flows { flow.lane == (old flows)[i].lane }
    invariant every i, flow in flows {
      if i >= at or flow.lane.from != router { flow == (old flows)[i] }
    }

    invariant every flow in flows[..at] {
      if flow.lane.from == router { share <= flow.amount <= share + 1 }
    }

    invariant every i in 0..at {
      if flows[i].lane.from == router {
        (left_over == 0 or flows[i].amount == share + 1) and every j in 0..i {
          flows[j].lane.from != router or flows[j].amount >= flows[i].amount
        }
      }
    }

    invariant 0 <= left_over <= hop_count((old flows)[at..], router)
    invariant sent(flows[..at], router) + left_over + share * hop_count((old flows)[at..], router)
      == amount

    if flows[at].lane.from != router { continue }
    extra = min(left_over, 1)
    flows[at].amount = share + extra
    left_over -= extra
  }
}
