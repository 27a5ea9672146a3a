// Compares two deliveries to one destination. If the second has at least the first's traffic, and
// the same next hops wherever that traffic goes, then each lane carries at least as much in it.
import ./flows {
  Delivery, Flow, are_even, favors_the_first, has_in_hand, is_delivery, own, received, sent,
}
import ./path_proofs { costs_are_unique }
import ./paths { Lane, Network, are_in_order, is_next_hop }
import ./plan { Demand }

pub spec fn carried(flows: [Flow], lane_id: Int) -> Int {
  flows.sum(flow => if flow.lane.id == lane_id { flow.amount } else { 0 })
}

// The same lane, though perhaps at another cost.
pub spec fn is_twin(a: Lane, b: Lane) -> Bool { a.id == b.id and a.from == b.from and a.to == b.to }

// What the rules of routing say of the flows, once the next hops are known.
pub spec fn is_spread(flows: [Flow], demands: [Demand]) -> Bool {
  are_by_id(flows) and are_even(flows) and favors_the_first(flows) and every flow in flows {
    sent(flows, flow.lane.from) == has_in_hand(flows, demands, flow.lane.from)
  }
}

pub spec fn are_by_id(flows: [Flow]) -> Bool {
  every i in 0..flows.size {
    every j in 0..i { flows[j].lane.id < flows[i].lane.id }
  }
}

// Each next hop in `a` from a router that's reached is one in `b` too, and leads to another such.
pub spec fn has_hops_of(b: [Flow], a: [Flow], reaches: fn(Int) -> Bool) -> Bool {
  every x in a {
    if reaches(x.lane.from) {
      reaches(x.lane.to) and any y in b { is_twin(x.lane, y.lane) }
    }
  }
}

pub proof fn delivery_is_spread(network: Network, to: Size, demands: [Demand], delivery: Delivery) {
  require are_in_order(network.lanes) and is_delivery(network, to, demands, delivery)
  claim is_spread(delivery.flows, demands)
  claim every flow in delivery.flows {
    network.lanes.has(flow.lane) and is_next_hop(flow.lane, delivery.costs)
  }

  claim every lane in network.lanes {
    if is_next_hop(lane, delivery.costs) {
      any flow in delivery.flows { flow.lane == lane }
    }
  }
}

pub spec data Side { flows: [Flow], demands: [Demand] }

// `reaches` is true of every router that a's traffic gets to, and `costs` are a's.
pub spec fn is_within(a: Side, b: Side, costs: [Size?], reaches: fn(Int) -> Bool) -> Bool {
  is_spread(a.flows, a.demands)
    and is_spread(b.flows, b.demands)
    and (every flow in a.flows { is_next_hop(flow.lane, costs) })
    and (every router in 0..costs.size { own(a.demands, router) <= own(b.demands, router) })
    and (every demand in a.demands { reaches(demand.from) })
    and has_hops_of(b.flows, a.flows, reaches)
    and has_hops_of(a.flows, b.flows, reaches)
}

pub proof fn carries_no_more(a: Side, b: Side, costs: [Size?], reaches: fn(Int) -> Bool, id: Int) {
  require is_within(a, b, costs, reaches)
  claim carried(a.flows, id) <= carried(b.flows, id)

  if a.flows.find_where(flow => flow.lane.id == id) is some(i) {
    hop_carries_no_more(a, b, costs, reaches, i)
  }
}

// One demand by itself has the same costs as it has among others, and asks no more of any lane.
pub proof fn alone_is_part_of_all(
  network: Network,
  demand: Demand,
  alone: Delivery,
  demands: [Demand],
  all: Delivery,
) {
  require are_in_order(network.lanes) and demands.has(demand) and demand.from < network.router_count
  require is_delivery(network, demand.to, [demand], alone)
  require is_delivery(network, demand.to, demands, all)
  claim alone.costs == all.costs
  claim every flow in alone.flows { flow.amount <= carried(all.flows, flow.lane.id) }

  costs_are_unique(network, demand.to, alone.costs, all.costs)
  delivery_is_spread(network, demand.to, [demand], alone)
  delivery_is_spread(network, demand.to, demands, all)
  a = Side { flows: alone.flows, demands: [demand] }
  b = Side { flows: all.flows, demands }
  prove is_within(a, b, alone.costs, _ => true)
  prove every i, flow in alone.flows { flow.amount <= carried(all.flows, flow.lane.id) } by {
    carries_no_more(a, b, alone.costs, _ => true, flow.lane.id)
    carried_by_one(alone.flows, i)
  }
}

pub proof fn carried_by_one(flows: [Flow], at: Int) {
  require are_by_id(flows) and 0 <= at < flows.size
  claim carried(flows, flows[at].lane.id) == flows[at].amount
}

spec fn is_matched(x: Flow, b: [Flow]) -> Bool {
  x.amount == 0 or any y in b { is_twin(x.lane, y.lane) and x.amount <= y.amount }
}

// This goes by induction from the farthest router, since traffic only moves nearer.
proof fn hop_carries_no_more(a: Side, b: Side, costs: [Size?], reaches: fn(Int) -> Bool, at: Int) {
  require is_within(a, b, costs, reaches) and 0 <= at < a.flows.size
  decreases (1 << 56) - (costs[a.flows[at].lane.from] else 0)
  claim is_matched(a.flows[at], b.flows)
  claim reaches(a.flows[at].lane.from) or a.flows[at].amount == 0

  x = a.flows[at]
  router = x.lane.from
  prove every i in 0..a.flows.size {
    if a.flows[i].lane.to == router {
      is_matched(a.flows[i], b.flows) and (reaches(router) or a.flows[i].amount == 0)
    }
  } by {
    hop_carries_no_more(a, b, costs, reaches, i)
  }

  if reaches(router) {
    sum_matched(a.flows, b.flows, flow => if flow.lane.to == router { flow.amount } else { 0 })

    // So the router has no more to pass on.
    prove received(a.flows, router) <= received(b.flows, router)
    if b.flows.find_where(y => is_twin(x.lane, y.lane)) is some(twin) {
      smaller_share(a.flows, b.flows, at, twin)
    }
  }
}

// If one of a router's hops got more in `a`, none of them could have got less.
proof fn smaller_share(a: [Flow], b: [Flow], i: Int, j: Int) {
  require 0 <= i < a.size and 0 <= j < b.size and is_twin(a[i].lane, b[j].lane)
  require are_by_id(a) and are_even(a) and favors_the_first(a)
  require are_by_id(b) and are_even(b) and favors_the_first(b)
  require every y in b {
    if y.lane.from == a[i].lane.from {
      any x in a { is_twin(x.lane, y.lane) }
    }
  }

  require sent(a, a[i].lane.from) <= sent(b, a[i].lane.from)
  claim a[i].amount <= b[j].amount

  router = a[i].lane.from
  if a[i].amount > b[j].amount {
    // Then the router would send more in `a` than in `b`, which it doesn't.
    prove every x in a {
      every y in b {
        if is_twin(x.lane, y.lane) and x.lane.from == router { y.amount <= x.amount }
      }
    }

    sum_matched(b.without(j), a.without(i), flow => if flow.lane.from == router {
      flow.amount
    } else {
      0
    })
  }
}

proof fn sum_matched(a: [Flow], b: [Flow], amount: fn(Flow) -> Int) {
  require are_by_id(a) and every y in b { amount(y) >= 0 }
  require every x in a {
    amount(x) == 0 or any y in b { y.lane.id == x.lane.id and amount(x) <= amount(y) }
  }

  decreases a.size
  claim a.sum(amount) <= b.sum(amount)

  if a.last() is some(x) {
    match b.find_where(y => y.lane.id == x.lane.id and amount(x) <= amount(y)) {
      some(at) => sum_matched(a[..a.size - 1], b.without(at), amount)
      none => sum_matched(a[..a.size - 1], b, amount)
    }
  }
}
