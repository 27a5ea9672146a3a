// Routes all of a plan's traffic during one outage.
import ./flows { Delivery, Flow, Parts, deliver, is_delivery, parts_of, parts_per_grain }
import ./load_proofs { alone_is_part_of_all, carried }
import ./outage { Outage, link_of, network_during }
import ./paths { Network, are_in_order }
import ./plan { Demand, Plan }

// `loads` has the traffic on each lane, by its id. Routers don't know when a link is full, so a
// load may be over the link's capacity.
pub data Routing { outage: Outage, loads: List<Parts>, routed: Parts, cut_off: List<Demand> }

pub fn route(plan: Plan, outage: Outage) -> Routing {
  claim result.outage == outage and result.loads.size == 2 * plan.links.size

  // Each load is the sum of what the rules of routing send that way for each destination,
  // rounded to a grain.
  claim if deliver_all(network_during(plan, outage), plan.demands) returns deliveries {
    result.cut_off == deliveries.flat_map(delivery => delivery.cut_off)
      and every id, load in result.loads {
        is_rounded(load, deliveries.sum(delivery => carried(delivery.flows, id)))
      }
  }

  // Traffic never disappears from the totals.
  claim result.routed + result.cut_off.sum(parts_of) == plan.demands.sum(parts_of)

  // A link carries nothing, either way, while it's out or any mast that it hangs from is out.
  claim every i, link in plan.links {
    if outage == :link(i) or (outage is :mast(mast) and link.masts.has(mast)) {
      result.loads[2 * i] == 0 and result.loads[2 * i + 1] == 0
    }
  }

  deliveries = deliver_all(network_during(plan, outage), plan.demands)
  proof totals_agree(deliveries)
  prove every id in 0..2 * plan.links.size {
    if outage.takes_down(plan, link_of(id)) {
      deliveries.sum(delivery => carried(delivery.flows, id)) == 0
    }
  } by {
    unused_lane_is_empty(deliveries, id)
  }

  Routing {
    outage,
    loads: add_up(deliveries, 2 * plan.links.size).map(sum => rounded(sum)),
    routed: deliveries.sum(delivery => delivery.arrived),
    cut_off: deliveries.flat_map(delivery => delivery.cut_off),
  }
}

// The parts that ties leave over must not make a link that's exactly full look overloaded, or one
// tied link look fuller than another. A tie of n hops misplaces at most n / 4 parts, so 60 links
// and 30 destinations misplace at most 450, which is under half a grain.
fn rounded(sum: Parts) -> Parts {
  claim is_rounded(result, sum)

  if sum == 0 { return 0 }
  max((sum + parts_per_grain / 2) / parts_per_grain, 1) * parts_per_grain
}

// To the nearest grain, except that some traffic is never rounded to none.
pub spec fn is_rounded(load: Int, sum: Int) -> Bool {
  if 0 < 2 * sum < parts_per_grain {
    load == parts_per_grain
  } else {
    load % parts_per_grain == 0 and -parts_per_grain <= 2 * (sum - load) < parts_per_grain
  }
}

// The way that one demand takes, as if it were the only one.
pub fn trace_demand(plan: Plan, outage: Outage, demand: Demand) -> Delivery {
  require demand.from < plan.routers.size and demand.to < plan.routers.size
  claim terminates
  claim is_delivery(network_during(plan, outage), demand.to, [demand], result)
  claim result.arrived == if result.costs[demand.from] is none { 0 } else { parts_of(demand) }

  // It never crosses a link that's out.
  claim every flow in result.flows {
    flow.lane.id < 2 * plan.links.size and not outage.takes_down(plan, link_of(flow.lane.id))
  }

  // It's cut off just when the outage's totals say so, and is part of the load wherever it goes.
  claim if plan.demands.has(demand) and route(plan, outage) returns routing {
    routing.cut_off.has(demand) == (result.costs[demand.from] is none)
      and every flow in result.flows {
        load = routing.loads[flow.lane.id]
        flow.amount < load + parts_per_grain / 2 and (flow.amount == 0 or load > 0)
      }
  }

  network = network_during(plan, outage)
  alone = deliver(network, demand.to, [demand])
  prove if plan.demands.has(demand) and deliver_all(network, plan.demands) returns deliveries {
    is_part_of(deliveries, demand, alone)
  } by {
    if deliver_all(network, plan.demands) returns all {
      trace_is_part_of_all(network, plan.demands, all, demand, alone)
    }
  }

  alone
}

// What's shown of one demand. Each amount is rounded just as a load is, so the two can be compared.
pub fn followed_flows(plan: Plan, outage: Outage, demand: Demand) -> List<Flow> {
  require demand.from < plan.routers.size and demand.to < plan.routers.size
  claim if trace_demand(plan, outage, demand) returns way {
    result.size == way.flows.size and every i, flow in result {
      flow.lane == way.flows[i].lane and is_rounded(flow.amount, way.flows[i].amount)
    }
  }

  // Followed traffic is never more than a link's load.
  claim if plan.demands.has(demand) and route(plan, outage) returns routing {
    every flow in result { flow.amount <= routing.loads[flow.lane.id] }
  }

  trace_demand(plan, outage, demand).flows
    .map(flow => Flow { ..flow, amount: rounded(flow.amount) })
}

spec fn is_part_of(deliveries: [Delivery], demand: Demand, alone: Delivery) -> Bool {
  deliveries.flat_map(delivery => delivery.cut_off).has(demand)
      == (alone.costs.get(demand.from) == some(none))
    and every flow in alone.flows {
      flow.amount <= deliveries.sum(delivery => carried(delivery.flows, flow.lane.id))
    }
}

pub spec fn are_deliveries(network: Network, demands: [Demand], deliveries: [Delivery]) -> Bool {
  deliveries.size == network.router_count and every to, delivery in deliveries {
    is_delivery(network, to, demands.filter(demand => demand.to == to), delivery)
  }
}

proof fn trace_is_part_of_all(
  network: Network,
  demands: [Demand],
  deliveries: [Delivery],
  demand: Demand,
  alone: Delivery,
) {
  require are_in_order(network.lanes) and are_deliveries(network, demands, deliveries)
  require demands.has(demand) and demand.from < network.router_count
  require is_delivery(network, demand.to, [demand], alone)
  claim is_part_of(deliveries, demand, alone)

  all = deliveries[demand.to]
  alone_is_part_of_all(network, demand, alone, demands.filter(other => other.to == demand.to), all)
  prove every to, delivery in deliveries {
    delivery.cut_off.has(demand) == (to == demand.to and alone.costs[demand.from] is none)
  }

  prove every flow in alone.flows {
    carried(all.flows, flow.lane.id)
      <= deliveries.sum(delivery => carried(delivery.flows, flow.lane.id))
  }
}

pub fn deliver_all(network: Network, demands: [Demand]) -> List<Delivery> {
  require every demand in demands {
    demand.from < network.router_count and demand.to < network.router_count
  }

  claim result.size == network.router_count
  claim every to, delivery in result {
    is_delivery(network, to, demands.filter(demand => demand.to == to), delivery)
  }

  claim every delivery in result {
    every flow in delivery.flows { network.lanes.has(flow.lane) }
  }

  claim result.sum(accounted_for) == demands.sum(parts_of)

  var deliveries = List<Delivery>()
  for to in 0..network.router_count {
    invariant deliveries.sum(accounted_for)
      == demands.sum(demand => if demand.to < to { parts_of(demand) } else { 0 })

    deliveries.push(deliver(network, to, demands.filter(demand => demand.to == to)))
  }

  deliveries
}

fn add_up(deliveries: [Delivery], lane_count: Size) -> List<Parts> {
  claim result.size == lane_count
  claim every id, load in result {
    load == deliveries.sum(delivery => carried(delivery.flows, id))
  }

  var loads = List<Parts>.filled(lane_count, 0)
  for delivery in deliveries { add_flows(edit loads, delivery.flows) }
  loads
}

fn add_flows(edit loads: List<Parts>, flows: [Flow]) {
  claim loads.size == old loads.size
  claim every id, load in loads { load == (old loads)[id] + carried(flows, id) }

  for flow in flows { loads[flow.lane.id] += flow.amount }
}

spec fn accounted_for(delivery: Delivery) -> Int {
  delivery.arrived + delivery.cut_off.sum(parts_of)
}

proof fn totals_agree(deliveries: [Delivery]) {
  claim deliveries.sum(accounted_for)
    == deliveries.sum(delivery => delivery.arrived)
      + deliveries.flat_map(delivery => delivery.cut_off).sum(parts_of)
}

proof fn unused_lane_is_empty(deliveries: [Delivery], id: Int) {
  require every delivery in deliveries {
    every flow in delivery.flows { flow.lane.id != id }
  }

  claim deliveries.sum(delivery => carried(delivery.flows, id)) == 0
}
