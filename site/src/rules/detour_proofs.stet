// What one link's cost does to the traffic for one destination. Each router takes the cheaper of
// its way through the link and its way round, so nothing changes until those two change places.
import ./flows { Delivery, is_delivery }
import ./load_proofs {
  Side, carried, carries_no_more, delivery_is_spread, has_hops_of, is_twin, is_within,
}
import ./path_proofs { distance, falls_by_at_most_the_cost }
import ./paths { Lane, Network, are_cheapest, are_in_order, is_next_hop }
import ./plan { Cost, Demand }

// The network without the link, and what it costs there to reach the destination and each of the
// link's ends. The link's own lanes are `forward` and `back`, whatever cost those have.
pub spec data Detours {
  network: Network,
  forward: Lane,
  back: Lane,
  to: Size,
  round: [Size?],
  to_a: [Size?],
  to_b: [Size?],
}

pub spec fn is_measured(detours: Detours) -> Bool {
  detours.back.from == detours.forward.to
    and detours.back.to == detours.forward.from
    and are_cheapest(detours.network, detours.to, detours.round)
    and are_cheapest(detours.network, detours.forward.from, detours.to_a)
    and are_cheapest(detours.network, detours.forward.to, detours.to_b)
}

// Whether a network is the detours, with the link put back at this cost.
pub spec fn has_link(network: Network, detours: Detours, cost: Cost) -> Bool {
  (forward, back) = (Lane { ..detours.forward, cost }, Lane { ..detours.back, cost })
  network.router_count == detours.network.router_count
    and network.lanes.has(forward)
    and network.lanes.has(back)
    and (every lane in detours.network.lanes { network.lanes.has(lane) })
    and every lane in network.lanes {
      lane == forward or lane == back or detours.network.lanes.has(lane)
    }
}

// What a router's way through the link costs, apart from the link itself.
pub spec fn through(detours: Detours, router: Int) -> Int {
  min(
    distance(detours.to_a, router) + distance(detours.round, detours.forward.to),
    distance(detours.to_b, router) + distance(detours.round, detours.forward.from),
  )
}

spec fn cheaper_way(detours: Detours, cost: Cost, router: Int) -> Int {
  min(distance(detours.round, router), cost + through(detours, router))
}

// Whether a router goes through the link at both costs, or round it at both.
pub spec fn keeps_its_way(detours: Detours, first: Cost, second: Cost, router: Int) -> Bool {
  tie = distance(detours.round, router) - through(detours, router)
  (first < tie and second < tie) or (first > tie and second > tie)
}

// If the traffic's own routers keep their ways, so do all that it passes, and so their next hops
// stay. Used both ways round, this shows that the loads are equal.
pub proof fn loads_stay(
  detours: Detours,
  demands: [Demand],
  first: (Cost, Network, Delivery),
  second: (Cost, Network, Delivery),
  id: Int,
) {
  require is_measured(detours)
  require has_link(first.1, detours, first.0) and has_link(second.1, detours, second.0)
  require are_in_order(first.1.lanes) and is_delivery(first.1, detours.to, demands, first.2)
  require are_in_order(second.1.lanes) and is_delivery(second.1, detours.to, demands, second.2)
  require every demand in demands { keeps_its_way(detours, first.0, second.0, demand.from) }
  claim carried(first.2.flows, id) <= carried(second.2.flows, id)

  delivery_is_spread(first.1, detours.to, demands, first.2)
  hops_stay(detours, first, second, demands)

  // A hop that only the second had would take a share, so the hops have to match both ways.
  hops_stay(detours, second, first, demands)
  carries_no_more(
    Side { flows: first.2.flows, demands },
    Side { flows: second.2.flows, demands },
    first.2.costs,
    router => keeps_its_way(detours, first.0, second.0, router),
    id,
  )
}

proof fn hops_stay(
  detours: Detours,
  first: (Cost, Network, Delivery),
  second: (Cost, Network, Delivery),
  demands: [Demand],
) {
  require is_measured(detours)
  require has_link(first.1, detours, first.0) and has_link(second.1, detours, second.0)
  require are_in_order(first.1.lanes) and is_delivery(first.1, detours.to, demands, first.2)
  require are_in_order(second.1.lanes) and is_delivery(second.1, detours.to, demands, second.2)
  claim has_hops_of(
    second.2.flows,
    first.2.flows,
    router => keeps_its_way(detours, first.0, second.0, router),
  )

  delivery_is_spread(first.1, detours.to, demands, first.2)
  delivery_is_spread(second.1, detours.to, demands, second.2)
  takes_the_cheaper_way(detours, first.0, first.1, first.2.costs)
  takes_the_cheaper_way(detours, second.0, second.1, second.2.costs)
  prove every x in first.2.flows {
    if keeps_its_way(detours, first.0, second.0, x.lane.from) {
      keeps_its_way(detours, first.0, second.0, x.lane.to)
        and any y in second.2.flows { is_twin(x.lane, y.lane) }
    }
  } by {
    twin = if detours.network.lanes.has(x.lane) {
      x.lane
    } else {
      Lane { ..x.lane, cost: second.0 }
    }

    hop_stays(detours, first.0, second.0, x.lane, twin)
    prove second.1.lanes.has(twin) and is_next_hop(twin, second.2.costs)
  }
}

spec fn begins_cheaper_way(detours: Detours, cost: Cost, lane: Lane) -> Bool {
  cheaper_way(detours, cost, lane.from) == lane.cost + cheaper_way(detours, cost, lane.to)
    and cheaper_way(detours, cost, lane.from) < 1 << 60
}

proof fn hop_stays(detours: Detours, first: Cost, second: Cost, lane: Lane, twin: Lane) {
  require is_measured(detours) and keeps_its_way(detours, first, second, lane.from)
  require begins_cheaper_way(detours, first, lane)
  require if detours.network.lanes.has(lane) {
    twin == lane
  } else {
    (lane == Lane { ..detours.forward, cost: first }
        or lane == Lane { ..detours.back, cost: first })
      and twin == Lane { ..lane, cost: second }
  }

  claim keeps_its_way(detours, first, second, lane.to) and begins_cheaper_way(detours, second, twin)
}

proof fn takes_the_cheaper_way(detours: Detours, cost: Cost, network: Network, costs: [Size?]) {
  require is_measured(detours) and has_link(network, detours, cost)
  require are_cheapest(network, detours.to, costs)
  claim every router in 0..network.router_count {
    distance(costs, router) == cheaper_way(detours, cost, router)
  }

  (a, b) = (detours.forward.from, detours.forward.to)

  prove every router in 0..network.router_count {
    cheaper_way(detours, cost, router) <= distance(costs, router)
  } by {
    falls_by_at_most_the_cost(
      network,
      detours.to,
      costs,
      at => cheaper_way(detours, cost, at),
      router,
    )
  }

  prove every router in 0..network.router_count {
    distance(costs, router) <= distance(detours.round, router)
      and distance(costs, router) <= distance(detours.to_a, router) + distance(costs, a)
      and distance(costs, router) <= distance(detours.to_b, router) + distance(costs, b)
  } by {
    falls_by_at_most_the_cost(
      detours.network,
      detours.to,
      detours.round,
      at => distance(costs, at),
      router,
    )
    falls_by_at_most_the_cost(detours.network, a, detours.to_a, at => distance(costs, at), router)
    falls_by_at_most_the_cost(detours.network, b, detours.to_b, at => distance(costs, at), router)
  }
}
