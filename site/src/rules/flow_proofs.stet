part of flows

// Adding up what every router sends and receives shows that only the destination keeps anything.
proof fn all_that_has_a_route_arrives(
  network: Network,
  destination: Size,
  demands: [Demand],
  costs: [Size?],
  flows: [Flow],
) {
  require are_cheapest(network, destination, costs)
  require every demand in demands { demand.from < costs.size }
  require flows.map(flow => flow.lane) == network.lanes.filter(lane => is_next_hop(lane, costs))
  require every router in 0..costs.size { passes_all_on(flows, demands, router) }
  claim has_in_hand(flows, demands, destination)
    == demands.sum(demand => if costs[demand.from] is none { 0 } else { parts_of(demand) })

  // Each router balances, so they all do together. Every flow is counted once as sent and once as
  // received, which leaves the traffic that entered equal to what the destination keeps.
  prove every router in 0..costs.size { is_balanced(flows, demands, costs, destination, router) }

  balanced_below(flows, demands, costs, destination, costs.size)
  prove received_below(flows, costs.size) == flows.sum(flow => flow.amount)
}

spec fn hop_count(flows: [Flow], router: Int) -> Int {
  flows.count(flow => flow.lane.from == router)
}

spec fn sent_below(flows: [Flow], limit: Int) -> Int {
  flows.sum(flow => if flow.lane.from < limit { flow.amount } else { 0 })
}

spec fn received_below(flows: [Flow], limit: Int) -> Int {
  flows.sum(flow => if flow.lane.to < limit { flow.amount } else { 0 })
}

spec fn routable_below(demands: [Demand], costs: [Size?], limit: Int) -> Int {
  demands.sum(demand => if demand.from < limit and costs.get(demand.from) != some(none) {
    parts_of(demand)
  } else {
    0
  })
}

// What comes in to a router, with its own traffic if it has a route, is what it sends or keeps.
spec fn is_balanced(
  flows: [Flow],
  demands: [Demand],
  costs: [Size?],
  destination: Int,
  router: Int,
) -> Bool {
  entering = if costs.get(router) == some(none) { 0 } else { own(demands, router) }
  kept = if router == destination { has_in_hand(flows, demands, router) } else { 0 }
  entering + received(flows, router) == sent(flows, router) + kept
}

proof fn balanced_below(
  flows: [Flow],
  demands: [Demand],
  costs: [Size?],
  destination: Size,
  limit: Size,
) {
  require every router in 0..limit { is_balanced(flows, demands, costs, destination, router) }
  claim routable_below(demands, costs, limit) + received_below(flows, limit)
    == sent_below(flows, limit)
      + (if destination < limit { has_in_hand(flows, demands, destination) } else { 0 })

  if limit > 0 {
    balanced_below(flows, demands, costs, destination, limit - 1)
    one_more_router(flows, demands, costs, limit - 1)
  }
}

proof fn one_more_router(flows: [Flow], demands: [Demand], costs: [Size?], router: Size) {
  claim sent_below(flows, router + 1) == sent_below(flows, router) + sent(flows, router)
  claim received_below(flows, router + 1) == received_below(flows, router) + received(flows, router)
  claim routable_below(demands, costs, router + 1)
    == routable_below(demands, costs, router)
      + (if costs.get(router) == some(none) { 0 } else { own(demands, router) })
}
