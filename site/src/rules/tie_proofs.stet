part of ties

spec fn is_clear_of(ties: [Int], first: Int, second: Int) -> Bool {
  every tie in ties { tie < min(first, second) or tie > max(first, second) }
}

// In this outage, two costs give the same loads unless one of these ties is at or between them.
spec fn has_every_tie(plan: Plan, link: Size, outage: Outage, ties: [Int]) -> Bool {
  require link < plan.links.size

  every first: Cost {
    every second: Cost {
      if is_clear_of(ties, first, second) {
        have_same_loads(with_cost(plan, link, first), with_cost(plan, link, second), outage)
      }
    }
  }
}

spec fn has_those_beside(costs: [Cost], tie: Int, present: Cost) -> Bool {
  every cost: Cost {
    if tie - 1 <= cost <= tie + 1 and cost != present { costs.has(cost) }
  }
}

spec fn has_ties_of(ties: [Int], costs: [List<Size?>], demand: Demand, link: Link) -> Bool {
  has_tie(ties, costs, demand, link.a, link.b) and has_tie(ties, costs, demand, link.b, link.a)
}

spec fn has_tie(ties: [Int], costs: [List<Size?>], demand: Demand, entry: Int, exit: Int) -> Bool {
  if cost_between(costs, demand.from, demand.to) is some(round)
      and cost_between(costs, demand.from, entry) is some(before)
      and cost_between(costs, exit, demand.to) is some(after) {
    ties.has(round - before - after)
  }
}

spec fn cost_between(costs: [List<Size?>], from: Int, to: Int) -> Size? {
  if 0 <= to < costs.size and 0 <= from < costs[to].size { costs[to][from] } else { none }
}

// Steps from a cost toward the present one, and stops at a tie or just before one.
spec fn stand_in(ties: [Int], present: Cost, cost: Cost) -> Cost {
  decreases (cost - present).abs()
  claim result == cost or is_clear_of(ties, result, cost)
  claim result == present or any tie in ties { tie - 1 <= result <= tie + 1 }

  if cost == present { return cost }
  next = if cost < present { cost + 1 } else { cost - 1 }
  if ties.has(cost) or ties.has(next) { cost } else { stand_in(ties, present, next) }
}

proof fn is_covered_by_ties(years: YearsSoFar, link: Size, ties: [Int], costs: [Cost], cost: Cost) {
  spec plan = years.shown

  require years.has_link(link)
  require every past in years.earlier { has_every_tie(past.plan, link, :nothing, ties) }
  require every outage: Outage {
    if is_outage_of(plan, outage) { has_every_tie(plan, link, outage, ties) }
  }

  require every tie in ties { has_those_beside(costs, tie, plan.links[link].cost) }

  claim is_covered(years, link, costs, cost)

  other = stand_in(ties, plan.links[link].cost, cost)
  prove route_alike(with_cost(plan, link, other), with_cost(plan, link, cost))
  prove with_cost(plan, link, plan.links[link].cost) == plan
  prove other == plan.links[link].cost or costs.has(other)
}

// The network that has both directions of every working link, except perhaps for one link.
spec fn has_all_but(network: Network, plan: Plan, outage: Outage, link: Int) -> Bool {
  network.router_count == plan.routers.size
    and (every lane in network.lanes {
      lane.id < 2 * plan.links.size
        and lane == lane_of(plan, lane.id)
        and link_of(lane.id) != link
        and not outage.takes_down(plan, link_of(lane.id))
    })
    and every id in 0..2 * plan.links.size {
      link_of(id) == link
        or outage.takes_down(plan, link_of(id))
        or network.lanes.has(lane_of(plan, id))
    }
}

proof fn only_its_lanes_change(plan: Plan, link: Size, outage: Outage, cost: Cost) {
  require link < plan.links.size

  spec changed = with_cost(plan, link, cost)
  claim every id in 0..2 * plan.links.size {
    outage.takes_down(changed, link_of(id)) == outage.takes_down(plan, link_of(id))
      and lane_of(changed, id)
        == if link_of(id) == link { Lane { ..lane_of(plan, id), cost } } else { lane_of(plan, id) }
  }
}

proof fn unused_cost_is_ignored(plan: Plan, link: Size, outage: Outage, first: Cost, second: Cost) {
  require link < plan.links.size and outage.takes_down(plan, link)
  claim have_same_loads(with_cost(plan, link, first), with_cost(plan, link, second), outage)

  only_its_lanes_change(plan, link, outage, first)
  only_its_lanes_change(plan, link, outage, second)
  if network_during(with_cost(plan, link, first), outage) returns a
      and network_during(with_cost(plan, link, second), outage) returns b {
    prove every lane in a.lanes { b.lanes.has(lane) }
    same_members_sorted(a.lanes, b.lanes, (x, y) => x.id < y.id)
  }
}

spec fn detours_to(
  plan: Plan,
  link: Size,
  network: Network,
  costs: [List<Size?>],
  to: Size,
) -> Detours {
  require link < plan.links.size and to < costs.size and costs.size == plan.routers.size

  Detours {
    network,
    forward: lane_of(plan, 2 * link),
    back: lane_of(plan, 2 * link + 1),
    to,
    round: costs[to],
    to_a: costs[plan.links[link].a],
    to_b: costs[plan.links[link].b],
  }
}

proof fn link_is_put_back(
  plan: Plan,
  link: Size,
  outage: Outage,
  cost: Cost,
  detours: Detours,
  network: Network,
) {
  require link < plan.links.size and not outage.takes_down(plan, link)
  require has_all_but(detours.network, plan, outage, link)
  require detours.forward == lane_of(plan, 2 * link) and detours.back == lane_of(plan, 2 * link + 1)
  require has_all_but(network, with_cost(plan, link, cost), outage, -1)
  claim has_link(network, detours, cost)
}

proof fn loads_change_only_at_ties(
  plan: Plan,
  link: Size,
  outage: Outage,
  detours: Network,
  costs: [List<Size?>],
  ties: [Int],
  first: Cost,
  second: Cost,
) {
  require link < plan.links.size and not outage.takes_down(plan, link)
  require has_all_but(detours, plan, outage, link) and costs.size == plan.routers.size
  require every to, each in costs { are_cheapest(detours, to, each) }
  require every demand in plan.demands { has_ties_of(ties, costs, demand, plan.links[link]) }
  require is_clear_of(ties, first, second)
  claim have_same_loads(with_cost(plan, link, first), with_cost(plan, link, second), outage)

  if network_during(with_cost(plan, link, first), outage) returns a
      and network_during(with_cost(plan, link, second), outage) returns b
      and deliver_all(a, plan.demands) returns in_a
      and deliver_all(b, plan.demands) returns in_b {
    prove every to in 0..costs.size { carry_the_same(in_a[to], in_b[to]) } by {
      ways = detours_to(plan, link, detours, costs, to)
      demands = plan.demands.filter(demand => demand.to == to)
      link_is_put_back(plan, link, outage, first, ways, a)
      link_is_put_back(plan, link, outage, second, ways, b)
      prove every demand in demands { keeps_its_way(ways, first, second, demand.from) } by {
        no_tie_is_missed(ways, costs, ties, demand, first, second)
      }

      prove every id: Int { carried(in_a[to].flows, id) == carried(in_b[to].flows, id) } by {
        loads_stay(ways, demands, (first, a, in_a[to]), (second, b, in_b[to]), id)
        loads_stay(ways, demands, (second, b, in_b[to]), (first, a, in_a[to]), id)
      }
    }

    prove every id in 0..2 * plan.links.size {
      in_a.sum(delivery => carried(delivery.flows, id))
        == in_b.sum(delivery => carried(delivery.flows, id))
    }
  }
}

spec fn carry_the_same(a: Delivery, b: Delivery) -> Bool {
  every id: Int { carried(a.flows, id) == carried(b.flows, id) }
}

proof fn no_tie_is_missed(
  ways: Detours,
  costs: [List<Size?>],
  ties: [Int],
  demand: Demand,
  first: Cost,
  second: Cost,
) {
  spec (a, b) = (ways.forward.from, ways.forward.to)

  require costs.get(demand.to) == ways.round
    and costs.get(a) == ways.to_a
    and costs.get(b) == ways.to_b
  require has_tie(ties, costs, demand, a, b) and has_tie(ties, costs, demand, b, a)
  require is_clear_of(ties, first, second)

  claim keeps_its_way(ways, first, second, demand.from)
}
