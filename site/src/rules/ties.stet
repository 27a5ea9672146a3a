// Narrows a link's 65,535 possible costs to the few that could route traffic differently.
import ./detour_proofs { Detours, has_link, is_measured, keeps_its_way, loads_stay }
import ./flows { Delivery }
import ./load_proofs { carried }
import ./outage { Outage, is_outage_of, lane_of, link_of, network_during, outages_of }
import ./paths { Lane, Network, are_cheapest, are_in_order, costs_to }
import ./plan { Cost, Demand, Link, Plan, with_cost }
import ./routing { are_deliveries, deliver_all, route }
import ./years_so_far { YearsSoFar }

part tie_proofs

// A demand's paths only change where the link's cost makes the way through it tie with the way
// round it. So the costs at each tie, and on either side, give every routing that there is. Those
// nearest to the present cost come first. Of the earlier years, only the ordinary day matters.
pub fn costs_worth_trying(years: YearsSoFar, link: Size) -> List<Cost> {
  require years.has_link(link)
  claim every cost: Cost { is_covered(years, link, result, cost) }

  plan = years.shown
  var ties = List<Int>()
  outages = outages_of(plan)
  for at, outage in outages {
    invariant every done in outages[..at] { has_every_tie(plan, link, done, ties) }

    ties += ties_during(plan, link, outage)
  }

  for at, past in years.earlier {
    invariant every outage in outages { has_every_tie(plan, link, outage, ties) }
    invariant every done in years.earlier[..at] { has_every_tie(done.plan, link, :nothing, ties) }

    ties += ties_during(past.plan, link, :nothing)
  }

  costs = costs_beside(ties, plan.links[link].cost)
  prove every outage: Outage {
    if is_outage_of(plan, outage) { has_every_tie(plan, link, outage, ties) }
  }

  prove every cost: Cost { is_covered(years, link, costs, cost) } by {
    is_covered_by_ties(years, link, ties, costs, cost)
  }

  costs
}

// Whether a cost routes as the present one does, or as one of those that are tried does.
pub spec fn is_covered(years: YearsSoFar, link: Size, tried: [Cost], cost: Cost) -> Bool {
  require years.has_link(link)

  plan = years.shown
  route_alike(plan, with_cost(plan, link, cost)) or any other in tried {
    route_alike(with_cost(plan, link, other), with_cost(plan, link, cost))
      and are_days_alike(years, link, other, cost)
  }
}

pub spec fn are_days_alike(years: YearsSoFar, link: Size, first: Cost, second: Cost) -> Bool {
  require years.has_link(link)

  every past in years.earlier {
    have_same_loads(with_cost(past.plan, link, first), with_cost(past.plan, link, second), :nothing)
  }
}

pub spec fn route_alike(a: Plan, b: Plan) -> Bool {
  every outage: Outage {
    if is_outage_of(a, outage) { have_same_loads(a, b, outage) }
  }
}

pub spec fn have_same_loads(a: Plan, b: Plan, outage: Outage) -> Bool {
  if route(a, outage) returns first and route(b, outage) returns second {
    first.loads == second.loads
  }
}

fn costs_beside(ties: [Int], present: Cost) -> List<Cost> {
  claim every tie in ties { has_those_beside(result, tie, present) }

  var costs = Set<Cost>()
  for at, tie in ties {
    invariant every done in ties[..at] {
      every cost: Cost {
        if done - 1 <= cost <= done + 1 { costs.has(cost) }
      }
    }

    for near in [tie - 1, tie, tie + 1] { costs.add(Cost.of(near) else continue) }
  }

  costs.keys().filter(cost => cost != present).sorted_by(cost => ((cost - present).abs(), cost))
}

fn ties_during(plan: Plan, link: Size, outage: Outage) -> List<Int> {
  proved require link < plan.links.size
  claim has_every_tie(plan, link, outage, result)

  if outage.takes_down(plan, link) {
    prove every first: Cost {
      every second: Cost {
        have_same_loads(with_cost(plan, link, first), with_cost(plan, link, second), outage)
      }
    } by {
      unused_cost_is_ignored(plan, link, outage, first, second)
    }

    return []
  }

  working = network_during(plan, outage)
  detours = Network { ..working, lanes: working.lanes.filter(lane => link_of(lane.id) != link) }
  costs = List.filled_by(detours.router_count, to => costs_to(detours, to))
  ties = tie_costs(plan.demands, costs, plan.links[link])
  prove every first: Cost {
    every second: Cost {
      if is_clear_of(ties, first, second) {
        have_same_loads(with_cost(plan, link, first), with_cost(plan, link, second), outage)
      }
    }
  } by {
    loads_change_only_at_ties(plan, link, outage, detours, costs, ties, first, second)
  }

  ties
}

// `costs` has what each router pays to reach each other without the link, by destination.
fn tie_costs(demands: [Demand], costs: [List<Size?>], link: Link) -> List<Int> {
  claim every demand in demands { has_ties_of(result, costs, demand, link) }

  var ties = List<Int>()
  for demand in demands {
    if tie_by(costs, demand, link.a, link.b) is some(tie) { ties.push(tie) }
    if tie_by(costs, demand, link.b, link.a) is some(tie) { ties.push(tie) }
  }

  ties
}

// The cost at which crossing the link in one direction is as cheap as going round it.
fn tie_by(costs: [List<Size?>], demand: Demand, entry: Size, exit: Size) -> Int? {
  round = try costs[demand.to][demand.from]
  before = try costs[entry][demand.from]
  after = try costs[demand.to][exit]
  round - before - after
}
