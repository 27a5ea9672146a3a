// Narrows a link's 65,535 possible costs to the few that could route traffic differently.
import ./outage { link_of, network_during, outages_of }
import ./paths { Network, costs_to }
import ./plan { Cost, Link, Plan }

// A demand's paths only change where the link's cost makes the way through it tie with the way
// round it. So the costs at each tie, and on either side, give every routing that there is. Those
// nearest to the present cost come first.
pub fn costs_worth_trying(plan: Plan, link: Size) -> List<Cost> {
  var costs = Set<Cost>()
  for outage in outages_of(plan) {
    if outage.takes_down(plan, link) { continue }
    var detours = network_during(plan, outage)
    detours.lanes.retain(lane => link_of(lane.id) != link)
    for tie in tie_costs(plan, detours, plan.links[link]) {
      for near in tie - 1..=tie + 1 { costs.add(Cost.of(near) else continue) }
    }
  }

  present = plan.links[link].cost
  costs.keys().filter(cost => cost != present).sorted_by(cost => ((cost - present).abs(), cost))
}

// `detours` is the network without the link.
fn tie_costs(plan: Plan, detours: Network, link: Link) -> List<Int> {
  costs = List.filled_by(detours.router_count, to => costs_to(detours, to))
  var ties = List<Int>()
  for demand in plan.demands {
    round = costs[demand.to][demand.from] else continue
    for (entry, exit) in [(link.a, link.b), (link.b, link.a)] {
      before = costs[entry][demand.from] else continue
      after = costs[demand.to][exit] else continue
      ties.push(round - before - after)
    }
  }

  ties
}
