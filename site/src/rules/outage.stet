// What can fail, and the network that's left when it does.
import ./paths { Lane, Network, are_in_order }
import ./plan { Plan }

pub type Outage = nothing | link(Size) | mast(Size)

// The ordinary day comes first, then each link alone, and then each mast.
pub fn outages_of(plan: Plan) -> List<Outage> {
  // Each is there once, and there are no others.
  claim result.size == 1 + plan.links.size + plan.masts.size
  claim result.all_distinct(outage => outage)
  claim every outage in result { is_outage_of(plan, outage) }

  claim result.first() == some(Outage.nothing)
  claim every place, outage in result { place_of(plan, outage) == place }
  claim every link in 0..plan.links.size { result.has(:link(link)) }
  claim every mast in 0..plan.masts.size { result.has(:mast(mast)) }

  var outages: List<Outage> = [:nothing]
  for link in 0..plan.links.size { outages.push(:link(link)) }
  for mast in 0..plan.masts.size { outages.push(:mast(mast)) }
  outages
}

// Where an outage comes among the bars.
pub spec fn place_of(plan: Plan, outage: Outage) -> Int {
  match outage {
    :nothing => 0
    :link(link) => 1 + link
    :mast(mast) => 1 + plan.links.size + mast
  }
}

pub spec fn is_outage_of(plan: Plan, outage: Outage) -> Bool {
  match outage {
    :nothing => true
    :link(link) => link < plan.links.size
    :mast(mast) => mast < plan.masts.size
  }
}

pub fn Outage.takes_down(self, plan: Plan, link: Size) -> Bool {
  // A link is never out unless it has failed itself, or one of its own masts has.
  claim if result {
    self == :link(link) or any mast in plan.links[link].masts { self == :mast(mast) }
  }

  // And it's always out if one of those has.
  claim if self == :link(link) { result }
  claim if plan.links.get(link) is some(found) {
    every mast in found.masts { result or self != :mast(mast) }
  }

  match self {
    :nothing => false
    :link(failed) => failed == link
    :mast(failed) => plan.links.get(link) is some(found) and found.masts.has(failed)
  }
}

// Each link has two lanes. The one from a to b has an even id, and the one back has the next.
pub fn link_of(lane_id: Size) -> Size { lane_id / 2 }

pub fn lane_of(plan: Plan, id: Size) -> Lane {
  require id < 2 * plan.links.size
  claim every i, link in plan.links {
    (if id == 2 * i {
      result == Lane { id, from: link.a, to: link.b, cost: link.cost }
    })
      and (if id == 2 * i + 1 {
        result == Lane { id, from: link.b, to: link.a, cost: link.cost }
      })
  }

  link = plan.links[link_of(id)]
  (from, to) = if id % 2 == 0 { (link.a, link.b) } else { (link.b, link.a) }
  Lane { id, from, to, cost: link.cost }
}

pub fn network_during(plan: Plan, outage: Outage) -> Network {
  claim result.router_count == plan.routers.size

  // It has both directions of every link that's working, and nothing else.
  claim every lane in result.lanes {
    lane.id < 2 * plan.links.size
      and lane == lane_of(plan, lane.id)
      and not outage.takes_down(plan, link_of(lane.id))
  }

  claim every id in 0..2 * plan.links.size {
    outage.takes_down(plan, link_of(id)) or result.lanes.has(lane_of(plan, id))
  }

  claim are_in_order(result.lanes)

  var lanes = List<Lane>()
  for id in 0..2 * plan.links.size {
    if not outage.takes_down(plan, link_of(id)) { lanes.push(lane_of(plan, id)) }
  }

  Network { router_count: plan.routers.size, lanes }
}
