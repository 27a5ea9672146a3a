// Fails each link and each mast in turn, and ranks what goes wrong.
import ./flows { Parts, parts_per_mbps }
import ./outage { Outage, is_outage_of, link_of, outages_of }
import ./plan { Mbps, Plan }
import ./routing { Routing, route }

part study_proofs

// A load as a share of a capacity, where `full` is 100%.
pub type Fullness = Int where it >= 0
pub const full = parts_per_mbps

// This rounds up, so that the slightest overload is more than full.
pub fn fullness_of(load: Parts, capacity: Mbps) -> Fullness {
  claim (result > full) == (load > capacity * parts_per_mbps)
  claim (result - 1) * capacity < load <= result * capacity

  load.ceil_div(capacity)
}

// One direction of a link that has more traffic than it can carry, during one outage.
pub data Overload { outage: Outage, lane: Size, load: Parts, capacity: Mbps }
  where load > capacity * parts_per_mbps

pub fn Overload.fullness(self) -> Fullness {
  claim result > full and (result - 1) * @capacity < @load <= result * @capacity

  fullness_of(@load, @capacity)
}

pub fn Overload.excess(self) -> Parts {
  claim result > 0 and @capacity * parts_per_mbps + result == @load

  @load - @capacity * parts_per_mbps
}

pub data Study { routings: List<Routing>, overloads: List<Overload> }

pub fn study_of(plan: Plan) -> Study {
  claim terminates
  claim if outages_of(plan) returns outages {
    result.routings.map(routing => routing.outage) == outages
  }

  claim every routing in result.routings { routing == route(plan, routing.outage) }
  claim is_permutation(
    result.overloads,
    result.routings.flat_map(routing => overloads_in(plan, routing)),
  )
  claim is_worst_first(result.overloads)

  // The page counts both lists, so neither has anything twice, or an outage that the plan doesn't.
  claim result.routings.size == 1 + plan.links.size + plan.masts.size
  claim result.routings.all_distinct(routing => routing.outage)
  claim every routing in result.routings { is_outage_of(plan, routing.outage) }
  claim result.overloads.all_distinct(overload => (overload.outage, overload.lane))
  claim every overload in result.overloads { is_outage_of(plan, overload.outage) }
  claim is_ranking_of(plan, result.overloads)

  routings = outages_of(plan).map(outage => route(plan, outage))
  found = overloads_in_all(plan, routings)
  prove every outage: Outage {
    if is_outage_of(plan, outage) {
      any routing in routings { routing.outage == outage }
    }
  }

  prove every overload: Overload { found.has(overload) == is_overload_of(plan, overload) }
  Study { routings, overloads: ranked(found) }
}

// Every overload that the plan has, once each, with the fullest first.
pub spec fn is_ranking_of(plan: Plan, ranking: [Overload]) -> Bool {
  is_part_of_ranking(plan, ranking)
    and (every outage: Outage {
      if is_outage_of(plan, outage) { route(plan, outage) returns _ }
    })
    and every overload: Overload {
      if is_overload_of(plan, overload) { ranking.has(overload) }
    }
}

pub spec fn is_part_of_ranking(plan: Plan, overloads: [Overload]) -> Bool {
  is_worst_first(overloads)
    and overloads.all_distinct(overload => (overload.outage, overload.lane))
    and every overload in overloads { is_overload_of(plan, overload) }
}

pub spec fn is_overload_of(plan: Plan, overload: Overload) -> Bool {
  is_outage_of(plan, overload.outage)
    and route(plan, overload.outage) returns _
    and if route(plan, overload.outage) returns routing { is_overload_in(plan, routing, overload) }
}

pub spec fn is_overload_in(plan: Plan, routing: Routing, overload: Overload) -> Bool {
  routing.outage == overload.outage
    and routing.loads.get(overload.lane) == overload.load
    and plan.links.get(link_of(overload.lane))?.capacity == overload.capacity
}

fn overloads_in_all(plan: Plan, routings: [Routing]) -> List<Overload> {
  proved require routings.all_distinct(routing => routing.outage)
  claim result == routings.flat_map(routing => overloads_in(plan, routing))
  claim result.all_distinct(overload => (overload.outage, overload.lane))
  claim every overload: Overload {
    result.has(overload) == any routing in routings { is_overload_in(plan, routing, overload) }
  }

  var overloads = List<Overload>()
  for routing in routings { overloads += overloads_in(plan, routing) }

  overloads
}

pub fn overloads_in(plan: Plan, routing: Routing) -> List<Overload> {
  // Every lane that's over its capacity is listed, and one that's exactly full isn't.
  claim every lane, load in routing.loads {
    (load > plan.links[link_of(lane)].capacity * parts_per_mbps)
      == any found in result { found.lane == lane }
  }

  claim every i in 0..result.size {
    every j in 0..i { result[j].lane < result[i].lane }
  }

  claim every found in result {
    found.outage == routing.outage
      and routing.loads.get(found.lane) == found.load
      and plan.links.get(link_of(found.lane))?.capacity == found.capacity
  }

  claim every overload: Overload {
    result.has(overload) == is_overload_in(plan, routing, overload)
  }

  var overloads = List<Overload>()
  for lane, load in routing.loads {
    capacity = plan.links[link_of(lane)].capacity
    if load > capacity * parts_per_mbps {
      overloads.push(Overload { outage: routing.outage, lane, load, capacity })
    }
  }

  overloads
}

// The fullest comes first. Of two that are as full, the one that spills more does.
pub fn ranked(overloads: [Overload]) -> List<Overload> {
  claim is_permutation(result, overloads) and is_worst_first(result)

  overloads.sorted_by(overload => (-overload.fullness(), -overload.excess()))
}

pub spec fn is_worst_first(overloads: [Overload]) -> Bool {
  every i in 0..overloads.size {
    every j in 0..i { overloads[j].fullness() >= overloads[i].fullness() }
  }
}

// The outages that cut off some traffic, with the one that cuts off the most first.
pub fn Study.cuts(self) -> List<Routing> {
  claim is_permutation(result, @routings.filter(routing => not routing.cut_off.is_empty()))
  claim every i in 1..result.size { result[i - 1].routed <= result[i].routed }

  @routings.filter(routing => not routing.cut_off.is_empty()).sorted_by(routing => routing.routed)
}

pub fn Study.during(self, outage: Outage) -> read Routing? {
  claim match result {
    some(found) => found.outage == outage and @routings.has(found)
    none => every routing in @routings { routing.outage != outage }
  }

  @routings.first_where(routing => routing.outage == outage)
}

// The fuller of a link's two directions.
pub fn link_fullness(plan: Plan, routing: Routing, link: Size) -> Fullness {
  require link < plan.links.size and routing.loads.size == 2 * plan.links.size
  spec forward = lane_fullness(plan, routing, 2 * link)
  spec back = lane_fullness(plan, routing, 2 * link + 1)
  claim result >= forward and result >= back and (result == forward or result == back)

  fullness_of(max(routing.loads[2 * link], routing.loads[2 * link + 1]), plan.links[link].capacity)
}

pub spec fn lane_fullness(plan: Plan, routing: Routing, lane: Int) -> Int {
  require 0 <= lane < routing.loads.size and routing.loads.size == 2 * plan.links.size

  routing.loads[lane].ceil_div(plan.links[lane / 2].capacity)
}

// How full the fullest link of one outage is.
pub fn outage_fullness(plan: Plan, routing: Routing) -> Fullness {
  require routing.loads.size == 2 * plan.links.size
  claim every lane in 0..routing.loads.size { lane_fullness(plan, routing, lane) <= result }
  claim result == 0
    or any lane in 0..routing.loads.size { lane_fullness(plan, routing, lane) == result }

  // An outage never looks safe while something overflows in it, or idle while traffic moves.
  claim (result > full) == any lane, load in routing.loads {
    load > plan.links[link_of(lane)].capacity * parts_per_mbps
  }

  claim (result == 0) == every load in routing.loads { load == 0 }

  List.filled_by(plan.links.size, link => link_fullness(plan, routing, link)).max() else 0
}

// The fullest that one link gets in any outage.
pub fn Study.worst_for(self, plan: Plan, link: Size) -> Fullness {
  require link < plan.links.size
  require @routings.all(routing => routing.loads.size == 2 * plan.links.size)
  claim every routing in @routings { link_fullness(plan, routing, link) <= result }
  claim result == 0 or any routing in @routings { link_fullness(plan, routing, link) == result }

  @routings.map(routing => link_fullness(plan, routing, link)).max() else 0
}

// The fullest that any link gets in any outage.
pub fn Study.worst(self, plan: Plan) -> Fullness {
  require @routings.all(routing => routing.loads.size == 2 * plan.links.size)
  claim every routing in @routings { outage_fullness(plan, routing) <= result }
  claim result == 0 or any routing in @routings { outage_fullness(plan, routing) == result }

  @routings.map(routing => outage_fullness(plan, routing)).max() else 0
}

// The same, for a plan that hasn't been studied yet.
pub fn worst_load(plan: Plan) -> Fullness {
  claim every worst: Fullness { is_worst_load(plan, worst) == (worst == result) }

  study = study_of(plan)
  proof overloads_reach_the_fullest(plan, study)
  study.worst(plan)
}

pub spec fn is_worst_load(plan: Plan, worst: Fullness) -> Bool {
  if study_of(plan) returns study {
    (every routing in study.routings { outage_fullness(plan, routing) <= worst })
      and (any routing in study.routings { outage_fullness(plan, routing) == worst })
      // If it's over 100%, it's the worst overload.
      and (every overload in study.overloads { overload.fullness() <= worst })
      and if worst > full {
        any overload in study.overloads { overload.fullness() == worst }
      }
  }
}
