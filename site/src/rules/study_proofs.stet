part of study

// No overload is fuller than its outage, and an outage that's over 100% has one that's as full.
proof fn overloads_reach_the_fullest(plan: Plan, study: Study) {
  require study_of(plan) returns _ and study == study_of(plan)
  claim every overload in study.overloads {
    any routing in study.routings {
      if outage_fullness(plan, routing) returns top { overload.fullness() <= top }
    }
  }

  claim every routing in study.routings {
    if outage_fullness(plan, routing) returns top and top > full {
      any overload in study.overloads { overload.fullness() == top }
    }
  }

  prove every overload in study.overloads {
    any routing in study.routings { is_overload_in(plan, routing, overload) }
  }

  prove every routing in study.routings {
    every overload in study.overloads {
      if is_overload_in(plan, routing, overload) and outage_fullness(plan, routing) returns top {
        overload.fullness() <= top
      }
    }
  } by {
    fullest_is_worst_overload(plan, routing, study.overloads)
  }

  prove every routing in study.routings {
    if outage_fullness(plan, routing) returns top and top > full {
      any overload in study.overloads { overload.fullness() == top }
    }
  } by {
    fullest_is_worst_overload(plan, routing, study.overloads)
  }
}

// If the fullest link of an outage is over 100%, it's that outage's worst overload.
proof fn fullest_is_worst_overload(plan: Plan, routing: Routing, overloads: [Overload]) {
  require routing.loads.size == 2 * plan.links.size
  require every overload: Overload {
    if is_overload_in(plan, routing, overload) { overloads.has(overload) }
  }

  claim if outage_fullness(plan, routing) returns top {
    every overload in overloads {
      if is_overload_in(plan, routing, overload) { overload.fullness() <= top }
    }
  }

  claim if outage_fullness(plan, routing) returns top and top > full {
    any overload in overloads { overload.fullness() == top }
  }

  prove every overload in overloads {
    if is_overload_in(plan, routing, overload) {
      overload.fullness() == lane_fullness(plan, routing, overload.lane)
    }
  }

  prove every lane, load in routing.loads {
    capacity = plan.links[link_of(lane)].capacity
    if lane_fullness(plan, routing, lane) > full {
      load > capacity * parts_per_mbps
        and overloads.has(Overload { outage: routing.outage, lane, load, capacity })
    }
  }
}
