// What a suggestion costs on an ordinary day. One that's allowed may still move traffic from a far
// fuller link onto another.
import ./advice { on_ordinary_day }
import ./flows { Parts, parts_per_mbps }
import ./outage { link_of }
import ./plan { Plan }
import ./routing { Routing, route }
import ./study { Fullness, Overload, fullness_of, is_ranking_of }

// One direction of a link, and how full it is on an ordinary day, before and after a change.
pub data Warning { lane: Size, was: Fullness, will_be: Fullness }

// `ordinary` is the ordinary day as it stands, and `after` is the changed plan's ranking.
pub fn warnings_of(ordinary: Routing, after: [Overload]) -> List<Warning> {
  require after.all(overload => overload.lane < ordinary.loads.size)

  claim every changed: Plan {
    if is_ranking_of(changed, after) and route(changed, :nothing) returns day {
      are_warnings_between(changed, ordinary.loads, day.loads, result)
    }
  }

  // The fullest comes first, and those that are as full are in the order of the plan's links.
  claim every i in 0..result.size {
    every j in 0..i {
      result[j].will_be > result[i].will_be
        or (result[j].will_be == result[i].will_be and result[j].lane <= result[i].lane)
    }
  }

  warnings = on_ordinary_day(after)
    .filter(overload => overload.load > ordinary.loads[overload.lane])
    .map(overload => Warning {
      lane: overload.lane,
      was: fullness_of(ordinary.loads[overload.lane], overload.capacity),
      will_be: overload.fullness(),
    })
    .sorted_by(warning => (-warning.will_be, warning.lane))

  prove every overload in after {
    if overload.outage == :nothing and overload.load > ordinary.loads[overload.lane] {
      any warning in warnings { warning.lane == overload.lane }
    }
  }

  prove every changed: Plan {
    if is_ranking_of(changed, after) and route(changed, :nothing) returns day {
      every lane, load in day.loads {
        capacity = changed.links[link_of(lane)].capacity
        if load > capacity * parts_per_mbps {
          after.has(Overload { outage: :nothing, lane, load, capacity })
        }
      }
    }
  }

  warnings
}

// There's a warning for each direction that ends up overloaded and fuller, and for no other. Its
// figures are that direction's own.
pub spec fn are_warnings_between(
  plan: Plan,
  before: [Parts],
  after: [Parts],
  warnings: [Warning],
) -> Bool {
  require after.size == 2 * plan.links.size

  (every lane, load in after {
    capacity = plan.links[link_of(lane)].capacity
    if before.get(lane) is some(was) and load > was and load > capacity * parts_per_mbps {
      any warning in warnings { warning.lane == lane }
    }
  })
    and every warning in warnings {
      before.get(warning.lane) is some(was)
        and after.get(warning.lane) is some(load)
        and plan.links.get(link_of(warning.lane)) is some(link)
        and load > was
        and load > link.capacity * parts_per_mbps
        and warning.was == fullness_of(was, link.capacity)
        and warning.will_be == fullness_of(load, link.capacity)
    }
}
