// Finding the warnings for any change of cost. ../card_warnings.tests has how they read on a card.
import ./sketch { DrawnDemand, DrawnLink, Small, demand, drawn_plan, microwave, sketch }

// Each warning's lane, and its two figures as percentages.
fn warned(plan: Plan, link: Size, cost: Small) -> List<(Int, Int, Int)> {
  warnings_of(YearsSoFar(plan, []), link, cost).daily
    .map(it => (Int(it.lane), it.rise.was * 100 / full, it.rise.will_be * 100 / full))
}

test "equally full links are in the plan's order, though the ranking goes by what spills" {
  links = [microwave(0, 1, 1), microwave(2, 0, 1), microwave(2, 1, 1, capacity: 200)]
  plan = sketch(3, links, [demand(0, 1, 120), demand(2, 1, 120)])
  expect warned(plan, 0, 3) == [(3, 0, 120), (4, 60, 120)]
}

test "there's no warning of a link that ends up exactly full, or as full as it was" {
  links = [microwave(0, 1, 1), microwave(0, 1, 2), microwave(1, 2, 1)]
  expect warned(sketch(3, links, [demand(0, 2, 200)]), 0, 2) == []
}

test "the warnings agree with routing the ordinary day before and after any change" (
  links: List<DrawnLink>,
  demands: List<DrawnDemand>,
  cost: Small,
) {
  plan = drawn_plan(links, demands)
  before = route(plan, :nothing)
  for link in 0..plan.links.size {
    changed = with_cost(plan, link, cost)
    var expected = List<DailyRise>()
    for lane, load in route(changed, :nothing).loads {
      capacity = plan.links[lane / 2].capacity
      if load <= max(capacity * parts_per_mbps, before.loads[lane]) { continue }
      (was, will_be) = (before.loads[lane].ceil_div(capacity), load.ceil_div(capacity))
      place = expected.count(it => it.rise.will_be >= will_be)
      expected.insert(place, DailyRise { lane, rise: Rise { year: 0, was, will_be } })
    }

    expect warnings_of(YearsSoFar(plan, []), link, cost) == Warnings { daily: expected }
  }
}

// Raising link 1 to 4 sends the traffic by link 2 whenever link 0 is out.
fn with_spare(capacity: Size, first_cost: Small = 1) -> Plan {
  links = [
    microwave(0, 1, first_cost, capacity: 1000),
    microwave(0, 1, 2, capacity: 150),
    microwave(0, 1, 3, capacity: capacity),
  ]
  sketch(2, links, [demand(0, 1, 120)])
}

fn figures(rise: Rise) -> (Int, Int, Int) {
  (rise.year, rise.was * 100 / full, rise.will_be * 100 / full)
}

test "the worst load's warning is of the earlier year that ends highest, and of equals the latest" {
  (capacities, warning) = each(
    ([100, 60, 80], some((1, 80, 200))),
    ([60, 60, 80], some((1, 80, 200))),
    ([60, 60, 60], some((2, 80, 200))),
    ([120, 120, 500], none),
  )
  earlier = capacities.map(capacity => with_spare(capacity))
  warnings = warnings_of(YearsSoFar(with_spare(10), earlier), 1, 4)
  expect warnings.worst.map(figures) == warning and warnings.daily == []
}

test "so is a direction's, among the earlier years and the one that's shown" {
  (capacities, warning) =
    each(([100, 60, 80], (1, 0, 200)), ([60, 60, 500], (1, 0, 200)), ([60, 100, 60], (2, 0, 200)))
  years = capacities.map(capacity => with_spare(capacity, first_cost: 4))
  warnings = warnings_of(YearsSoFar(years[2], years[..2]), 1, 4)
  expect warnings.daily.map(it => (Int(it.lane), figures(it.rise))) == [(4, warning)]
}
