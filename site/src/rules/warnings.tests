import ./plan { with_cost }
import ./sketch { DrawnDemand, DrawnLink, Small, demand, drawn_plan, link, sketch }
import ./study { full, study_of }

// Each warning's lane, and its two figures as percentages.
fn warned(plan: Plan, link: Size, cost: Small) -> List<(Int, Int, Int)> {
  warnings_of(route(plan, :nothing), study_of(with_cost(plan, link, cost)).overloads)
    .map(it => (Int(it.lane), it.was * 100 / full, it.will_be * 100 / full))
}

test "equally full links are in the plan's order, though the ranking goes by what spills" {
  links = [link(0, 1, 1), link(2, 0, 1), link(2, 1, 1, capacity: 200)]
  plan = sketch(3, links, [demand(0, 1, 120), demand(2, 1, 120)])
  expect warned(plan, 0, 3) == [(3, 0, 120), (4, 60, 120)]
}

test "there's no warning of a link that ends up exactly full, or as full as it was" {
  links = [link(0, 1, 1), link(0, 1, 2), link(1, 2, 1)]
  expect warned(sketch(3, links, [demand(0, 2, 200)]), 0, 2) == []
}

test "the warnings agree with routing the ordinary day before and after any change" (
  links: List<DrawnLink>,
  demands: List<DrawnDemand>,
  cost: Small,
) {
  plan = drawn_plan(links, demands)
  before = route(plan, :nothing)
  for link in 0..plan.links.size {
    changed = with_cost(plan, link, cost)
    var expected = List<Warning>()
    for lane, load in route(changed, :nothing).loads {
      capacity = plan.links[lane / 2].capacity
      if load <= max(capacity * parts_per_mbps, before.loads[lane]) { continue }
      (was, will_be) = (before.loads[lane].ceil_div(capacity), load.ceil_div(capacity))
      expected.insert(expected.count(it => it.will_be >= will_be), Warning { lane, was, will_be })
    }

    expect warnings_of(before, study_of(changed).overloads) == expected
  }
}
