import ./sketch { DrawnDemand, DrawnLink, demand, drawn_plan, link, sketch }
import ./study { full }

fn advise(plan: Plan, link: Size) -> (Int, List<Int>)? {
  change = try best_change(plan, study_of(plan).overloads, link)
  (change.cost, severity(change.overloads).map(fullness => fullness * 100 / full))
}

test "it finds the one cost that makes a tie" {
  // If the big link fails, the 160 Mb/s only fits when it's divided between the two small ones.
  plan =
    sketch(2, [link(0, 1, 1, capacity: 1000), link(0, 1, 20), link(0, 1, 37)], [demand(0, 1, 160)])
  expect advise(plan, 0) is none
  expect advise(plan, 1) == some((37, []))
  expect advise(plan, 2) == some((20, []))
}

test "of the costs that help as much, it picks the nearest" {
  plan = sketch(
    2,
    [link(0, 1, 1, capacity: 1000), link(0, 1, 20), link(0, 1, 37, capacity: 500)],
    [demand(0, 1, 400)],
  )
  expect advise(plan, 1) == some((38, []))
  expect advise(plan, 2) == some((19, []))
}

test "if the worst overload has no other way to go, the next is eased" {
  links = [
    link(0, 1, 1, capacity: 1000),
    link(0, 1, 20),
    link(0, 1, 37),
    link(2, 3, 1, capacity: 1000),
    link(2, 3, 2),
  ]
  plan = sketch(4, links, [demand(0, 1, 160), demand(2, 3, 500)])
  expect advise(plan, 1) == some((37, [500]))
  expect advise(plan, 4) is none
}

test "it won't ease a failure by overloading an ordinary day" {
  // A cost of 1 on the last link would bring the mast's failure down from 240% to 218%. But that
  // link would then be at 109% every day, unless it's a little larger.
  shared = List.filled(2, link(0, 1, 1, capacity: 1000, masts: [0])) + [link(0, 1, 1)]
  traffic = [demand(0, 1, 240)]
  expect advise(sketch(2, shared + [link(0, 1, 2, capacity: 55)], traffic, mast_count: 1), 3)
    is none
  expect advise(sketch(2, shared + [link(0, 1, 2, capacity: 60)], traffic, mast_count: 1), 3)?.0
    == 1
}

test "no cost that was skipped would have done better" (
  links: List<DrawnLink>,
  demands: List<DrawnDemand>,
  pick: u8,
) {
  plan = drawn_plan(links, demands)
  if plan.links.is_empty() { return }
  chosen = Int(pick) % plan.links.size
  now = study_of(plan).overloads
  ordinary_peak = severity(now.filter(overload => overload.outage == :nothing)).max() else 0

  // No path here costs more than 20, so every cost above 21 routes as 21 does.
  var mildest = severity(now)
  for cost in 1..=21 {
    after = study_of(with_cost(plan, chosen, cost)).overloads
    if after.any(it => it.outage == :nothing and it.fullness() > ordinary_peak) { continue }
    if severity(after) < mildest { mildest = severity(after) }
  }

  expect severity(best_change(plan, now, chosen)?.overloads else now) == mildest
}
