import ./routing { route }
import ./sketch { DrawnDemand, DrawnLink, Few, demand, drawn_plan, microwave, sketch }

test "removing a router takes its links and traffic, and leaves the rest between the same routers" {
  var plan = sketch(
    4,
    [microwave(0, 1, 5), microwave(1, 2, 6), microwave(3, 0, 7), microwave(2, 3, 8)],
    [demand(1, 3, 10), demand(3, 0, 20), demand(2, 1, 30)],
  )
  plan.remove_router(1)
  expect plan.routers.map(router => "{router.name}") == ["A", "C", "D"]
  expect plan.links == [microwave(2, 0, 7), microwave(1, 2, 8)]
  expect plan.demands == [demand(2, 0, 20)]
}

test "removing a mast leaves its links on their other masts" {
  var plan = sketch(
    2,
    [microwave(0, 1, 5, masts: [0, 1, 2]), microwave(0, 1, 6, masts: [1])],
    [],
    mast_count: 3,
  )
  plan.remove_mast(1)
  expect plan.masts.map(mast => "{mast.name}") == ["Mast 1", "Mast 3"]
  expect plan.links == [microwave(0, 1, 5, masts: [0, 1]), microwave(0, 1, 6)]
}

test "removing one mast doesn't change what the other's failure does" (
  links: List<DrawnLink>,
  demands: List<DrawnDemand>,
  is_first: Bool,
) {
  before = drawn_plan(links, demands)
  (removed, kept) = if is_first { (0, 1) } else { (1, 0) }
  var after = copy before
  after.remove_mast(removed)
  expect after.masts == [before.masts[kept]]
  expect route(after, :mast(0)).loads == route(before, :mast(kept)).loads
}

// Each link and each demand, with the names of the routers at its ends.
fn by_name(plan: Plan) -> List<(Name, Name, Text)> {
  links = plan.links.map(it => (it.a, it.b, "{it.cost} {it.capacity} {json.encode(it.masts)}"))
  demands = plan.demands.map(it => (it.from, it.to, "{it.mbps} Mb/s"))
  (links + demands).map(((a, b, rest)) => (plan.routers[a].name, plan.routers[b].name, rest))
}

test "removing routers one after another leaves the rest joined by the same names" (
  links: List<DrawnLink>,
  demands: List<DrawnDemand>,
  picks: List<Few>,
) {
  var plan = drawn_plan(links, demands), expected = by_name(plan)
  for pick in picks.first_items(6) {
    index = pick % plan.routers.size
    gone = copy plan.routers[index].name
    expected.retain(((a, b, _)) => a != gone and b != gone)
    plan.remove_router(index)
    expect by_name(plan) == expected
  }
}

test "a link that's hung from a mast twice comes off at once" {
  var plan = sketch(2, [microwave(0, 1, 5)], [], mast_count: 1)
  plan.set_on_mast(0, 0, true)
  plan.set_on_mast(0, 0, true)
  expect plan.links[0].masts == [0]
  plan.set_on_mast(0, 0, false)
  expect plan.links[0].masts.is_empty()
}

test "traffic that's entered again replaces the old, in that direction only" {
  plan = sketch(2, [], [demand(0, 1, 10), demand(1, 0, 20), demand(0, 1, 30)])
  expect plan.demands == [demand(0, 1, 30), demand(1, 0, 20)]
}

test "a link or traffic needs two different routers" {
  expect sketch(2, [microwave(1, 1, 5)], []) fails Refusal.same_router
  expect sketch(2, [], [demand(0, 0, 5)]) fails Refusal.same_router
}

test "a plan fills up to its limits and no further" {
  _ = sketch(30, List.filled(60, microwave(0, 1, 5)), [], mast_count: 20)
  expect sketch(31, [], []) fails Refusal.too_many_routers
  expect sketch(2, List.filled(61, microwave(0, 1, 5)), []) fails Refusal.too_many_links
  expect sketch(2, [], [], mast_count: 21) fails Refusal.too_many_masts
}

test "a saved plan reads back, unless it has been made to break a rule" {
  plan = sketch(2, [microwave(0, 1, 5, masts: [0])], [demand(1, 0, 7)], mast_count: 1)
  saved = json.encode(plan)
  expect json.try_decode<Plan>(saved) == plan
  for (good, bad) in [
    (`"cost":5`, `"cost":0`),
    (`"cost":5`, `"cost":1.5`),
    (`"b":1`, `"b":2`),
    (`"masts":[0]`, `"masts":[1]`),
    (`"to":0`, `"to":1`),
    (`"mbps":7}`, `"mbps":7},{"from":1,"to":0,"mbps":8}`),
  ] {
    expect json.try_decode<Plan>(saved.replace(good, bad)) is none
  }
}
