import ./plan { Mbps, Outlook }
import ./sketch {
  DrawnDemand, DrawnLink, Few, Small, demand, drawn_plan, microwave, sketch, upgraded,
  with_microwave,
}
import ./study { full }
import ./years { plan_in }

fn advise(plan: Plan, link: Size) -> (Int, List<Int>)? {
  change = try best_change(YearsSoFar(plan, []), study_of(plan).overloads, link)
  (change.cost, severity(change.overloads).map(fullness => fullness * 100 / full))
}

test "it finds the one cost that makes a tie" {
  // If the big link fails, the 160 Mb/s only fits when it's divided between the two small ones.
  plan = sketch(
    2,
    [microwave(0, 1, 1, capacity: 1000), microwave(0, 1, 20), microwave(0, 1, 37)],
    [demand(0, 1, 160)],
  )
  expect advise(plan, 0) is none
  expect advise(plan, 1) == some((37, []))
  expect advise(plan, 2) == some((20, []))
}

test "of the costs that help as much, it picks the nearest" {
  plan = sketch(
    2,
    [microwave(0, 1, 1, capacity: 1000), microwave(0, 1, 20), microwave(0, 1, 37, capacity: 500)],
    [demand(0, 1, 400)],
  )
  expect advise(plan, 1) == some((38, []))
  expect advise(plan, 2) == some((19, []))
}

test "if the worst overload has no other way to go, the next is eased" {
  links = [
    microwave(0, 1, 1, capacity: 1000),
    microwave(0, 1, 20),
    microwave(0, 1, 37),
    microwave(2, 3, 1, capacity: 1000),
    microwave(2, 3, 2),
  ]
  plan = sketch(4, links, [demand(0, 1, 160), demand(2, 3, 500)])
  expect advise(plan, 1) == some((37, [500]))
  expect advise(plan, 4) is none
}

test "it won't ease a failure by overloading an ordinary day" {
  // A cost of 1 on the last link would bring the mast's failure down from 240% to 218%. But that
  // link would then be at 109% every day, unless it's a little larger.
  shared = List.filled(2, microwave(0, 1, 1, capacity: 1000, masts: [0])) + [microwave(0, 1, 1)]
  traffic = [demand(0, 1, 240)]
  expect advise(sketch(2, shared + [microwave(0, 1, 2, capacity: 55)], traffic, mast_count: 1), 3)
    is none
  expect advise(
    sketch(2, shared + [microwave(0, 1, 2, capacity: 60)], traffic, mast_count: 1),
    3,
  )?.0 == 1
}

// Goes down both ordinary days, fullest first, until they differ or one of them ends.
fn is_harsher_day(after: [Overload], before: [Overload]) -> Bool {
  was = before.filter(it => it.outage == :nothing).map(it => it.fullness()).sorted().reversed()
  will_be = after.filter(it => it.outage == :nothing).map(it => it.fullness()).sorted().reversed()
  for place, fullness in will_be {
    if place == was.size { return true }
    if fullness != was[place] { return fullness > was[place] }
  }

  false
}

fn harms(plan: Plan, link: Size, cost: Cost) -> Bool {
  is_harsher_day(study_of(with_cost(plan, link, cost)).overloads, study_of(plan).overloads)
}

// Tries all of these costs, with none of the search's shortcuts, and expects the search to pick the
// same one: the mildest, and of those the nearest to the present cost.
fn expect_best_of(plan: Plan, link: Size, costs: [Int], earlier: [Plan] = []) {
  now = study_of(plan).overloads
  present = plan.links[link].cost

  var best = (severity(now), 0, Int(present))
  for cost in costs {
    after = study_of(with_cost(plan, link, cost)).overloads
    if is_harsher_day(after, now) or earlier.any(past => harms(past, link, cost)) { continue }
    tried = (severity(after), (cost - present).abs(), cost)
    if tried < best { best = tried }
  }

  change = best_change(YearsSoFar(plan, earlier), now, link)
  expect severity(change?.overloads else now) == best.0
  expect (change?.cost else present) == best.2
}

test "no cost that was skipped would have done better" (
  links: List<DrawnLink>,
  demands: List<DrawnDemand>,
  pick: u8,
) {
  plan = drawn_plan(links, demands)
  if plan.links.is_empty() { return }

  // No path here costs more than 20, so every cost above 21 routes as 21 does.
  expect_best_of(plan, Int(pick) % plan.links.size, List.filled_by(21, i => i + 1))
}

data CloseLink { a: Few, cost: Small, size: Small }

// Three routers with many ways between them, and a link elsewhere that's always the fullest.
fn crowded_plan(drawn: [CloseLink], sizes: [Small]) -> Plan {
  links = drawn.map(it => microwave(it.a % 3, (it.a + 1) % 3, it.cost, capacity: it.size * 25))
  traffic = List.filled_by(sizes.size, i => demand(i, (i + 1) % 3, sizes[i] * 46))
  sketch(5, links + [microwave(3, 4, 1)], traffic + [demand(3, 4, 5000)])
}

test "a link only gets more congested every day if one that was as full is relieved" (
  drawn: [CloseLink; 6],
  sizes: [Small; 2],
) {
  plan = crowded_plan(drawn, sizes)
  (now, before) = (study_of(plan).overloads, route(plan, :nothing).loads)
  for link in 0..drawn.size {
    expect_best_of(plan, link, List.filled_by(9, i => i + 1))
    change = best_change(YearsSoFar(plan, []), now, link) else continue
    after = route(with_cost(plan, link, change.cost), :nothing).loads
    for hurt in change.overloads {
      if hurt.outage != :nothing or after[hurt.lane] <= before[hurt.lane] { continue }
      expect now.any(
        was => was.outage == :nothing
          and was.fullness() >= hurt.fullness()
          and after[was.lane] < was.load
      )
    }
  }
}

// A cost is up to four of these, and 1 to 3 more. So the dearest is 65,535.
const quarter = 16_383

data DearLink { a: Corner, b: Corner, quarters: Quarters, more: More, size: Small }
type Corner = Int where 0 <= it <= 3
type Quarters = Int where 0 <= it <= 4
type More = Int where 1 <= it <= 3

test "nor would one when costs go up to the limit, and paths cost more than any link may" (
  drawn: [DearLink; 6],
  size: Small,
  pick: u8,
) {
  links = drawn.map(
    it => microwave(
      it.a,
      if it.a == it.b { (it.a + 1) % 4 } else { it.b },
      it.quarters * quarter + it.more,
      capacity: it.size * 25,
    )
  )
  plan = sketch(4, links, [demand(0, 1, size * 23), demand(3, 0, 46), demand(2, 1, 23)])

  // A path has at most three links, so two can only tie within 9 of a whole number of quarters.
  var costs = List<Int>()
  for quarters in 0..=4 {
    for cost in max(quarters * quarter - 10, 1)..=min(quarters * quarter + 10, 65_535) {
      costs.push(cost)
    }
  }

  expect_best_of(plan, Int(pick) % 6, costs)
}

// If the big link fails, the traffic takes link 1, or goes round by two links that cost this much.
fn with_way_round(cost: Int, capacity: Mbps) -> Plan {
  round = [
    microwave(0, 2, 40_000, capacity: capacity),
    microwave(2, 1, cost - 40_000, capacity: capacity),
  ]
  sketch(3, [microwave(0, 1, 1, capacity: 1000), microwave(0, 1, 20)][..] + round, [
    demand(0, 1, 160),
  ])
}

test "it goes up to a cost of 65,535 and no further" {
  // The traffic fits only if it's divided, which takes a tie.
  expect advise(with_way_round(65_535, 100), 1) == some((65_535, []))
  expect advise(with_way_round(65_536, 100), 1) is none

  // Half of it is still too much for link 1, so it's better to go past the tie if that's allowed.
  for (round, advice) in [(65_534, (65_535, List<Int>())), (65_535, (65_535, [160]))] {
    var plan = with_way_round(round, 500)
    plan.set_capacity(1, 50)
    expect advise(plan, 1) == advice
  }
}

test "it comes down from 65,535 to a cost of 1 and no further" {
  // Against another link that costs 1, a tie is the most that can be had.
  for (other, advice) in [(2, (1, List<Int>())), (1, (1, [160, 160, 106]))] {
    links = [
      microwave(0, 1, 1, capacity: 1000),
      microwave(0, 1, other, capacity: 50),
      microwave(0, 1, 65_535, capacity: 500),
    ]
    expect advise(sketch(2, links, [demand(0, 1, 160)]), 2) == advice
  }
}

test "it agrees with trying all 65,535 costs" {
  expect_best_of(with_way_round(65_535, 100), 1, List.filled_by(65_535, i => i + 1))
}

// The cost that's suggested for each link in one year.
fn costs_in(plan: Plan, year: Size) -> List<Cost?> {
  (shown, earlier) = (plan_in(plan, year), List.filled_by(year, past => plan_in(plan, past)))
  (years, now) = (YearsSoFar(shown, earlier), study_of(shown).overloads)
  List.filled_by(plan.links.size, link => best_change(years, now, link)?.cost)
}

test "a later year isn't eased by a cost that would overload a link today" {
  expect costs_in(with_microwave(40, 1), 2) == [none, none]
  expect costs_in(with_microwave(40, 2), 2) == [none, none]
  expect costs_in(with_microwave(60, 2), 2) == [some(2), some(1)]
}

test "where the best cost for a later year is barred, the next best is suggested" {
  // In Year 5, even half of the traffic overloads the cable. At a cost of 3 it takes none.
  expect costs_in(with_microwave(200, 2), 5) == [some(3), some(1)]
  expect costs_in(with_microwave(60, 2), 5) == [some(2), some(1)]
}

test "nor by one that would harm only a year in between" {
  // Half of the traffic is 45 today, and 54 in Year 1, when the cable alone is at 108%.
  expect costs_in(with_microwave(49, 2), 2) == [none, none]
  expect costs_in(with_microwave(49, 1), 2) == [some(2), some(1)]
}

test "in a later year, each link gets the best cost that spares every year up to it" (
  drawn: [CloseLink; 6],
  sizes: [Small; 2],
  upgrades: [Small; 3],
) {
  var today = crowded_plan(drawn, sizes)
  today.set_outlook(Outlook { growth: 30 })
  for i, year in upgrades {
    today.set_upgrade(i, upgraded(today.links[i], year, 400).upgrade)
  }

  earlier = List.filled_by(3, year => plan_in(today, year))
  for link in 0..drawn.size {
    expect_best_of(plan_in(today, 3), link, List.filled_by(9, i => i + 1), earlier: earlier)
  }
}
