import ./forecast { forecast_of }
import ./outage { outages_of }
import ./plan { Medium, Outlook }
import ./routing { route }
import ./sizes { sizes_of }
import ./sketch {
  DrawnDemand, DrawnLink, DrawnYears, cable, demand, growing_plan, microwave, one_link, satellite,
  sketch, upgraded,
}
import ./study { full }
import ./years { plan_in }

fn rows_of(plan: Plan) -> List<Purchase> { to_buy(plan, forecast_of(plan)) }

// Each row's link, year, whole percentage and need.
fn summary(plan: Plan) -> List<(Int, Int, Int, Int)> {
  rows_of(plan).map(it => (Int(it.link), Int(it.due), it.fullness * 100 / full, it.need))
}

fn booked(plan: Plan, rows: [Purchase]) -> Plan {
  var after = copy plan
  book(edit after, rows)
  after
}

test "a link is due in the first year over the limit, and an upgrade never gets later or smaller" {
  (plain, undersea) = (microwave(0, 1, 1), cable(0, 1, 1))
  for (before, row, after) in [
    (plain, (0, 2, 100, 157), upgraded(plain, 2, 200)),
    (upgraded(plain, 3, 500), (0, 2, 100, 157), upgraded(plain, 2, 500)),
    (upgraded(plain, 1, 130), (0, 3, 96, 157), upgraded(plain, 1, 200)),
    (upgraded(plain, 9, 20), (0, 2, 100, 157), upgraded(plain, 2, 200)),
    (upgraded(plain, 3, 170), (0, 2, 100, 157), upgraded(plain, 2, 200)),
    (undersea, (0, 2, 100, 157), upgraded(undersea, 2, 1000)),
    (upgraded(undersea, 1, 130), (0, 3, 96, 157), upgraded(undersea, 1, 1000)),
  ] {
    plan = one_link(before)
    expect summary(plan) == [row] and booked(plan, rows_of(plan)).links == [after]
  }

  expect summary(one_link(upgraded(plain, 2, 157))) == []
}

test "a link that's due today has its own capacity raised, and keeps its upgrade" {
  plan = one_link(upgraded(cable(0, 1, 1, capacity: 79), 2, 120))
  expect summary(plan) == [(0, 0, 81, 157)]
  expect booked(plan, rows_of(plan)).links == [upgraded(cable(0, 1, 1, capacity: 1000), 2, 120)]
}

test "a need of 100,000 Mb/s can be booked, and one that's larger can't" {
  plan = sketch(3, [cable(0, 1, 1), cable(0, 2, 1)], [demand(0, 1, 80_001), demand(0, 2, 80_000)])
  expect rows_of(plan).map(row => row.need) == [100_002, 100_000]
  expect booked(plan, rows_of(plan)).links.map(it => it.capacity) == [100, 100_000]
}

test "a need above the largest size of its kind isn't booked, today or later" {
  (before, fits, largest) = each((microwave(0, 1, 1), 1600, 2000), (satellite(0, 1, 1), 3200, 4000))
  plan = sketch(2, [before], [demand(0, 1, fits)])
  expect booked(plan, rows_of(plan)).links[0].capacity == largest

  too_much = sketch(
    2,
    [before],
    [each(demand(0, 1, fits + 1), demand(0, 1, 80, growth: 100))],
    outlook: Outlook { years: 6 },
  )
  expect rows_of(too_much).map(row => Int(row.order)) == [largest]
  expect booked(too_much, rows_of(too_much)) == too_much
}

test "a need above the largest size is booked if a larger upgrade then clears the row" {
  // The link needs 1,280, 1,600, 2,000 and 2,500.
  (thin, thick) = (microwave(0, 1, 1), microwave(0, 1, 1, capacity: 1300))
  for (before, after, rows_left) in [
    (upgraded(thick, 3, 2500), upgraded(thick, 1, 2500), 0),
    (upgraded(thick, 3, 2499), upgraded(thick, 3, 2499), 1),
    (upgraded(thin, 3, 2500), upgraded(microwave(0, 1, 1, capacity: 2000), 3, 2500), 0),
    (upgraded(thin, 4, 2500), upgraded(thin, 4, 2500), 1),
  ] {
    plan = sketch(2, [before], [demand(0, 1, 1024)], outlook: Outlook { growth: 25, years: 3 })
    changed = booked(plan, rows_of(plan))
    expect changed.links == [after] and rows_of(changed).size == rows_left
    expect rows_of(changed).all(row => row.order == 2000 and row.remedy is not :bring_forward(_))
  }
}

test "links that a tie leaves exactly at the limit aren't listed" {
  eleven = List.filled(11, microwave(0, 1, 1)) + [microwave(1, 2, 1, capacity: 1000)]
  outlook = Outlook { limit: 77 }

  // With one link out, the other ten share the traffic.
  expect summary(sketch(3, eleven, [demand(0, 1, 333), demand(0, 2, 437)], outlook: outlook)) == []
  expect rows_of(sketch(3, eleven, [demand(0, 1, 333), demand(0, 2, 438)], outlook: outlook))
      .map(row => row.link)
    == List.filled_by(11, i => i)
}

// The slow model routes each year afresh, and counts up to each need.
data Seen { year: Int, outage: Outage, load: Int, capacity: Int }

fn all_seen(plan: Plan, link: Size) -> List<Seen> {
  var seen = List<Seen>()
  for year in 0..=plan.outlook.years {
    typed = plan_in(plan, year)
    for outage in outages_of(typed) {
      for load in route(typed, outage).loads[2 * link..2 * link + 2] {
        seen.push(Seen { year, outage, load, capacity: typed.links[link].capacity })
      }
    }
  }

  seen
}

fn is_over(seen: Seen, capacity: Int, plan: Plan) -> Bool {
  seen.load * 100 > capacity * parts_per_mbps * plan.outlook.limit
}

fn once_booked(before: Link, due: Int, order: Int, seen: Seen) -> Int {
  if seen.year < due { return seen.capacity }
  brought_forward = if due == 0 { 0 } else { before.upgrade?.capacity else 0 }
  max(seen.capacity, max(order, brought_forward))
}

fn slow_rows(plan: Plan) -> List<Purchase> {
  var rows = List<Purchase>()
  for link in 0..plan.links.size {
    seen = all_seen(plan, link)
    var worst = copy (seen.first_where(it => is_over(it, it.capacity, plan)) else continue)
    for each in seen {
      if each.year == worst.year and each.load > worst.load { worst = each }
    }

    var need = 1
    for each in seen {
      while is_over(each, need, plan) { need += 1 }
    }

    sizes = sizes_of(plan.links[link].medium)
    size = sizes.filter(it => it >= need).min() else sizes.max() else panic("nothing is sold")

    (due, fullness) = (worst.year, worst.load.ceil_div(worst.capacity))
    place = rows.count(it => it.due < due or (it.due == due and it.fullness >= fullness))
    can_be_booked =
      not seen.any(it => is_over(it, once_booked(plan.links[link], due, size, it), plan))

    var order = size, remedy: Remedy = if can_be_booked { :buy } else { :another_link }
    if can_be_booked and plan.links[link].upgrade is some(own) and 0 < due < own.year {
      if max(own.capacity, size) == own.capacity {
        (order, remedy) = (own.capacity, :bring_forward(own.year))
      }
    }

    rows.insert(place, Purchase { link, due, fullness, outage: worst.outage, need, order, remedy })
  }

  rows
}

test "the list agrees with a slow model, and booking a row takes just that row off" (
  links: List<DrawnLink>,
  demands: List<DrawnDemand>,
  years: DrawnYears,
  kinds: List<Medium>,
) {
  var plan = growing_plan(links, demands, years)
  for i, kind in kinds.first_items(plan.links.size) { plan.set_medium(i, kind) }

  rows = rows_of(plan)
  expect rows == slow_rows(plan)

  too_large = rows.filter(row => not row.can_be_booked())
  expect rows_of(booked(plan, rows)) == too_large
  for row in rows {
    if too_large.has(row) {
      expect booked(plan, [row]) == plan
    } else {
      after = booked(plan, [row])
      expect rows_of(after) == rows.filter(other => other != row)
      given = after.links[row.link]
      expect row.order == if row.due == 0 { some(given.capacity) } else { given.upgrade?.capacity }
    }

    var short = copy plan
    short.set_upgrade(row.link, none)
    short.set_capacity(row.link, row.need - 1)
    expect rows_of(short).any(other => other.link == row.link)
  }
}
