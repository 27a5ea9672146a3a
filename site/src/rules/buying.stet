// Which links go over the planning limit, when, what they need, and what to order.
import ./flows { Parts, parts_per_mbps }
import ./forecast {
  Forecast, forecast_of, have_same_inputs, inputs_decide, is_forecast_of, is_peak_of,
  max_year_count,
}
import ./outage { Outage, is_outage_of }
import ./plan { Limit, Link, Mbps, Plan, Upgrade, Year, YearsAhead }
import ./routing { route }
import ./sizes { is_size_to_order, size_to_order, sizes_of }
import ./study { Fullness }
import ./years { capacity_in, last_year, plan_in }

// What it takes to keep a link within the limit. Book does either of the first two.
pub type Remedy = buy | bring_forward(from: YearsAhead) | another_link

// `fullness` and `outage` are the link's worst in the year that it's due. `need` is in Mb/s.
pub data Purchase {
  link: Size,
  due: Year,
  fullness: Fullness,
  outage: Outage,
  need: Int,
  order: Mbps,
  remedy: Remedy,
}

pub fn Purchase.can_be_booked(self) -> Bool {
  claim result == (@remedy is :buy | :bring_forward(_))

  @remedy != :another_link
}

pub fn to_buy(plan: Plan, forecast: Forecast) -> List<Purchase> {
  require forecast.has_shape_of(plan)
  claim every row in result { is_purchase_of(plan, forecast, row) }
  claim every link in 0..plan.links.size {
    stays_within(plan, forecast, link) or any row in result { row.link == link }
  }

  // The soonest come first, then the fullest, and then they're in the order of the plan's links.
  claim result.all_distinct(row => row.link)
  claim every i in 0..result.size {
    every j in 0..i {
      (a, b) = (result[j], result[i])
      a.due < b.due
        or (a.due == b.due and a.fullness > b.fullness)
        or (a.due == b.due and a.fullness == b.fullness and a.link < b.link)
    }
  }

  var rows = List<Purchase>()
  for link in 0..plan.links.size {
    invariant rows.all_distinct(row => row.link) and every row in rows { row.link < link }

    if purchase_for(plan, forecast, link) is some(row) { rows.push(row) }
  }

  rows.sorted_by(row => (row.due, -row.fullness, row.link))
}

// A link that isn't listed never passes the limit, either way, in any outage of any year.
pub proof fn the_rest_are_safe(plan: Plan, link: Size, year: Year, outage: Outage) {
  require link < plan.links.size and year <= last_year(plan) and is_outage_of(plan, outage)
  claim if forecast_of(plan) returns forecast
      and to_buy(plan, forecast) returns rows
      and (every row in rows { row.link != link })
      and plan_in(plan, year) returns typed
      and route(typed, outage) returns routing {
    (capacity, limit) = (typed.links[link].capacity, plan.outlook.limit)
    is_within(routing.loads[2 * link], capacity, limit)
      and is_within(routing.loads[2 * link + 1], capacity, limit)
  }

  if forecast_of(plan) returns forecast
      and to_buy(plan, forecast) returns rows
      and (every row in rows { row.link != link })
      and plan_in(plan, year) returns typed
      and route(typed, outage) returns routing {
    peak = forecast.peaks[year][link]
    prove is_peak_of(typed, link, peak) and is_outage_of(typed, outage)
    prove routing.loads[2 * link] <= peak.load and routing.loads[2 * link + 1] <= peak.load
  }
}

// Exactly at the limit is fine.
pub spec fn is_within(load: Int, capacity: Int, limit: Int) -> Bool {
  load * 100 <= capacity * parts_per_mbps * limit
}

pub spec fn is_within_in(plan: Plan, forecast: Forecast, link: Size, year: Year) -> Bool {
  require forecast.has_shape_of(plan) and link < plan.links.size and year < forecast.peaks.size

  capacity = capacity_in(plan.links[link], year)
  is_within(forecast.peaks[year][link].load, capacity, plan.outlook.limit)
}

pub spec fn stays_within(plan: Plan, forecast: Forecast, link: Size) -> Bool {
  require forecast.has_shape_of(plan) and link < plan.links.size

  every year in 0..forecast.peaks.size { is_within_in(plan, forecast, link, year) }
}

pub spec fn is_purchase_of(plan: Plan, forecast: Forecast, row: Purchase) -> Bool {
  require forecast.has_shape_of(plan)

  (link, limit) = (row.link, plan.outlook.limit)
  link < plan.links.size
    and row.due < forecast.peaks.size
    // It's due in the first year that's over the limit.
    and not is_within_in(plan, forecast, link, row.due)
    and (every year in 0..row.due { is_within_in(plan, forecast, link, year) })
    and row.fullness == forecast.fullness(plan, link, row.due)
    and row.outage == forecast.peaks[row.due][link].outage
    // Its need is enough for every year, and 1 Mb/s less isn't.
    and (every peaks in forecast.peaks { is_within(peaks[link].load, row.need, limit) })
    and (any peaks in forecast.peaks { not is_within(peaks[link].load, row.need - 1, limit) })
    and is_order_of(plan.links[link], row)
    // It can be booked just when that takes it off the list, as a size that meets its need does.
    and row.can_be_booked() == (every year, peaks in forecast.peaks {
      is_within(
        peaks[link].load,
        capacity_in(with_order(plan.links[link], row.due, row.order), year),
        limit,
      )
    })
    and (if row.order >= row.need { row.can_be_booked() })
}

// A row orders a size that's sold, unless booking that would only bring a later upgrade forward.
pub spec fn is_order_of(link: Link, row: Purchase) -> Bool {
  size = size_to_order(link.medium, row.need)
  if row.can_be_booked()
      and link.upgrade is some(was)
      and 0 < row.due < was.year
      and with_order(link, row.due, size).upgrade?.capacity == was.capacity {
    row.order == was.capacity and row.remedy == :bring_forward(was.year)
  } else {
    is_size_to_order(row.order, link.medium, row.need) and row.remedy is not :bring_forward(_)
  }
}

fn purchase_for(plan: Plan, forecast: Forecast, link: Size) -> Purchase? {
  proved require forecast.has_shape_of(plan) and link < plan.links.size
  claim match result {
    some(row) => row.link == link and is_purchase_of(plan, forecast, row)
    none => stays_within(plan, forecast, link)
  }

  needs = forecast.peaks.map(peaks => capacity_for(peaks[link].load, plan.outlook.limit))
  for year, need_then in needs {
    if need_then <= capacity_in(plan.links[link], year) { continue }
    need = needs.max() else need_then
    (remedy, order) = remedy_for(plan.links[link], year, need, needs)
    return Purchase {
      link,
      due: year,
      fullness: forecast.fullness(plan, link, year),
      outage: forecast.peaks[year][link].outage,
      need,
      order,
      remedy,
    }
  }

  none
}

// Returns the remedy and the capacity to order. `needs` has each year's, and `need` is the largest.
fn remedy_for(link: Link, due: Year, need: Int, needs: [Int]) -> (Remedy, Mbps) {
  proved require needs.size <= max_year_count

  // A size that's short of the need may still do, if a larger upgrade has been typed in.
  size = size_to_order(link.medium, need)
  if not meets_each_year(with_order(link, due, size), needs) { return (:another_link, size) }

  // A link that's due today has its own capacity raised, and its upgrade is left alone.
  if due == 0 { return (:buy, size) }

  // An upgrade this large has to be a later one. Had it come by the year that the link is due,
  // booking would add nothing to that year, and the link would still be over the limit.
  if link.upgrade is some(own) and own.capacity >= size {
    return (:bring_forward(own.year), own.capacity)
  }

  (:buy, size)
}

fn meets_each_year(link: Link, needs: [Int]) -> Bool {
  proved require needs.size <= max_year_count
  claim result == every year, need in needs { need <= capacity_in(link, year) }

  for year, need in needs {
    if need > capacity_in(link, year) { return false }
  }

  true
}

// The smallest whole capacity that keeps a load within the limit.
fn capacity_for(load: Parts, limit: Limit) -> Int {
  claim every capacity: Int { is_within(load, capacity, limit) == (capacity >= result) }

  load.ceil_div(limit * (parts_per_mbps / 100))
}

fn with_order(link: Link, due: Year, order: Mbps) -> Link {
  claim is_booked(link, due, order, result)

  if due == 0 { return Link { ..link, capacity: max(link.capacity, order) } }
  was = link.upgrade else Upgrade { year: due, capacity: order }
  Link { ..link, upgrade: Upgrade { year: min(was.year, due), capacity: max(was.capacity, order) } }
}

// Books each of these rows that can be booked.
pub fn book(edit plan: Plan, rows: [Purchase]) {
  require rows.all(row => row.link < plan.links.size)
  claim plan.has_all_but_links_of(old plan) and plan.links.size == old plan.links.size
  claim if rows.all_distinct(row => row.link) {
    every row in rows {
      (was, now) = ((old plan).links[row.link], plan.links[row.link])
      if row.can_be_booked() { is_booked(was, row.due, row.order, now) } else { now == was }
    }
  }

  claim every i, link in old plan.links {
    plan.links[i] == link or any row in rows { row.link == i }
  }

  // Booking a row takes it off the list, even once the forecast has been worked out afresh.
  claim if rows.all_distinct(row => row.link) {
    every before: Forecast {
      every after: Forecast {
        if is_forecast_of(old plan, before) and is_forecast_of(plan, after) {
          every row in rows {
            if is_purchase_of(old plan, before, row) and row.can_be_booked() {
              stays_within(plan, after, row.link)
            }
          }
        }
      }
    }
  }

  // Whoever orders what a row says gets just what Book put in the plan.
  claim every forecast: Forecast {
    if forecast.has_shape_of(old plan) and rows.all_distinct(row => row.link) {
      every row in rows {
        if is_purchase_of(old plan, forecast, row) and row.can_be_booked() {
          now = plan.links[row.link]
          if row.due == 0 { now.capacity == row.order } else { now.upgrade?.capacity == row.order }
        }
      }
    }
  }

  // Nobody ends up with less capacity in any year than they had planned on.
  claim every i, link in old plan.links {
    every year: Year { capacity_in(plan.links[i], year) >= capacity_in(link, year) }
  }

  // A figure that's raised is raised to a size that's sold.
  claim every forecast: Forecast {
    if forecast.has_shape_of(old plan)
        and (every row in rows { is_purchase_of(old plan, forecast, row) }) {
      every i, link in old plan.links { has_no_new_odd_size(link, plan.links[i]) }
    }
  }

  for row in rows {
    if not row.can_be_booked() { continue }
    booked = with_order(plan.links[row.link], row.due, row.order)
    plan.set_capacity(row.link, booked.capacity)
    plan.set_upgrade(row.link, booked.upgrade)
  }

  // Only capacities have changed, and they move no traffic.
  prove have_same_inputs(old plan, plan)
  prove every before: Forecast {
    every after: Forecast {
      if is_forecast_of(old plan, before) and is_forecast_of(plan, after) { before == after }
    }
  } by {
    inputs_decide(old plan, plan, before, after)
  }
}

pub spec fn has_no_new_odd_size(before: Link, after: Link) -> Bool {
  sizes = sizes_of(before.medium)
  (after.capacity == before.capacity or sizes.has(after.capacity))
    and if after.upgrade is some(now) {
      before.upgrade?.capacity == now.capacity or sizes.has(now.capacity)
    }
}

pub spec fn is_booked(before: Link, due: Year, order: Mbps, after: Link) -> Bool {
  if due == 0 {
    return after == Link { ..before, capacity: max(before.capacity, order) }
  }

  after == Link { ..before, upgrade: after.upgrade }
    and after.upgrade is some(now)
    and match before.upgrade {
      some(was) => now.year == min(was.year, due) and now.capacity == max(was.capacity, order)
      none => now.year == due and now.capacity == order
    }
}
