// What a plan's traffic and capacities come to in each year of its forecast.
import ./plan { Demand, Growth, Link, Mbps, Outlook, Plan, Year, max_mbps }

// Compounds exactly, and then rounds once to the nearest whole number, with halves going up.
fn grown(mbps: Mbps, growth: Growth, year: Year) -> Int {
  claim is_grown(result, mbps, growth, year)

  var exact = i128(mbps), unit = i128(1)
  for done in 0..year {
    invariant exact == mbps * Int(100 + growth).power(done) and unit == Int(100).power(done)

    (exact, unit) = (exact * (100 + growth), unit * 100)
  }

  Int((2 * exact + unit) / (2 * unit))
}

pub spec fn is_grown(amount: Int, mbps: Int, growth: Int, year: Int) -> Bool {
  unit = Int(100).power(year)
  (2 * amount - 1) * unit <= 2 * mbps * (100 + growth).power(year) < (2 * amount + 1) * unit
}

// This may be more than a plan can hold.
pub fn traffic_in(plan: Plan, demand: Demand, year: Year) -> Int {
  claim is_grown(result, demand.mbps, demand.growth else plan.outlook.growth, year)
  claim if year == 0 { result == demand.mbps }

  grown(demand.mbps, demand.growth else plan.outlook.growth, year)
}

pub fn capacity_in(link: Link, year: Year) -> Mbps {
  claim if link.upgrade is some(upgrade) and year >= upgrade.year {
    result == max(link.capacity, upgrade.capacity)
  } else {
    result == link.capacity
  }

  upgrade = link.upgrade else return link.capacity
  if year < upgrade.year { link.capacity } else { max(link.capacity, upgrade.capacity) }
}

pub fn too_large_in(plan: Plan, year: Year) -> List<Demand> {
  claim result == plan.demands.filter(demand => traffic_in(plan, demand, year) > 100_000)

  plan.demands.filter(demand => traffic_in(plan, demand, year) > max_mbps)
}

pub fn fits_in(plan: Plan, year: Year) -> Bool {
  claim result == every demand in plan.demands { traffic_in(plan, demand, year) <= 100_000 }

  too_large_in(plan, year).is_empty()
}

// The forecast goes as far as the plan asks, or ends the year before some traffic is too large.
pub fn last_year(plan: Plan) -> Year {
  claim result <= plan.outlook.years
  claim every year in 0..=result { fits_in(plan, year) }
  claim result == plan.outlook.years or not fits_in(plan, result + 1)

  // This runs at each edit, and most plans fit all the way, so it begins at the far end.
  var last: Year = plan.outlook.years
  while not fits_in(plan, last) {
    decreases last

    last -= 1
  }

  prove every year in 0..=last { fits_in(plan, year) } by { fits_earlier(plan, year, last) }
  last
}

proof fn fits_earlier(plan: Plan, early: Year, late: Year) {
  require early <= late and fits_in(plan, late)
  claim fits_in(plan, early)

  prove every demand in plan.demands {
    traffic_in(plan, demand, early) <= traffic_in(plan, demand, late)
  } by {
    never_shrinks(demand.mbps, demand.growth else plan.outlook.growth, early, late)
  }
}

proof fn never_shrinks(mbps: Mbps, growth: Growth, early: Year, late: Year) {
  require early <= late
  decreases late
  claim grown(mbps, growth, early) <= grown(mbps, growth, late)

  if early < late { never_shrinks(mbps, growth, early, late - 1) }
}

// The plan that someone would get by typing in that year's traffic and capacities.
pub fn plan_in(plan: Plan, year: Year) -> Plan {
  require fits_in(plan, year)
  claim result.routers == plan.routers and result.masts == plan.masts
  claim result.outlook == Outlook {}
  claim result.links.size == plan.links.size and every i, link in plan.links {
    result.links[i] == Link { ..link, capacity: capacity_in(link, year), upgrade: none }
  }

  // Nothing is capped or dropped.
  claim result.demands.size == plan.demands.size and every i, demand in plan.demands {
    result.demands[i] == Demand { ..demand, mbps: result.demands[i].mbps, growth: none }
      and result.demands[i].mbps == traffic_in(plan, demand, year)
  }

  plan.with_figures(
    plan.links.map(link => capacity_in(link, year)),
    plan.demands.map(demand => Mbps(traffic_in(plan, demand, year))),
  )
}
