// Fails each link and mast in every year, and keeps the most that's asked of each link.
import ./flows { Parts }
import ./outage { Outage, is_outage_of, lane_of, link_of, network_during, outages_of, place_of }
import ./plan { Cost, Demand, Growth, Link, Plan, Year, YearsAhead, max_years_ahead }
import ./routing { Routing, route }
import ./study { Fullness, fullness_of }
import ./ties { have_same_loads }
import ./years { capacity_in, last_year, plan_in }

part forecast_proofs

// The most that a link carries in either direction during one year, and the first outage in which
// it does.
pub data Peak { load: Parts, outage: Outage }

// A forecast has today, and then each year ahead.
pub const max_year_count = 1 + max_years_ahead

// `peaks` goes by year, and then by link.
pub data Forecast { peaks: List<List<Peak>> }

pub fn forecast_of(plan: Plan) -> Forecast {
  claim terminates
  claim is_forecast_of(plan, result)

  Forecast { peaks: List.filled_by(last_year(plan) + 1, year => peaks_of(plan_in(plan, year))) }
}

pub spec fn is_forecast_of(plan: Plan, forecast: Forecast) -> Bool {
  forecast.peaks.size == last_year(plan) + 1 and every year, peaks in forecast.peaks {
    plan_in(plan, year) returns _ and are_peaks_of(plan_in(plan, year), peaks)
  }
}

pub spec fn are_peaks_of(plan: Plan, peaks: [Peak]) -> Bool {
  peaks.size == plan.links.size and every link, peak in peaks { is_peak_of(plan, link, peak) }
}

pub spec fn is_peak_of(plan: Plan, link: Size, peak: Peak) -> Bool {
  require link < plan.links.size

  is_outage_of(plan, peak.outage) and every outage: Outage {
    if is_outage_of(plan, outage) {
      route(plan, outage) returns _ and is_under(plan, route(plan, outage), link, peak)
    }
  }
}

spec fn is_under(plan: Plan, routing: Routing, link: Size, peak: Peak) -> Bool {
  require 2 * link + 1 < routing.loads.size

  load = max(routing.loads[2 * link], routing.loads[2 * link + 1])
  load <= peak.load
    and (if routing.outage == peak.outage { load == peak.load })
    and (if place_of(plan, routing.outage) < place_of(plan, peak.outage) { load < peak.load })
}

fn peaks_of(plan: Plan) -> List<Peak> {
  claim are_peaks_of(plan, result)

  routings = outages_of(plan).map(outage => route(plan, outage))
  prove every outage: Outage {
    if is_outage_of(plan, outage) {
      any routing in routings { routing.outage == outage }
    }
  }

  List.filled_by(plan.links.size, link => peak_among(plan, routings, link))
}

fn peak_among(plan: Plan, routings: [Routing], link: Size) -> Peak {
  proved require every place, routing in routings {
    2 * link + 1 < routing.loads.size
      and place_of(plan, routing.outage) == place
      and is_outage_of(plan, routing.outage)
  }

  claim is_outage_of(plan, result.outage)
  claim every routing in routings { is_under(plan, routing, link, result) }

  var peak = Peak { load: 0, outage: :nothing }
  for at, routing in routings {
    invariant is_outage_of(plan, peak.outage)
      and (place_of(plan, peak.outage) < at or peak == Peak { load: 0, outage: :nothing })

    load = max(routing.loads[2 * link], routing.loads[2 * link + 1])
    if load > peak.load { peak = Peak { load, outage: routing.outage } }
  }

  peak
}

pub fn Forecast.has_shape_of(self, plan: Plan) -> Bool {
  @peaks.size <= max_year_count and @peaks.all(peaks => peaks.size == plan.links.size)
}

// The fullest that any link gets in any outage of one year.
pub fn Forecast.worst_in(self, plan: Plan, year: Year) -> Fullness {
  require @has_shape_of(plan) and year < @peaks.size
  claim every link in 0..plan.links.size { @fullness(plan, link, year) <= result }
  claim result == 0 or any link in 0..plan.links.size { @fullness(plan, link, year) == result }

  List.filled_by(plan.links.size, link => @fullness(plan, link, year)).max() else 0
}

pub fn Forecast.fullness(self, plan: Plan, link: Size, year: Year) -> Fullness {
  require link < plan.links.size and year < @peaks.size and link < @peaks[year].size

  fullness_of(@peaks[year][link].load, capacity_in(plan.links[link], year))
}

// All that a forecast depends on, so the page keeps one until these change.
pub data ForecastInputs {
  counts: (Int, Int, Int),
  links: List<RoutedLink>,
  demands: List<Demand>,
  growth: Growth,
  years: YearsAhead,
}

// A link as the routers see it. They don't look at capacity, so buying more changes no load.
pub data RoutedLink { a: Size, b: Size, cost: Cost, masts: List<Size> }

pub fn forecast_inputs(plan: Plan) -> ForecastInputs {
  ForecastInputs {
    counts: plan.counts(),
    links: plan.links.map(as_routed),
    demands: plan.demands,
    growth: plan.outlook.growth,
    years: plan.outlook.years,
  }
}

fn as_routed(link: Link) -> RoutedLink {
  RoutedLink { a: link.a, b: link.b, cost: link.cost, masts: link.masts }
}
