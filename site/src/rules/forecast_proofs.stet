part of forecast

// So a forecast that was worked out for one plan is also that of any other with the same inputs.
pub proof fn inputs_decide(a: Plan, b: Plan, of_a: Forecast, of_b: Forecast) {
  require have_same_inputs(a, b) and is_forecast_of(a, of_a) and is_forecast_of(b, of_b)
  claim of_a == of_b

  prove every year in 0..of_a.peaks.size { of_a.peaks[year] == of_b.peaks[year] } by {
    peaks_are_the_same(plan_in(a, year), plan_in(b, year), of_a.peaks[year], of_b.peaks[year])
  }
}

pub spec fn have_same_inputs(a: Plan, b: Plan) -> Bool {
  have_same_network(a, b)
    and a.outlook.growth == b.outlook.growth
    and a.outlook.years == b.outlook.years
}

spec fn have_same_network(a: Plan, b: Plan) -> Bool {
  a.counts() == b.counts()
    and a.demands == b.demands
    and every i, link in a.links { as_routed(link) == as_routed(b.links[i]) }
}

pub proof fn inputs_say_it_all(a: Plan, b: Plan) {
  claim if forecast_inputs(a) returns first and forecast_inputs(b) returns second {
    (first == second) == have_same_inputs(a, b)
  }
}

proof fn peaks_are_the_same(a: Plan, b: Plan, of_a: [Peak], of_b: [Peak]) {
  require have_same_network(a, b) and are_peaks_of(a, of_a) and are_peaks_of(b, of_b)
  claim of_a == of_b

  prove every link in 0..of_a.size { of_a[link] == of_b[link] } by {
    capacity_is_ignored(a, b, of_a[link].outage)
    capacity_is_ignored(a, b, of_b[link].outage)
  }
}

proof fn capacity_is_ignored(a: Plan, b: Plan, outage: Outage) {
  require have_same_network(a, b)
  claim have_same_loads(a, b, outage)

  prove every id in 0..2 * a.links.size {
    outage.takes_down(a, link_of(id)) == outage.takes_down(b, link_of(id))
      and lane_of(a, id) == lane_of(b, id)
  }

  if network_during(a, outage) returns first and network_during(b, outage) returns second {
    same_members_sorted(first.lanes, second.lanes, (x, y) => x.id < y.id)
  }
}
