part of forecast

// So a forecast that was worked out for one plan is also that of any other with the same basis.
pub proof fn basis_decides(a: Plan, b: Plan, of_a: Forecast, of_b: Forecast) {
  require have_same_basis(a, b) and is_forecast_of(a, of_a) and is_forecast_of(b, of_b)
  claim of_a == of_b

  prove every year in 0..of_a.peaks.size { of_a.peaks[year] == of_b.peaks[year] } by {
    peaks_are_the_same(plan_in(a, year), plan_in(b, year), of_a.peaks[year], of_b.peaks[year])
  }
}

pub spec fn have_same_basis(a: Plan, b: Plan) -> Bool {
  are_wired_alike(a, b)
    and a.outlook.growth == b.outlook.growth
    and a.outlook.years == b.outlook.years
}

spec fn are_wired_alike(a: Plan, b: Plan) -> Bool {
  a.counts() == b.counts()
    and a.demands == b.demands
    and every i, link in a.links { wire_of(link) == wire_of(b.links[i]) }
}

pub proof fn basis_says_it_all(a: Plan, b: Plan) {
  claim if basis_of(a) returns first and basis_of(b) returns second {
    (first == second) == have_same_basis(a, b)
  }
}

proof fn peaks_are_the_same(a: Plan, b: Plan, of_a: [Peak], of_b: [Peak]) {
  require are_wired_alike(a, b) and are_peaks_of(a, of_a) and are_peaks_of(b, of_b)
  claim of_a == of_b

  prove every link in 0..of_a.size { of_a[link] == of_b[link] } by {
    capacity_is_ignored(a, b, of_a[link].outage)
    capacity_is_ignored(a, b, of_b[link].outage)
  }
}

proof fn capacity_is_ignored(a: Plan, b: Plan, outage: Outage) {
  require are_wired_alike(a, b)
  claim have_same_loads(a, b, outage)

  prove every id in 0..2 * a.links.size {
    outage.takes_down(a, link_of(id)) == outage.takes_down(b, link_of(id))
      and lane_of(a, id) == lane_of(b, id)
  }

  if network_during(a, outage) returns first and network_during(b, outage) returns second {
    same_members_sorted(first.lanes, second.lanes, (x, y) => x.id < y.id)
  }
}
