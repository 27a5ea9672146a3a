import ./flows { parts_per_mbps }
import ./plan { Outlook }
import ./sketch { DrawnDemand, DrawnLink, DrawnYears, demand, growing_plan, microwave, sketch }
import ./study { study_of }

test "a peak is the fuller direction's, in the first outage that has it" {
  links = [microwave(0, 1, 1), microwave(1, 0, 2), microwave(0, 1, 3, masts: [0])]
  traffic = [demand(0, 1, 10, growth: 100), demand(1, 0, 15)]
  plan = sketch(2, links, traffic, mast_count: 1, outlook: Outlook { years: 1 })
  peaks = forecast_of(plan).peaks.map(year => year.map(it => (it.load / parts_per_mbps, it.outage)))
  expect peaks[0] == [(15, :nothing), (15, :link(0)), (0, :nothing)]
  expect peaks[1] == [(20, :nothing), (20, :link(0)), (0, :nothing)] and peaks.size == 2
}

test "each year's worst load is that of the year's own study" (
  links: List<DrawnLink>,
  demands: List<DrawnDemand>,
  years: DrawnYears,
) {
  plan = growing_plan(links, demands, years)
  forecast = forecast_of(plan)
  for year in 0..=plan.outlook.years {
    typed = plan_in(plan, year)
    expect forecast.worst_in(plan, year) == study_of(typed).worst(typed)
  }
}
