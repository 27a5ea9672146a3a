import big
import ./plan { YearsAhead }
import ./sketch { cable, demand, sketch, upgraded }
import ./study { full, study_of }
import ./tonga { tonga }

test "traffic is compounded from today, and not from the year before's rounded figure" {
  traffic = [demand(0, 1, 10), demand(1, 0, 99, growth: 99), demand(0, 2, 10, growth: 0)]
  plan = sketch(3, [], traffic, outlook: Outlook { growth: 5, years: 10 })
  expect List.filled_by(6, year => plan_in(plan, year).demands[0].mbps) == [10, 11, 11, 12, 12, 13]
  expect plan_in(plan, 10).demands == [demand(0, 1, 16), demand(1, 0, 96_420), demand(0, 2, 10)]
}

test "growth agrees with working in numbers of any size" (mbps: Mbps, growth: Growth, year: Year) {
  var twice = big.Integer.from_int(2 * mbps), unit = big.Integer.from_int(1)
  for _ in 0..year {
    twice = twice.mul(big.Integer.from_int(100 + growth))
    unit = unit.mul(big.Integer.from_int(100))
  }

  amount = grown(mbps, growth, year)
  expect unit.mul(big.Integer.from_int(2 * amount - 1)).compare(twice) <= 0
  expect unit.mul(big.Integer.from_int(2 * amount + 1)).compare(twice) > 0
}

expect grown(100_000, 100, 10) == 102_400_000

test "a link has the larger of its capacities from its upgrade's year on" {
  links = [upgraded(cable(0, 1, 1), 2, 157), upgraded(cable(0, 1, 1), 1, 40)]
  plan = sketch(2, links, [])
  expect plan_in(plan, 1).links == [cable(0, 1, 1), cable(0, 1, 1)]
  expect plan_in(plan, each(2, 5)).links == [cable(0, 1, 1, capacity: 157), cable(0, 1, 1)]
}

fn last_year_of(mbps: Mbps, growth: Growth, years: YearsAhead = 5) -> Year {
  last_year(sketch(2, [], [demand(0, 1, 1), demand(1, 0, mbps)], outlook: Outlook {
    growth,
    years,
  }))
}

test "the forecast ends the year before any traffic would pass 100,000 Mb/s" {
  expect last_year_of(60_000, 25) == 2 and last_year_of(60_000, 25, years: 1) == 1
  expect last_year_of(50_000, 100) == 1 and last_year_of(50_001, 100) == 0
  expect last_year_of(100_000, 0, years: 10) == 10

  // This comes to 100,000.1, which is rounded before it's judged.
  expect last_year_of(99_010, 1) == 1 and last_year_of(99_011, 1) == 0
}

test "the example's traffic and overloads, year by year" {
  plans = List.filled_by(last_year(tonga()) + 1, year => plan_in(tonga(), year))
  expect plans.map(plan => plan.demands.sum(it => it.mbps)) == [1800, 2160, 2594, 3111, 3732, 4479]
  rankings = plans.map(plan => study_of(plan).overloads)
  expect rankings.map(it => it.size) == [7, 9, 26, 41, 60, 77]
  expect rankings.map(it => (it[0].fullness() * 100 + full / 2) / full)
    == [225, 270, 324, 389, 467, 560]
}
