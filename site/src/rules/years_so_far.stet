// The year that's shown, with every year before it. A cost takes effect today, so a suggestion for
// one year has to answer for them all.
import ./plan { Plan, Year }
import ./study { Fullness, is_worst_load, study_of, worst_load }

// A year's worst load is slow to find, and every suggestion is compared with it, so it's kept.
pub type EarlierYear { pub readonly plan: Plan, pub readonly worst: Fullness }
  claim study_of(@plan) returns _ and is_worst_load(@plan, @worst)

// `earlier` goes from today on. A link has the same position in each year's plan.
pub type YearsSoFar { pub readonly shown: Plan, pub readonly earlier: List<EarlierYear> }
  claim every past in @earlier { past.plan.links.size == @shown.links.size }

pub fn YearsSoFar.new(shown: Plan, earlier: [Plan]) -> YearsSoFar {
  require earlier.all(past => past.links.size == shown.links.size)
  claim terminates
  claim result.shown == shown and result.earlier.map(past => past.plan) == earlier

  YearsSoFar { shown, earlier: earlier.map(plan => EarlierYear { plan, worst: worst_load(plan) }) }
}

// Today is year 0, so the number of the year that's shown is the count of those before it.
pub fn YearsSoFar.shown_year(self) -> Size { @earlier.size }

pub fn YearsSoFar.plan_of(self, year: Year) -> read Plan {
  require year <= @shown_year()
  claim if year < @earlier.size { result == @earlier[year].plan } else { result == @shown }

  if year == @shown_year() { @shown } else { @earlier[year].plan }
}

pub fn YearsSoFar.has_link(self, link: Size) -> Bool { link < @shown.links.size }
