// The harm that a suggestion may do. One that's allowed may still move traffic from a far fuller
// link onto another, or count on an upgrade that an earlier year doesn't have.
import ./flows { parts_per_mbps }
import ./outage { link_of }
import ./plan { Cost, Plan, Year, with_cost }
import ./routing { route }
import ./study {
  Fullness, Overload, full, fullness_of, is_worst_load, overloads_in, study_of, worst_load,
}
import ./years_so_far { EarlierYear, YearsSoFar }

// How full something is in one year, before and after a change.
pub data Rise { year: Year, was: Fullness, will_be: Fullness }

// A rise in one direction of a link, on an ordinary day.
pub data DailyRise { lane: Size, rise: Rise }

pub data Warnings { worst: Rise? = none, daily: List<DailyRise> = [] }

pub fn warnings_of(years: YearsSoFar, link: Size, cost: Cost) -> Warnings {
  require years.has_link(link)
  claim terminates
  claim are_warnings_of(years, link, cost, result)

  // In plainer terms, nobody is surprised by an earlier year's worst overload.
  claim every past in years.earlier {
    is_no_surprise(past.plan, link, cost, result.worst?.will_be else 0)
  }

  Warnings {
    worst: worst_rise(years, link, cost),
    daily: highest_of_each_lane(daily_rises(years, link, cost)),
  }
}

fn worst_rise(years: YearsSoFar, link: Size, cost: Cost) -> Rise? {
  require years.has_link(link)
  claim is_worst_warning(years.earlier, link, cost, result)
  claim every past in years.earlier {
    is_no_surprise(past.plan, link, cost, result?.will_be else 0)
  }

  var highest: Rise? = none
  for year, past in years.earlier {
    invariant is_worst_warning(years.earlier[..year], link, cost, highest)
    invariant every done in years.earlier[..year] {
      is_no_surprise(done.plan, link, cost, highest?.will_be else 0)
    }

    will_be = worst_load(with_cost(past.plan, link, cost))
    if will_be > max(past.worst, full) and will_be >= (highest?.will_be else 0) {
      highest = Rise { year, was: past.worst, will_be }
    }
  }

  highest
}

fn daily_rises(years: YearsSoFar, link: Size, cost: Cost) -> List<DailyRise> {
  require years.has_link(link)
  claim every daily: DailyRise { result.has(daily) == is_daily_rise(years, link, cost, daily) }

  var rises = List<DailyRise>()
  for year in 0..=years.shown_year() {
    invariant every daily: DailyRise {
      rises.has(daily) == (daily.rise.year < year and is_daily_rise(years, link, cost, daily))
    }

    rises += daily_rises_in(years.plan_of(year), year, link, cost)
  }

  rises
}

fn daily_rises_in(plan: Plan, year: Year, link: Size, cost: Cost) -> List<DailyRise> {
  require link < plan.links.size
  claim every daily: DailyRise {
    result.has(daily) == (daily.rise.year == year and is_daily_rise_in(plan, link, cost, daily))
  }

  before = route(plan, :nothing).loads
  changed = with_cost(plan, link, cost)
  overloads_in(changed, route(changed, :nothing))
    .filter(it => it.load > before[it.lane])
    .map(it => DailyRise {
      lane: it.lane,
      rise: Rise { year, was: fullness_of(before[it.lane], it.capacity), will_be: it.fullness() },
    })
}

fn highest_of_each_lane(rises: [DailyRise]) -> List<DailyRise> {
  claim are_fullest_first(result)
  claim every shown in result { rises.has(shown) }
  claim every daily in rises { is_warned_of(daily, result) }

  var kept = List<DailyRise>()
  sorted = rises.sorted_by(it => (-it.rise.will_be, it.lane, -it.rise.year))
  for at, daily in sorted {
    invariant are_fullest_first(kept) and every shown in kept { sorted[..at].has(shown) }
    invariant every done in sorted[..at] { is_warned_of(done, kept) }

    if not kept.any(it => it.lane == daily.lane) { kept.push(daily) }
  }

  kept
}

pub spec fn are_warnings_of(years: YearsSoFar, link: Size, cost: Cost, warnings: Warnings) -> Bool {
  is_worst_warning(years.earlier, link, cost, warnings.worst)
    and are_fullest_first(warnings.daily)
    // Each direction's warning is true, and no rise goes without one.
    and (every shown in warnings.daily { is_daily_rise(years, link, cost, shown) })
    and every daily: DailyRise {
      if is_daily_rise(years, link, cost, daily) { is_warned_of(daily, warnings.daily) }
    }
}

pub spec fn is_worst_warning(
  earlier: [EarlierYear],
  link: Size,
  cost: Cost,
  warning: Rise?,
) -> Bool {
  (if warning is some(shown) { is_worst_rise(earlier, link, cost, shown) }) and every rise: Rise {
    if is_worst_rise(earlier, link, cost, rise) {
      warning is some(shown) and shown.stands_for(rise)
    }
  }
}

pub spec fn is_warned_of(daily: DailyRise, warnings: [DailyRise]) -> Bool {
  any shown in warnings {
    shown.lane == daily.lane and shown.rise.stands_for(daily.rise)
  }
}

// Of several years, a warning gives the one that ends highest, and of equals the latest.
pub spec fn Rise.stands_for(self, other: Rise) -> Bool {
  @will_be > other.will_be or (@will_be == other.will_be and @year >= other.year)
}

// A direction comes only once, and those that are as full are in the order of the plan's links.
pub spec fn are_fullest_first(daily: [DailyRise]) -> Bool {
  daily.all_distinct(it => it.lane) and every i in 0..daily.size {
    every j in 0..i {
      (a, b) = (daily[j], daily[i])
      a.rise.will_be > b.rise.will_be or (a.rise.will_be == b.rise.will_be and a.lane < b.lane)
    }
  }
}

// The change raises that year's worst load in any outage, and leaves it over 100%.
pub spec fn is_worst_rise(earlier: [EarlierYear], link: Size, cost: Cost, rise: Rise) -> Bool {
  rise.will_be > max(rise.was, full)
    and earlier.get(rise.year)?.plan is some(past)
    and link < past.links.size
    and is_worst_load(past, rise.was)
    and if with_cost(past, link, cost) returns changed { is_worst_load(changed, rise.will_be) }
}

// The change brings no overload that's worse than all that there were, and than the warning says.
pub spec fn is_no_surprise(plan: Plan, link: Size, cost: Cost, warned: Int) -> Bool {
  require link < plan.links.size

  if study_of(plan) returns before and study_of(with_cost(plan, link, cost)) returns after {
    every new in after.overloads {
      new.fullness() <= warned or any was in before.overloads { new.fullness() <= was.fullness() }
    }
  }
}

// The change leaves that direction overloaded and fuller on that year's ordinary day.
pub spec fn is_daily_rise(years: YearsSoFar, link: Size, cost: Cost, daily: DailyRise) -> Bool {
  daily.rise.year <= years.earlier.size
    and is_daily_rise_in(years.plan_of(daily.rise.year), link, cost, daily)
}

pub spec fn is_daily_rise_in(plan: Plan, link: Size, cost: Cost, daily: DailyRise) -> Bool {
  link < plan.links.size
    and if route(plan, :nothing) returns before
        and with_cost(plan, link, cost) returns changed
        and route(changed, :nothing) returns after {
          before.loads.get(daily.lane) is some(was)
            and after.loads.get(daily.lane) is some(load)
            and plan.links.get(link_of(daily.lane))?.capacity is some(capacity)
            and load > max(was, capacity * parts_per_mbps)
            and daily.rise.was == fullness_of(was, capacity)
            and daily.rise.will_be == fullness_of(load, capacity)
        }
}
