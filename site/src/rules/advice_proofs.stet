part of advice

proof fn milder_is_transitive(a: [Int], b: [Int], c: [Int]) {
  claim if a < b and b < c { a < c }
}

spec fn is_no_gain(overloads: [Overload], now: [Overload], best: [Overload]) -> Bool {
  not is_milder(overloads, best) or not spares_ordinary_day(overloads, now)
}

// Some of a plan's overloads are enough to show that it's no gain on the best.
spec fn is_ruled_out(plan: Plan, now: [Overload], best: [Overload]) -> Bool {
  any found: List<Overload> {
    is_part_of_ranking(plan, found) and is_no_gain(found, now, best)
  }
}

spec fn is_barred(years: YearsSoFar, link: Size, cost: Cost) -> Bool {
  require years.has_link(link)

  any past in years.earlier {
    spares_year(past.plan, link, cost) returns _ and not spares_year(past.plan, link, cost)
  }
}

spec fn cannot_beat(plan: Plan, now: [Overload], best: [Overload]) -> Bool {
  every ranking: List<Overload> {
    if is_ranking_of(plan, ranking) { is_no_gain(ranking, now, best) }
  }
}

proof fn stays_ruled_out(now: [Overload], best: [Overload], better: [Overload]) {
  require is_milder(better, best)
  claim every plan: Plan {
    if is_ruled_out(plan, now, best) { is_ruled_out(plan, now, better) }
  }

  prove every found: List<Overload> {
    if is_milder(found, better) { is_milder(found, best) }
  }
}

proof fn no_cost_is_better(
  years: YearsSoFar,
  link: Size,
  costs: [Cost],
  now: [Overload],
  best: [Overload],
  cost: Cost,
) {
  spec plan = years.shown

  require years.has_link(link)
  require is_covered(years, link, costs, cost) and spares_years(years, link, cost)
  require is_ranking_of(plan, now) and not is_milder(now, best)
  require every done in costs {
    is_barred(years, link, done) or is_ruled_out(with_cost(plan, link, done), now, best)
  }

  claim cannot_beat(with_cost(plan, link, cost), now, best)

  other = with_cost(plan, link, cost)
  prove every ranking: List<Overload> {
    if route_alike(plan, other) and is_ranking_of(other, ranking) { is_no_gain(ranking, now, best) }
  } by {
    more_is_no_gain(plan, now, other, ranking, now, best)
  }

  prove every done in costs {
    if route_alike(with_cost(plan, link, done), other) and are_days_alike(years, link, done, cost) {
      cannot_beat(other, now, best)
    }
  } by {
    prove every past in years.earlier {
      if spares_year(past.plan, link, done) returns is_spared { is_spared }
    } by {
      alike_spares_year(past.plan, link, done, cost)
    }

    alike_is_ruled_out(with_cost(plan, link, done), other, now, best)
  }
}

proof fn alike_spares_year(past: Plan, link: Size, tried: Cost, cost: Cost) {
  require link < past.links.size
  require have_same_loads(with_cost(past, link, tried), with_cost(past, link, cost), :nothing)
  require spares_year(past, link, cost) returns _ and spares_year(past, link, cost)
  claim if spares_year(past, link, tried) returns is_spared { is_spared }

  if daily_ranking(past) returns before
      and daily_ranking(with_cost(past, link, tried)) returns found
      and daily_ranking(with_cost(past, link, cost)) returns daily {
    more_is_no_milder(found, daily, found)
    prove severity(found) <= severity(daily)
    prove if is_milder(before, found) { is_milder(before, daily) }
  }
}

spec fn have_same_sizes(a: Plan, b: Plan) -> Bool {
  a.masts.size == b.masts.size
    and a.links.size == b.links.size
    and every i, link in a.links { link.capacity == b.links[i].capacity }
}

proof fn alike_is_ruled_out(tried: Plan, other: Plan, now: [Overload], best: [Overload]) {
  require have_same_sizes(tried, other)
    and route_alike(tried, other)
    and is_ruled_out(tried, now, best)
  claim cannot_beat(other, now, best)

  prove every found: List<Overload> {
    every ranking: List<Overload> {
      if is_part_of_ranking(tried, found)
          and is_no_gain(found, now, best)
          and is_ranking_of(other, ranking) {
        is_no_gain(ranking, now, best)
      }
    }
  } by {
    more_is_no_gain(tried, found, other, ranking, now, best)
  }
}

proof fn more_is_no_gain(
  tried: Plan,
  found: [Overload],
  other: Plan,
  ranking: [Overload],
  now: [Overload],
  best: [Overload],
) {
  require have_same_sizes(tried, other) and route_alike(tried, other)
  require is_part_of_ranking(tried, found) and is_no_gain(found, now, best)
  require is_ranking_of(other, ranking)
  claim is_no_gain(ranking, now, best)

  more_is_no_milder(found, ranking, best)

  // Nor can the overloads that weren't found make the ordinary day any milder.
  (found_daily, daily) = (on_ordinary_day(found), on_ordinary_day(ranking))
  more_is_no_milder(found_daily, daily, found_daily)
  prove severity(found_daily) <= severity(daily)
  prove if is_milder(on_ordinary_day(now), found_daily) { is_milder(on_ordinary_day(now), daily) }
}

proof fn more_is_no_milder(found: [Overload], ranking: [Overload], best: [Overload]) {
  require is_worst_first(found) and is_worst_first(ranking)
  require found.all_distinct(overload => (overload.outage, overload.lane))
  require every overload in found { ranking.has(overload) }
  claim if is_milder(ranking, best) { is_milder(found, best) }

  prove every place in 0..found.size {
    place < ranking.size and found[place].fullness() <= ranking[place].fullness()
  } by {
    more_is_fuller(found, ranking, place)
  }

  prove every place in 0..best.size {
    if is_eased_at(ranking, best, place) { is_milder(found, best) }
  } by {
    less_is_milder(found, ranking, best, place, 0)
  }
}

// Adding overloads to a ranking can't lower the one at any place in it.
proof fn more_is_fuller(found: [Overload], ranking: [Overload], place: Int) {
  require is_worst_first(found) and is_worst_first(ranking) and 0 <= place < found.size
  require found.all_distinct(overload => (overload.outage, overload.lane))
  require every overload in found { ranking.has(overload) }
  claim place < ranking.size and found[place].fullness() <= ranking[place].fullness()

  pigeonhole(found, overload => overload, ranking)
  if found[place].fullness() > ranking[place].fullness() {
    // Then the ranking would have to fit one overload too many above this place.
    prove every overload in found[..place + 1] { ranking[..place].has(overload) }
    pigeonhole(found[..place + 1], overload => overload, ranking[..place])
  }
}

proof fn less_is_milder(
  less: [Overload],
  more: [Overload],
  best: [Overload],
  place: Int,
  from: Int,
) {
  require less.size <= more.size
    and every i, overload in less { overload.fullness() <= more[i].fullness() }
  require is_eased_at(more, best, place) and 0 <= from <= min(place, less.size)
  require every i in 0..from { less[i].fullness() == best[i].fullness() }
  decreases place - from
  claim is_milder(less, best)

  if not is_eased_at(less, best, from) { less_is_milder(less, more, best, place, from + 1) }
}
