// Looks for a change to one link's cost that eases the overloads.
import ./outage { Outage, is_outage_of }
import ./plan { Cost, Plan, with_cost }
import ./routing { route }
import ./study {
  Fullness, Overload, is_overload_of, is_part_of_ranking, is_ranking_of, is_worst_first,
  overloads_in, ranked, study_of,
}
import ./ties { are_days_alike, costs_worth_trying, have_same_loads, is_covered, route_alike }
import ./warnings { Warnings, are_warnings_of, warnings_of }
import ./years_so_far { YearsSoFar }

part advice_proofs

// `overloads` is the ranking as it would be after the change.
pub data Suggestion {
  link: Size,
  cost: Cost,
  overloads: List<Overload>,
  warnings: Warnings = Warnings {},
}

// Returns the cost for this link that helps most, or none if no cost helps. Of several that help as
// much, it's the one that's nearest to the present cost. `now` is the plan's ranking as it stands.
pub fn best_change(years: YearsSoFar, now: [Overload], link: Size) -> Suggestion? {
  spec plan = years.shown
  require years.has_link(link)
  claim terminates
  claim if result is some(change) {
    change.link == link
      and is_worst_first(change.overloads)
      and is_milder(change.overloads, now)
      and change.overloads == study_of(with_cost(plan, link, change.cost)).overloads
  }

  // Taking the advice never makes the worst case worse, or the worst of an ordinary day.
  claim if result is some(change) {
    every after in change.overloads { after.fullness() <= now[0].fullness() }
  }

  claim if result is some(change) {
    every after in change.overloads {
      if after.outage == :nothing {
        any before in now {
          before.outage == :nothing and before.fullness() >= after.fullness()
        }
      }
    }
  }

  // Nor does it make the rest of that day harsher.
  claim if result is some(change) {
    not is_milder(on_ordinary_day(now), on_ordinary_day(change.overloads))
  }

  // A cost takes effect today, so the same goes for the ordinary day of each earlier year.
  claim if result is some(change) { spares_years(years, link, change.cost) }

  // Whatever harm it does all the same, it says so.
  claim if result is some(change) { are_warnings_of(years, link, change.cost, change.warnings) }

  // No cost from 1 to 65,535 does better without harming an ordinary day. So if there's no
  // suggestion, then none helps.
  claim if is_ranking_of(plan, now) {
    every cost: Cost {
      if spares_years(years, link, cost) and study_of(with_cost(plan, link, cost)) returns other {
        not (is_milder(other.overloads, result?.overloads else now)
          and spares_ordinary_day(other.overloads, now))
      }
    }
  }

  // In plainer terms, nobody is left with the worst overload if this link's cost could have eased
  // it.
  claim if is_ranking_of(plan, now) and now.first() is some(worst) {
    every cost: Cost {
      if spares_years(years, link, cost)
          and study_of(with_cost(plan, link, cost)) returns other
          and (every after in other.overloads {
            after.outage != :nothing and after.fullness() < worst.fullness()
          }) {
        result is some(change)
          and every after in change.overloads { after.fullness() < worst.fullness() }
      }
    }
  }

  var best: Suggestion? = none
  costs = costs_worth_trying(years, link)
  for at, cost in costs {
    invariant if best is some(change) { is_milder(change.overloads, now) }
    invariant if is_ranking_of(years.shown, now) {
      (every overload in best?.overloads else now { is_outage_of(years.shown, overload.outage) })
        and every done in costs[..at] {
          is_barred(years, link, done)
            or is_ruled_out(with_cost(years.shown, link, done), now, best?.overloads else now)
        }
    }

    changed = with_cost(years.shown, link, cost)
    to_beat = copy (best?.overloads else now)
    if not is_milder(first_look(changed, to_beat), to_beat) { continue }
    if not years.earlier.all(past => spares_year(past.plan, link, cost)) { continue }

    overloads = study_of(changed).overloads
    if is_milder(overloads, to_beat) and spares_ordinary_day(overloads, now) {
      proof milder_is_transitive(severity(overloads), severity(to_beat), severity(now))
      proof stays_ruled_out(now, to_beat, overloads)
      best = Suggestion { link, cost, overloads }
    }
  }

  prove every cost: Cost {
    if is_ranking_of(years.shown, now) and spares_years(years, link, cost) {
      cannot_beat(with_cost(years.shown, link, cost), now, best?.overloads else now)
    }
  } by {
    no_cost_is_better(years, link, costs, now, best?.overloads else now, cost)
  }

  found = try best
  Suggestion { ..found, warnings: warnings_of(years, link, found.cost) }
}

// The page offers the first as the best change, and goes by it to say if the worst can be eased.
pub fn best_first(suggestions: [Suggestion]) -> List<Suggestion> {
  claim is_permutation(result, suggestions)
  claim every i in 0..result.size {
    every j in 0..i { not is_milder(result[i].overloads, result[j].overloads) }
  }

  suggestions.sorted_by(it => (severity(it.overloads), it.link))
}

// The first place in the ranking that a change improves, counting from 0.
pub fn first_eased(before: [Overload], after: [Overload]) -> Size {
  claim if is_milder(after, before) { is_eased_at(after, before, result) }

  severity(before).common_prefix(severity(after)).size
}

// Two rankings are compared from the top, and the first place where they differ decides. So easing
// the worst overload beats anything else, and where that can't be done, the next one counts.
pub fn is_milder(a: [Overload], b: [Overload]) -> Bool {
  claim result == any place in 0..b.size { is_eased_at(a, b, place) }

  severity(a) < severity(b)
}

pub spec fn is_eased_at(a: [Overload], b: [Overload], place: Int) -> Bool {
  0 <= place < b.size
    and place <= a.size
    and (every i in 0..place { a[i].fullness() == b[i].fullness() })
    and (place == a.size or a[place].fullness() < b[place].fullness())
}

pub fn severity(ranking: [Overload]) -> List<Fullness> {
  ranking.map(overload => overload.fullness())
}

pub fn on_ordinary_day(ranking: [Overload]) -> List<Overload> {
  claim every overload: Overload {
    result.has(overload) == (ranking.has(overload) and overload.outage == :nothing)
  }

  claim if is_worst_first(ranking) { is_worst_first(result) }
  claim if ranking.all_distinct(overload => (overload.outage, overload.lane)) {
    result.all_distinct(overload => (overload.outage, overload.lane))
  }

  ranking.filter(overload => overload.outage == :nothing)
}

// A failure is rare, so easing one isn't worth a harsher day on all the others.
fn spares_ordinary_day(after: [Overload], before: [Overload]) -> Bool {
  claim result == not is_milder(on_ordinary_day(before), on_ordinary_day(after))
  claim if every new in after { new.outage != :nothing } { result }
  claim if result and is_worst_first(after) {
    every new in after {
      if new.outage == :nothing {
        any was in before { was.outage == :nothing and was.fullness() >= new.fullness() }
      }
    }
  }

  (was, will_be) = (on_ordinary_day(before), on_ordinary_day(after))
  prove if will_be.size > 0 and not is_milder(was, will_be) {
    was.size > 0 and was[0].fullness() >= will_be[0].fullness() and before.has(was[0])
  }

  not is_milder(was, will_be)
}

pub spec fn spares_years(years: YearsSoFar, link: Size, cost: Cost) -> Bool {
  require years.has_link(link)

  every past in years.earlier {
    spares_year(past.plan, link, cost) returns _ and spares_year(past.plan, link, cost)
  }
}

fn spares_year(past: Plan, link: Size, cost: Cost) -> Bool {
  require link < past.links.size

  not is_milder(daily_ranking(past), daily_ranking(with_cost(past, link, cost)))
}

// The ordinary day's part of a plan's ranking.
fn daily_ranking(plan: Plan) -> List<Overload> {
  claim is_part_of_ranking(plan, result)
  claim every overload: Overload {
    result.has(overload) == (overload.outage == :nothing and is_overload_of(plan, overload))
  }

  ranked(overloads_in(plan, route(plan, :nothing)))
}

// Most costs don't help, and the outages that already have overloads soon show it. So this ranks
// just those, and stops once the changed plan is no milder. The rest could only add to the ranking.
fn first_look(changed: Plan, to_beat: [Overload]) -> List<Overload> {
  spec are_its_outages = every overload in to_beat { is_outage_of(changed, overload.outage) }
  claim if are_its_outages { is_part_of_ranking(changed, result) }

  var so_far = List<Overload>()
  outages = Set<Outage>.of(to_beat.map(overload => overload.outage)).keys()
  for at, outage in outages {
    invariant every overload in so_far { outages[..at].has(overload.outage) }
    invariant if are_its_outages { is_part_of_ranking(changed, so_far) }

    more = overloads_in(changed, route(changed, outage))
    prove if are_its_outages {
      every overload in more { is_overload_of(changed, overload) }
    }

    prove every overload in so_far { overload.outage != outage }
    prove if are_its_outages {
      (so_far + more).all_distinct(overload => (overload.outage, overload.lane))
    }

    so_far = ranked(so_far + more)
    if not is_milder(so_far, to_beat) { break }
  }

  so_far
}
