// Looks for a change to one link's cost that eases the overloads.
import ./outage { Outage, is_outage_of }
import ./plan { Cost, Plan, with_cost }
import ./routing { route }
import ./study {
  Fullness, Overload, is_overload_of, is_part_of_ranking, is_ranking_of, is_worst_first,
  overloads_in, ranked, study_of,
}
import ./ties { are_days_alike, costs_worth_trying, have_same_loads, is_covered, route_alike }
import ./warnings { Warnings, are_warnings_of, warnings_of }
import ./years_so_far { YearsSoFar }

part advice_proofs

// `overloads` is the ranking as it would be after the change.
pub data Suggestion { link: Size, cost: Cost, overloads: List<Overload>, warnings: Warnings }

// Suggests the cost for this link that helps most, or none if no cost helps. `now` is the shown
// year's ranking as it stands.
pub fn best_change(years: YearsSoFar, now: [Overload], link: Size) -> Suggestion? {
  require years.has_link(link)
  claim terminates
  claim if result is some(change) {
    change.link == link and is_improvement(years, now, link, change.cost, change.overloads)
  }

  // Whatever harm it does all the same, it says so.
  claim if result is some(change) { are_warnings_of(years, link, change.cost, change.warnings) }

  // No other cost does better. So if there's no suggestion, then none helps.
  claim if is_ranking_of(years.shown, now) {
    is_unbeaten(years, now, link, result?.overloads else now)
  }

  Candidate { cost, overloads } = try best_cost(years, now, link)
  Suggestion { link, cost, overloads, warnings: warnings_of(years, link, cost) }
}

// This cost gives that ranking, which is milder than `now`. It makes no ordinary day harsher, in
// the year that's shown or in any before it.
pub spec fn is_improvement(
  years: YearsSoFar,
  now: [Overload],
  link: Size,
  cost: Cost,
  ranking: [Overload],
) -> Bool {
  require years.has_link(link)

  study_of(with_cost(years.shown, link, cost)) returns _
    and ranking == study_of(with_cost(years.shown, link, cost)).overloads
    and is_worst_first(ranking)
    and is_milder(ranking, now)
    and not is_milder(on_ordinary_day(now), on_ordinary_day(ranking))
    and spares_years(years, link, cost)
}

// No cost from 1 to 65,535 gives a milder ranking than `best` without harming an ordinary day.
pub spec fn is_unbeaten(years: YearsSoFar, now: [Overload], link: Size, best: [Overload]) -> Bool {
  require years.has_link(link)

  every cost: Cost {
    if spares_years(years, link, cost)
        and study_of(with_cost(years.shown, link, cost)) returns other {
      not (is_milder(other.overloads, best) and spares_ordinary_day(other.overloads, now))
    }
  }
}

// Taking the advice never makes the worst case worse, or the worst of an ordinary day.
pub proof fn advice_raises_no_worst(years: YearsSoFar, now: [Overload], link: Size) {
  require years.has_link(link)
  claim if best_change(years, now, link) returns some(change) {
    every after in change.overloads { after.fullness() <= now[0].fullness() }
  }

  claim if best_change(years, now, link) returns some(change) {
    every after in change.overloads {
      if after.outage == :nothing {
        any before in now {
          before.outage == :nothing and before.fullness() >= after.fullness()
        }
      }
    }
  }

  if best_change(years, now, link) returns some(change) {
    prove spares_ordinary_day(change.overloads, now)
  }
}

// Nobody is left with the worst overload if this link's cost could have eased it.
pub proof fn advice_misses_no_easing(years: YearsSoFar, now: [Overload], link: Size, cost: Cost) {
  require years.has_link(link) and is_ranking_of(years.shown, now)
  require spares_years(years, link, cost)
  claim if best_change(years, now, link) returns advice
      and now.first() is some(worst)
      and study_of(with_cost(years.shown, link, cost)) returns other
      and (every after in other.overloads {
        after.outage != :nothing and after.fullness() < worst.fullness()
      }) {
    advice is some(change)
      and every after in change.overloads { after.fullness() < worst.fullness() }
  }
}

data Candidate { cost: Cost, overloads: List<Overload> }

// Of several costs that help as much, this keeps the one that's nearest to the present cost.
fn best_cost(years: YearsSoFar, now: [Overload], link: Size) -> Candidate? {
  require years.has_link(link)
  claim if result is some(it) { is_improvement(years, now, link, it.cost, it.overloads) }
  claim if is_ranking_of(years.shown, now) {
    is_unbeaten(years, now, link, result?.overloads else now)
  }

  plan = years.shown
  var best: Candidate? = none
  costs = costs_worth_trying(years, link)
  for at, cost in costs {
    invariant if best is some(it) { is_improvement(years, now, link, it.cost, it.overloads) }
    invariant if is_ranking_of(plan, now) {
      (every overload in best?.overloads else now { is_outage_of(plan, overload.outage) })
        and every done in costs[..at] {
          is_barred(years, link, done)
            or is_ruled_out(with_cost(plan, link, done), now, best?.overloads else now)
        }
    }

    changed = with_cost(plan, link, cost)
    to_beat = copy (best?.overloads else now)
    if not is_milder(first_look(changed, to_beat), to_beat) { continue }
    if not years.earlier.all(past => spares_year(past.plan, link, cost)) { continue }

    overloads = study_of(changed).overloads
    if is_milder(overloads, to_beat) and spares_ordinary_day(overloads, now) {
      proof milder_is_transitive(severity(overloads), severity(to_beat), severity(now))
      proof stays_ruled_out(now, to_beat, overloads)
      best = Candidate { cost, overloads }
    }
  }

  prove every cost: Cost {
    if is_ranking_of(plan, now) and spares_years(years, link, cost) {
      cannot_beat(with_cost(plan, link, cost), now, best?.overloads else now)
    }
  } by {
    no_cost_is_better(years, link, costs, now, best?.overloads else now, cost)
  }

  best
}

// The page offers the first as the best change, and goes by it to say if the worst can be eased.
pub fn best_first(suggestions: [Suggestion]) -> List<Suggestion> {
  claim is_permutation(result, suggestions)
  claim every i in 0..result.size {
    every j in 0..i { not is_milder(result[i].overloads, result[j].overloads) }
  }

  suggestions.sorted_by(it => (severity(it.overloads), it.link))
}

// The first place in the ranking that a change improves, counting from 0.
pub fn first_eased(before: [Overload], after: [Overload]) -> Size {
  claim if is_milder(after, before) { is_eased_at(after, before, result) }

  severity(before).common_prefix(severity(after)).size
}

// Two rankings are compared from the top, and the first place where they differ decides. So easing
// the worst overload beats anything else, and where that can't be done, the next one counts.
pub fn is_milder(a: [Overload], b: [Overload]) -> Bool {
  claim result == any place in 0..b.size { is_eased_at(a, b, place) }

  severity(a) < severity(b)
}

pub spec fn is_eased_at(a: [Overload], b: [Overload], place: Int) -> Bool {
  0 <= place < b.size
    and place <= a.size
    and (every i in 0..place { a[i].fullness() == b[i].fullness() })
    and (place == a.size or a[place].fullness() < b[place].fullness())
}

pub fn severity(ranking: [Overload]) -> List<Fullness> {
  ranking.map(overload => overload.fullness())
}

pub fn on_ordinary_day(ranking: [Overload]) -> List<Overload> {
  claim every overload: Overload {
    result.has(overload) == (ranking.has(overload) and overload.outage == :nothing)
  }

  claim if is_worst_first(ranking) { is_worst_first(result) }
  claim if ranking.all_distinct(overload => (overload.outage, overload.lane)) {
    result.all_distinct(overload => (overload.outage, overload.lane))
  }

  ranking.filter(overload => overload.outage == :nothing)
}

// A failure is rare, so easing one isn't worth a harsher day on all the others.
fn spares_ordinary_day(after: [Overload], before: [Overload]) -> Bool {
  claim result == not is_milder(on_ordinary_day(before), on_ordinary_day(after))
  claim if every new in after { new.outage != :nothing } { result }
  claim if result and is_worst_first(after) {
    every new in after {
      if new.outage == :nothing {
        any was in before { was.outage == :nothing and was.fullness() >= new.fullness() }
      }
    }
  }

  (was, will_be) = (on_ordinary_day(before), on_ordinary_day(after))
  prove if will_be.size > 0 and not is_milder(was, will_be) {
    was.size > 0 and was[0].fullness() >= will_be[0].fullness() and before.has(was[0])
  }

  not is_milder(was, will_be)
}

pub spec fn spares_years(years: YearsSoFar, link: Size, cost: Cost) -> Bool {
  require years.has_link(link)

  every past in years.earlier {
    spares_year(past.plan, link, cost) returns _ and spares_year(past.plan, link, cost)
  }
}

fn spares_year(past: Plan, link: Size, cost: Cost) -> Bool {
  require link < past.links.size

  not is_milder(daily_ranking(past), daily_ranking(with_cost(past, link, cost)))
}

// The ordinary day's part of a plan's ranking.
fn daily_ranking(plan: Plan) -> List<Overload> {
  claim is_part_of_ranking(plan, result)
  claim every overload: Overload {
    result.has(overload) == (overload.outage == :nothing and is_overload_of(plan, overload))
  }

  ranked(overloads_in(plan, route(plan, :nothing)))
}

// Most costs don't help, and the outages that already have overloads soon show it. So this ranks
// just those, and stops once the changed plan is no milder. The rest could only add to the ranking.
fn first_look(changed: Plan, to_beat: [Overload]) -> List<Overload> {
  spec are_its_outages = every overload in to_beat { is_outage_of(changed, overload.outage) }
  claim if are_its_outages { is_part_of_ranking(changed, result) }

  var so_far = List<Overload>()
  outages = Set<Outage>.of(to_beat.map(overload => overload.outage)).keys()
  for at, outage in outages {
    invariant every overload in so_far { outages[..at].has(overload.outage) }
    invariant if are_its_outages { is_part_of_ranking(changed, so_far) }

    more = overloads_in(changed, route(changed, outage))
    prove if are_its_outages {
      every overload in more { is_overload_of(changed, overload) }
    }

    prove every overload in so_far { overload.outage != outage }
    prove if are_its_outages {
      (so_far + more).all_distinct(overload => (overload.outage, overload.lane))
    }

    so_far = ranked(so_far + more)
    if not is_milder(so_far, to_beat) { break }
  }

  so_far
}
