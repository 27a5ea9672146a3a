// Looks for a change to one link's cost that eases the overloads.
import ./outage { Outage }
import ./plan { Cost, Plan, with_cost }
import ./routing { route }
import ./study { Fullness, Overload, is_worst_first, overloads_in, ranked, study_of }
import ./ties { costs_worth_trying }

// `overloads` is the ranking as it would be after the change.
pub data Suggestion { link: Size, cost: Cost, overloads: List<Overload> }

// Returns the cost for this link that helps most, or none if no cost helps. Of several that help as
// much, it's the one that's nearest to the present cost. `now` is the plan's ranking as it stands.
pub fn best_change(plan: Plan, now: [Overload], link: Size) -> Suggestion? {
  require link < plan.links.size
  claim if result is some(change) {
    change.link == link
      and is_worst_first(change.overloads)
      and is_milder(change.overloads, now)
      and change.overloads == study_of(with_cost(plan, link, change.cost)).overloads
  }

  // Taking the advice never makes the worst case worse, or the worst of an ordinary day.
  claim if result is some(change) {
    every after in change.overloads { after.fullness() <= now[0].fullness() }
  }

  claim if result is some(change) {
    every after in change.overloads {
      if after.outage == :nothing {
        any before in now {
          before.outage == :nothing and before.fullness() >= after.fullness()
        }
      }
    }
  }

  var best: Suggestion? = none
  for cost in costs_worth_trying(plan, link) {
    invariant if best is some(change) { is_milder(change.overloads, now) }

    trial = with_cost(plan, link, cost)
    to_beat = copy (best?.overloads else now)
    if is_hopeless(trial, to_beat) { continue }

    overloads = study_of(trial).overloads
    if is_milder(overloads, to_beat) and spares_ordinary_day(overloads, now) {
      proof milder_is_transitive(severity(overloads), severity(to_beat), severity(now))
      best = Suggestion { link, cost, overloads }
    }
  }

  best
}

// Two rankings are compared from the top, and the first place where they differ decides. So easing
// the worst overload beats anything else, and where that can't be done, the next one counts.
pub fn is_milder(a: [Overload], b: [Overload]) -> Bool { severity(a) < severity(b) }

pub fn severity(ranking: [Overload]) -> List<Fullness> {
  ranking.map(overload => overload.fullness())
}

// A failure is rare, so easing one isn't worth congestion on every other day.
fn spares_ordinary_day(after: [Overload], before: [Overload]) -> Bool {
  after.all(
    new => new.outage != :nothing
      or before.any(was => was.outage == :nothing and was.fullness() >= new.fullness())
  )
}

// Most costs don't help, and the outages that already have overloads soon show it. The outages that
// are left could only add to the ranking.
fn is_hopeless(trial: Plan, to_beat: [Overload]) -> Bool {
  var so_far = List<Overload>()
  for outage in Set<Outage>.of(to_beat.map(overload => overload.outage)) {
    so_far = ranked(so_far + overloads_in(trial, route(trial, outage)))
    if not is_milder(so_far, to_beat) { return true }
  }

  to_beat.is_empty()
}

proof fn milder_is_transitive(a: [Int], b: [Int], c: [Int]) {
  claim if a < b and b < c { a < c }
}
