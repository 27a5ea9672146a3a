// Tries each link's costs in the background, whenever the routing could have changed.
import worker
import ../rules/advice { Suggestion, best_change, best_first }
import ../rules/plan { Demand, Link, Plan }
import ../rules/study { Overload }
import ../rules/warnings { worst_loads }
import ./timeline

const worker_count = 3

// All that routing depends on. Moving or renaming something doesn't begin a new search.
data Wiring { mast_count: Size, links: List<Link>, demands: List<Demand> }

fn wiring_of(plan: Plan) -> Wiring {
  Wiring { mast_count: plan.masts.size, links: plan.links, demands: plan.demands }
}

data Search { wiring: List<Wiring>, links_tried: Size = 0, found: List<Suggestion> = [] }

// The advice for a year depends on each year up to it.
live wiring: List<Wiring> = timeline.earlier.map(wiring_of) + [wiring_of(timeline.plan)]

var latest = Search { wiring: @wiring }

// Advice about an earlier plan is never shown, even for a moment.
live current = if @latest.wiring == @wiring { @latest } else { Search { wiring: @wiring } }

pub live links_tried = @current.links_tried
pub live is_done = @links_tried == timeline.plan.links.size

// The best comes first. They're held back until the end, so that no button moves as it's pressed.
pub live suggestions: List<Suggestion> = if @is_done { best_first(@current.found) } else { [] }

task try_each_link {
  restart on @wiring

  try_share.stop()
  @latest = Search { wiring: @wiring }
  if timeline.study.overloads.is_empty() { return }

  // One edit often follows another, as when someone steps a cost up.
  await sleep(150ms)
  for first in 0..worker_count {
    try_share(timeline.plan, timeline.earlier, timeline.study.overloads, first)
  }
}

action try_share(plan: Plan, earlier: List<Plan>, now: List<Overload>, first: Size) {
  overlap if running

  // If the browser can't start a worker, the page does the work itself.
  worsts = await worker.run(() => worst_loads(earlier)) else worst_loads(earlier)
  for link in first..plan.links.size by worker_count {
    best = await worker.run(() => best_change(plan, now, link, earlier: earlier, worsts: worsts))
      else best_change(plan, now, link, earlier: earlier, worsts: worsts)
    if best is some(suggestion) { @latest.found.push(suggestion) }
    @latest.links_tried += 1
  }
}
