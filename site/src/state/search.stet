// Tries each link's costs in the background, whenever the suggestions could have changed.
import worker
import ../rules/advice { Suggestion, best_change, best_first }
import ../rules/plan { Demand, Link, Plan }
import ../rules/study { Overload }
import ../rules/years_so_far { YearsSoFar }
import ./timeline

const worker_count = 3

// The page keeps a search until these change, in any year up to the one that's shown. Unlike
// ForecastInputs they have whole links, since an overload depends on capacity. They have no names
// or places, so moving or renaming something doesn't begin a new search.
data SearchInputs { mast_count: Size, links: List<Link>, demands: List<Demand> }

fn search_inputs(plan: Plan) -> SearchInputs {
  SearchInputs { mast_count: plan.masts.size, links: plan.links, demands: plan.demands }
}

data Search { inputs: List<SearchInputs>, links_tried: Size = 0, found: List<Suggestion> = [] }

live inputs: List<SearchInputs> =
  timeline.earlier.map(search_inputs) + [search_inputs(timeline.plan)]

var latest = Search { inputs: @inputs }

// Advice about an earlier plan is never shown, even for a moment.
live current = if @latest.inputs == @inputs { @latest } else { Search { inputs: @inputs } }

pub live links_tried = @current.links_tried
pub live is_done = @links_tried == timeline.plan.links.size

// The best comes first. They're held back until the end, so that no button moves as it's pressed.
pub live suggestions: List<Suggestion> = if @is_done { best_first(@current.found) } else { [] }

task try_each_link {
  restart on @inputs

  try_share.stop()
  @latest = Search { inputs: @inputs }
  if timeline.study.overloads.is_empty() { return }

  // One edit often follows another, as when someone steps a cost up.
  await sleep(150ms)
  for first in 0..worker_count {
    try_share(timeline.plan, timeline.earlier, timeline.study.overloads, first)
  }
}

action try_share(plan: Plan, earlier: List<Plan>, now: List<Overload>, first: Size) {
  overlap if running

  // If the browser can't start a worker, the page does the work itself.
  years = await worker.run(() => YearsSoFar(plan, earlier)) else YearsSoFar(plan, earlier)
  for link in first..plan.links.size by worker_count {
    best = await worker.run(() => best_change(years, now, link)) else best_change(years, now, link)
    if best is some(suggestion) { @latest.found.push(suggestion) }
    @latest.links_tried += 1
  }
}
