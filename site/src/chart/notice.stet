// A line over the chart, for when it's doing something other than showing the plan as it is.
import ../rules/outage { Outage }
import ../rules/plan { Demand, Plan }
import ../rules/routing { trace_demand }
import ../state/document
import ../state/drawing { Tool }
import ../state/viewing
import ../words/names { demand_name, link_name }
import ../words/phrase { Phrase }
import ../words/phrase_view { PhraseView }

pub view Notice() {
  if viewing.preview is some(preview) {
    (link, cost) = (preview.link, preview.cost)
    <div class="notice">
      <p role="status">"Preview: the {link_name(viewing.plan, link)} at a cost of {cost}"</p>
      <button class="small primary" on.click={document.change(plan => plan.set_cost(link, cost))}>
        "Apply"
      </button>
      <button class="small ghost" on.click={viewing.end_preview()}>"End preview"</button>
    </div>
  } else if viewing.followed is some(demand) {
    <div class="notice">
      <p role="status"><PhraseView phrase={describe_way(viewing.plan, viewing.outage, demand)}/></p>
      <button class="small ghost" on.click={viewing.show_whole_plan()}>"Show all traffic"</button>
    </div>
  } else if drawing.tool != :select {
    <div class="notice">
      <p role="status">{instruction(viewing.plan, drawing.tool, drawing.link_start)}</p>
      if drawing.tool is :router | :mast {
        <button class="small ghost" on.click={drawing.place_anywhere()}>"Place it for me"</button>
      }
      <button class="small" on.click={drawing.pick_tool(:select)}>"Done"</button>
    </div>
  }
}

fn describe_way(plan: Plan, outage: Outage, demand: Demand) -> Phrase {
  fate = match trace_demand(plan, outage, demand).costs[demand.from] {
    some(cost) => "at a path cost of {cost.with_commas()}"
    none => "is cut off"
  }

  demand_name(plan, demand).followed_by(": {demand.mbps.with_commas()} Mb/s {fate}")
}

fn instruction(plan: Plan, tool: Tool, link_start: Size?) -> Text {
  if tool == :router { return "Click the sea to place a router." }
  if tool == :mast { return "Click the sea to place a mast." }
  if plan.routers.size < 2 { return "A link joins two routers, so add those first." }
  start = link_start else return "Choose the router where the link starts."
  "From {plan.routers[start].name} to which router?"
}
