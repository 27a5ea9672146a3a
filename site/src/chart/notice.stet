// A line over the chart, for when it's doing something other than showing the plan as it is.
import ../state/document
import ../state/viewing
import ../words { link_name }

pub view Notice() {
  if viewing.trial is some((link, cost)) {
    <div class="notice">
      <p role="status">"Preview: the {link_name(viewing.plan, link)} at a cost of {cost}"</p>
      <button class="small primary" on.click={document.change(plan => plan.set_cost(link, cost))}>
        "Apply"
      </button>
      <button class="small ghost" on.click={viewing.end_trial()}>"End preview"</button>
    </div>
  }
}
