// Starting over, and taking plans and findings in and out as files.
import browser
import icons { Icon }
import json
import locale
import uploads
import widgets/menus { Menu, MenuItem }
import widgets/toasts
import ./report { findings_csv, to_buy_csv }
import ./rules/buying { to_buy }
import ./rules/forecast { forecast_of }
import ./rules/naming { has_blank_name, read_mending_names, read_plan }
import ./rules/plan { Plan }
import ./rules/tonga { tonga }
import ./state/document
import ./state/drawing { Tool }
import ./state/looking_ahead
import ./state/timeline

// The largest plan there can be takes under a fifth of this.
const max_file_bytes = 1_000_000

pub view PlanMenu() {
  <uploads.FileButton
    class="ghost small"
    aria-label="Open a plan"
    accept=".json"
    multiple={false}
    on.files={for file in value { open_file(file) }}
  >
    <Icon name={icons.folder_open}/><span class="wide-only">"Open"</span>
  </uploads.FileButton>
  <Menu class="ghost small" aria-label="Plan">
    view label() { "Plan"<Icon name={icons.chevron_down}/> }
    <MenuItem on.click={start_blank()}>"Start with an empty sea"</MenuItem>
    <MenuItem on.click={switch_to(tonga(), "This is the Tonga example.")}>
      "Load the Tonga example"
    </MenuItem>
    <MenuItem on.click={download_plan()}>"Download the plan"</MenuItem>
    <MenuItem on.click={download_findings()}>"Download the findings as CSV"</MenuItem>
    <MenuItem on.click={download_to_buy()}>"Download To buy as CSV"</MenuItem>
    for i, item in document.shelved key i {
      <MenuItem on.click={switch_to(item.plan, "This is the earlier plan.")}>
        <span style.padding-block="0.25rem">
          "Bring back the plan with {size_of(item.plan)}"<br/>
          <small class="muted">"Replaced on {locale.date_time(item.at)}"</small>
        </span>
      </MenuItem>
    }
  </Menu>
}

fn size_of(plan: Plan) -> Text {
  routers = plan.routers.size.with_noun("router", "routers")
  "{routers} and {plan.links.size.with_noun("link", "links")}"
}

fn switch_to(plan: Plan, news: Str, tool: Tool = :select) {
  has_changed = plan != document.plan
  if not document.replace_with(plan) { return }
  drawing.pick_tool(tool)
  toasts.show(if has_changed { "{news} Undo brings back the last plan." } else { news })
}

fn start_blank() { switch_to(Plan(), "The sea is empty.", tool: :router) }

action open_file(file: File) {
  queue if running

  text = if Files.size(file) > max_file_bytes { none } else { await Files.read_text(file) }
  match read_plan(text else "") {
    some(plan) => switch_to(plan, "Opened {Files.name(file)}.")
    none => toasts.show("{Files.name(file)} {fault_of(text else "")}", kind: :error)
  }
}

// Why some text was refused as a plan.
fn fault_of(text: Str) -> Str {
  if read_mending_names(text) is none { return "isn't a plan that this page can read." }
  if json.try_decode<Plan>(text) is some(plan) and has_blank_name(plan) {
    return "has a router or a mast with a blank name. Give it a name, and open it again."
  }

  "has two routers or two masts with the same name. Give each its own, and open it again."
}

fn download_plan() {
  Files.download(File([json.pretty(json.encode(document.plan))], "island-links.json"))
}

fn download_findings() {
  year = if timeline.year == 0 { "" } else { "-year-{timeline.year}" }
  sheet = findings_csv(timeline.plan, timeline.study)
  Files.download(File([sheet], "island-link-findings{year}.csv"))
}

// If the forecast isn't ready, it's worked out here and now.
fn download_to_buy() {
  purchases = looking_ahead.purchases else to_buy(document.plan, forecast_of(document.plan))
  Files.download(File([to_buy_csv(document.plan, purchases)], "island-link-to-buy.csv"))
}
