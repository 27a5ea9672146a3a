// Under the chart: a bar for each outage, as tall as its fullest link.
import icons { Icon }
import ../level { level_of }
import ../rules/outage { Outage }
import ../rules/plan { Plan }
import ../rules/routing { Routing }
import ../rules/study { Fullness, full, outage_fullness }
import ../state/timeline
import ../state/viewing
import ../words/figures { percent }
import ../words/names { outage_name, short_outage_name }
import ./legend { Legend }
import ./links { icon_of }

// A bar stops growing here, so that one huge overload doesn't flatten the rest.
const tallest = full * 5 / 2

pub view Strip() {
  <section class="strip" aria-label="Outages">
    <div class="caption">
      <h3>"Fullest link in each outage"</h3>
      <Legend/>
      <button
        class="small"
        disabled={viewing.study.routings.size == 1}
        on.click={viewing.toggle_tour()}
      >
        if viewing.is_touring {
          <Icon name={icons.square}/>"Stop here"
        } else {
          <Icon name={icons.play}/>"Fail each in turn"
        }
      </button>
    </div>
    <div class="bars">
      for i, routing in viewing.study.routings key i {
        <Bar plan={viewing.plan} routing={routing}/>
      }
    </div>
  </section>
}

view Bar(plan: Plan, routing: Routing) {
  live fullest = outage_fullness(plan, routing)
  live is_shown = viewing.outage == routing.outage

  <button
    class="plain bar level-{level_of(@fullest).name}"
    id={if @is_shown { "shown-outage" } else { none }}
    aria-label={outage_name(plan, routing.outage)}
    aria-description="Fullest link {percent(@fullest)}{if routing.cut_off.is_empty() { "" } else { ", and some traffic is cut off" }}"
    aria-pressed={@is_shown}
    data-tip={outage_name(plan, routing.outage)}
    on.click={viewing.show(routing.outage)}
  >
    <span class="figure">{percent(@fullest)}</span>
    <span class="well">
      if viewing.preview is not none and timeline.study.during(routing.outage) is some(before) {
        <span
          class="before"
          style.height="{height_of(outage_fullness(timeline.plan, before))}%"
        ></span>
      }
      <span class="fill" style.height="{height_of(@fullest)}%"></span>
    </span>
    <span class="symbols">
      <Icon name={outage_icon(plan, routing.outage)}/>
      if not routing.cut_off.is_empty() { <span class="cut"><Icon name={icons.unplug}/></span> }
    </span>
    <span class="label">{short_outage_name(plan, routing.outage)}</span>
  </button>
}

fn height_of(fullness: Fullness) -> Int { min(fullness, tallest) * 100 / tallest }

fn outage_icon(plan: Plan, outage: Outage) -> icons.Drawing {
  match outage {
    :nothing => icons.sun
    :link(link) => icon_of(plan.links[link].medium)
    :mast(_) => icons.radio_tower
  }
}
