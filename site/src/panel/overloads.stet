// The ranking of every overload in every outage, and the outages that cut traffic off.
import fields
import extra/data_table
import ../rules/flows { parts_of }
import ../rules/plan { Plan }
import ../rules/routing { Routing }
import ../rules/study { Overload }
import ../state/timeline
import ../state/viewing
import ../words/figures { mbps, percent }
import ../words/names { demand_names, full_lane_name, outage_name }
import ../words/phrase_view { PhraseView }

data Ranked { rank: Int, place: Text, cause: Text, fullness: Int, excess: Int }
Ranked is fields.Fields

const columns = [
  data_table.column("rank", "#", sortable: false),
  data_table.column("place", "Where, and when", sortable: false, cell_class: "wrap"),
  data_table.column("fullness", "Load", sortable: false),
]

fn ranked_row(plan: Plan, rank: Int, overload: Overload) -> Ranked {
  Ranked {
    rank,
    place: full_lane_name(plan, overload.lane).plain(),
    cause: outage_name(plan, overload.outage),
    fullness: overload.fullness(),
    excess: overload.excess(),
  }
}

pub view Overloads() {
  live overloads = timeline.study.overloads
  live rows = List.filled_by(@overloads.size, i => ranked_row(timeline.plan, i + 1, @overloads[i]))
  live table = data_table.table(@rows, row => "{row.rank}", columns)

  if not @rows.is_empty() {
    <section class="overloads">
      <h3>"Overloads, worst first"</h3>
      <p class="hint">"Choose one to see it, and a link on the chart to change it."</p>
      <data_table.Table table={@table} label="Overloads" cards={false}>
        view cell(row, field) {
          overload = @overloads.get(row.rank - 1) else return
          match field {
            "rank" => <span class="muted">"{row.rank}"</span>
            "place" => {
              <button
                class="plain row-link"
                aria-current={overload.outage == viewing.outage}
                on.click={viewing.show_finding(overload.outage)}
              >
                <PhraseView phrase={full_lane_name(timeline.plan, overload.lane)}/>
                <small>{row.cause}</small>
              </button>
            }
            else => {
              <strong class="over">{percent(row.fullness)}</strong>
              <small>"{mbps(row.excess)} Mb/s over"</small>
            }
          }
        }
      </data_table.Table>
      if @table.page_count > 1 { <data_table.Footer table={@table}/> }
    </section>
  }
}

pub view Cuts() {
  live cuts = timeline.study.cuts()

  if not @cuts.is_empty() {
    <section class="cuts">
      <h3>"Cut off"</h3>
      <p class="hint">
        "This traffic has no route at all. It needs another link, since no cost can help."
      </p>
      <ul>
        for i, routing in @cuts key i { <Cut plan={timeline.plan} routing={routing}/> }
      </ul>
    </section>
  }
}

view Cut(plan: Plan, routing: Routing) {
  <li>
    <button
      class="plain cut"
      aria-current={routing.outage == viewing.outage}
      on.click={viewing.show_finding(routing.outage)}
    >
      <span>
        {outage_name(plan, routing.outage)}
        <small><PhraseView phrase={demand_names(plan, routing.cut_off)}/></small>
      </span>
      <strong>"{mbps(routing.cut_off.sum(parts_of))} Mb/s"</strong>
    </button>
  </li>
}
