// The traffic between islands: a form to enter it, and a table to change it or follow it.
import fields
import icons { Icon }
import extra/data_table
import ../rules/plan { Demand, Mbps, Plan }
import ../state/delete_key
import ../state/document
import ../state/timeline
import ../state/viewing
import ../words/names { demand_name }
import ../words/phrase { Phrase }
import ../words/phrase_view { PhraseView }
import ./year_figure { YearFigure }

data TrafficRow { index: Size, pair: Text, name: Text, mbps: Int, growth: Int }
TrafficRow is fields.Fields

const columns = [
  data_table.column("name", "From and to", cell_class: "wrap"),
  data_table.column("mbps", "Mb/s"),
  data_table.column("growth", "Growth, %", sortable: false),
  data_table.actions_column("Remove", width: 48),
]

fn traffic_row(plan: Plan, index: Size) -> TrafficRow {
  demand = plan.demands[index]
  TrafficRow {
    index,
    pair: "{demand.from} {demand.to}",
    name: demand_name(plan, demand).plain(),
    mbps: demand.mbps,
    growth: demand.growth else plan.outlook.growth,
  }
}

pub view Traffic() {
  if document.plan.routers.size < 2 {
    <p class="hint">"Traffic goes from one router to another, so put at least two on the chart."</p>
  } else {
    // The form starts over if its routers may have been renumbered.
    <TrafficForm key={document.numbering} plan={document.plan}/>
    <TrafficTable plan={document.plan}/>
  }
}

view TrafficForm(plan: Plan) {
  var from: Size = 0
  var to: Size = 1
  var amount: Mbps? = none
  var is_both_ways = false

  live is_replacing = plan.find_demand(@from, @to) is not none
    or (@is_both_ways and plan.find_demand(@to, @from) is not none)

  fn submit() {
    mbps = @amount else return
    is_entered = document.change(it => {
      it.set_amount(@from, @to, mbps)
      if @is_both_ways { it.set_amount(@to, @from, mbps) }
    })

    if is_entered { @amount = none }
  }

  <form on.submit={submit()}>
    <label>"From" <RouterSelect plan={plan} router={edit @from}/></label>
    <label>"To" <RouterSelect plan={plan} router={edit @to}/></label>
    <label>"Mb/s" <input type="number" min="1" max="100000" required value={edit @amount}/></label>
    <label class="both">
      <input type="checkbox" checked={edit @is_both_ways}/>"The same both ways"
    </label>
    <button class="primary">
      if @is_replacing { "Replace" } else { "Add" }
    </button>
  </form>
}

view RouterSelect(plan: Plan, edit router: Size) {
  <select value={edit @router}>
    for i, choice in plan.routers key i { <option value={i}>{choice.name}</option> }
  </select>
}

view TrafficTable(plan: Plan) {
  live rows = List.filled_by(plan.demands.size, index => traffic_row(plan, index))
  live table = data_table.table(@rows, row => row.pair, columns)

  <section class="traffic" tabindex="-1">
    if not @rows.is_empty() {
      <p class="hint">
        "Choose a row's name to follow that traffic on the chart. A row with no growth of its own has the plan's, which is set under To buy."
      </p>
    }
    <data_table.Table
      table={@table}
      label="Traffic"
      cards={false}
      empty="There's no traffic yet."
      on.focusin={delete_key.note_focus(:traffic)}
    >
      view cell(row, field) {
        demand = plan.demands.get(row.index) else return
        in_year = timeline.plan.demands.get(row.index) else return
        match field {
          "name" => <FollowButton demand={in_year} name={demand_name(plan, demand)}/>
          "mbps" => {
            <input
              type="number"
              min="1"
              max="100000"
              aria-label="Mb/s from {row.name}"
              value={demand.mbps}
              on.change={document.change(it => it.set_demand(Demand { ..demand, mbps: value }))}
            />
            <YearFigure mbps={in_year.mbps}/>
          }
          "growth" => <input
            class="growth"
            type="number"
            min="0"
            max="100"
            aria-label="Growth of {row.name}"
            placeholder="{plan.outlook.growth}"
            value={demand.growth}
            on.change={document.change(it => it.set_demand(Demand { ..demand, growth: value }))}
          />
          else => <button
            class="ghost icon small"
            aria-label="Remove {row.name}"
            on.click={document.change(it => it.remove_demand(row.index))}
          >
            <Icon name={icons.trash_2}/>
          </button>
        }
      }
    </data_table.Table>
    if @table.page_count > 1 { <data_table.Footer table={@table}/> }
  </section>
}

view FollowButton(demand: Demand, name: Phrase) {
  is_followed = viewing.followed == demand

  <button
    class="plain follow"
    aria-label="Follow {name.plain()}"
    aria-pressed={is_followed}
    on.click={if is_followed { viewing.show_whole_plan() } else { viewing.follow(demand) }}
  >
    <Icon name={icons.route}/><PhraseView phrase={name}/>
    if viewing.routing.cut_off.has(demand) { <span class="lost">"cut off"</span> }
  </button>
}
