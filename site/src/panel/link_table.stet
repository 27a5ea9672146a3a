// Every link, with its cost and capacity to edit in place.
import fields
import extra/data_table
import ../level { level_of }
import ../rules/plan { Plan }
import ../rules/study { Study }
import ../state/delete_key
import ../state/document
import ../state/selection
import ../state/timeline
import ../words/figures { percent }
import ../words/names { kind_of_link, link_name, year_name }
import ./link_fields { CapacityField, CostField }

data LinkRow { index: Size, ends: Text, cost: Int, capacity: Int, worst: Int }
LinkRow is fields.Fields

const columns = [
  data_table.column("ends", "Link", cell_class: "wrap"),
  data_table.column("cost", "Cost"),
  data_table.column("capacity", "Mb/s"),
  data_table.column("worst", "Worst"),
]

fn link_row(plan: Plan, study: Study, index: Size) -> LinkRow {
  link = plan.links[index]
  LinkRow {
    index,
    ends: "{plan.routers[link.a].name}–{plan.routers[link.b].name}",
    cost: link.cost,
    capacity: document.plan.links[index].capacity,  // It's sorted by what its field has.
    worst: study.worst_for(plan, index),
  }
}

pub view LinkTable() {
  live plan = timeline.plan
  live rows = List.filled_by(@plan.links.size, index => link_row(@plan, timeline.study, index))
  live table = data_table.table(@rows, row => "{row.index}", columns)

  <section class="links">
    <p class="hint">
      "A lower cost draws more traffic. Worst is the fullest that a link gets in any outage."
    </p>
    <data_table.Table
      table={@table}
      label="Links"
      cards={false}
      empty="There are no links yet. Draw one on the chart."
    >
      view cell(row, field) {
        link = @plan.links.get(row.index) else return
        name = link_name(@plan, row.index)
        match field {
          "ends" => <button
            class="plain"
            on.click={selection.choose(:link(row.index))}
            on.focusin={delete_key.note_focus(:thing(:link(row.index)))}
          >
            {row.ends}<small>{kind_of_link(@plan, row.index)}</small>
            if document.plan.links.get(row.index)?.upgrade is some(upgrade) {
              <small>
                "Upgrade to {upgrade.capacity.with_commas()} in {year_name(upgrade.year)}"
              </small>
            }
          </button>
          "cost" => <CostField index={row.index} link={link} aria-label="Cost of {name}"/>
          "capacity" => <CapacityField
            index={row.index}
            link={link}
            aria-label="Capacity of {name}"
          />
          else => <strong class="load level-{level_of(row.worst).name}">
            {percent(row.worst)}
          </strong>
        }
      }
    </data_table.Table>
    if @table.page_count > 1 { <data_table.Footer table={@table}/> }
  </section>
}
