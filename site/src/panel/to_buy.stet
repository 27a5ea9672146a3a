// The links that go over the planning limit, with what to order for each and a button to book it.
import fields
import extra/data_table
import ../level { level_of }
import ../rules/buying { Purchase, book }
import ../rules/plan { Plan }
import ../state/delete_key
import ../state/document
import ../state/looking_ahead
import ../state/timeline
import ../state/viewing
import ../words/figures { percent_over }
import ../words/names { link_name, outage_name, year_name }
import ../words/phrase_view { PhraseView }
import ../words/sentences { early_end, note_on }

data BuyRow { place: Size, link: Text, due: Text, worst: Text, order: Int }
BuyRow is fields.Fields

const columns = [
  data_table.column("due", "Due", sortable: false),
  data_table.column("link", "Link, and its worst then", sortable: false, cell_class: "wrap"),
  data_table.column("order", "Order, Mb/s", sortable: false),
]

fn buy_row(plan: Plan, place: Size, purchase: Purchase) -> BuyRow {
  BuyRow {
    place,
    link: link_name(plan, purchase.link),
    due: year_name(purchase.due),
    worst: percent_over(purchase.fullness, plan.outlook.limit),
    order: purchase.order,
  }
}

pub view ToBuy() {
  live purchases = looking_ahead.purchases
  live limit = document.plan.outlook.limit
  live span = if timeline.last == 0 { "today" } else { "from today to {year_name(timeline.last)}" }

  <section class="to-buy" tabindex="-1">
    <header>
      <h3>"To buy"</h3>
      if @purchases is some(all) and not all.is_empty() {
        <button
          class="small primary"
          disabled={not all.any(it => it.can_be_booked())}
          on.click={document.change(it => book(edit it, all))}
        >
          "Book all"
        </button>
      }
    </header>
    match @purchases {
      none => <p class="hint" role="status">"Trying each outage in each year…"</p>
      some([]) => <p class="clear">"Nothing to buy. No link goes over {@limit}% {@span}."</p>
      some(all) => {
        <p class="hint">
          "These links go over {@limit}% {@span}. Choose one to see it. Book gives it the size to order, in time."
        </p>
        <Purchases plan={document.plan} purchases={all}/>
      }
    }
    if early_end(document.plan) is some(why) {
      <p class="early"><PhraseView phrase={why}/></p>
    }
    if not timeline.study.cuts().is_empty() {
      <p class="lost">
        "Some traffic can be cut off, and capacity won't help it. That needs another link."
      </p>
    }
  </section>
}

view Purchases(plan: Plan, purchases: [Purchase]) {
  live rows = List.filled_by(purchases.size, i => buy_row(plan, i, purchases[i]))
  live table = data_table.table(@rows, row => "{purchases[row.place].link}", columns)

  <data_table.Table table={@table} label="To buy" cards={false}>
    view cell(row, field) {
      purchase = purchases.get(row.place) else return
      match field {
        "due" => <span class="due">{row.due}</span>
        "link" => <button
          class="plain row-link"
          aria-current={purchase.due == timeline.year and purchase.outage == viewing.outage}
          on.click={viewing.show_purchase(purchase)}
          on.focusin={delete_key.note_focus(:thing(:link(purchase.link)))}
        >
          {row.link}
          <small>
            <strong class="load level-{level_of(purchase.fullness).name}">{row.worst}</strong>
            ", {outage_name(plan, purchase.outage)}"
          </small>
        </button>
        else => <OrderCell purchase={purchase} name={row.link}/>
      }
    }
  </data_table.Table>
  if @table.page_count > 1 { <data_table.Footer table={@table}/> }
}

view OrderCell(purchase: Purchase, name: Str) {
  <div class="order">
    <span>
      <strong>{purchase.order.with_commas()}</strong>
      <small>"needs {purchase.need.with_commas()}"</small>
    </span>
    if purchase.can_be_booked() {
      <button
        class="small"
        aria-label="Book {name}"
        on.click={document.change(it => book(edit it, [purchase]))}
        on.focusin={delete_key.note_focus(:thing(:link(purchase.link)))}
      >
        "Book"
      </button>
    } else {
      <span class="too-large">{note_on(purchase.remedy)}</span>
    }
  </div>
  if purchase.remedy is :bring_forward(_) {
    <small class="remark">{note_on(purchase.remedy)}</small>
  }
}
