// Correcting what has been typed never removes anything from the plan.
import test_tabs { BrowserTab, css }
import ./page_helpers { enter, open_plan, saved_plan }
import ./rules/plan { Demand, Plan }
import ./rules/sketch { demand, microwave, sketch, upgraded }

with test_tabs

test "in a row's field, Backspace edits the text" {
  tab = open_plan(sketch(2, [], [demand(0, 1, 10)]))
  tab.click("Router A")
  tab.click("Traffic")
  tab.type("Mb/s from A → B", "25")
  tab.press("backspace")
  tab.press("enter")
  expect saved_plan(tab).demands == [demand(0, 1, 2)]
}

// There are more links than fit on one page of their table.
fn many_links() -> Plan {
  sketch(3, List.filled_by(29, i => microwave(0, 1, i + 1, capacity: 1000)), [demand(0, 1, 10)])
}

test "correcting a cost whose row has gone to the next page doesn't remove the selected router" {
  tab = open_plan(many_links())
  tab.click("Router C")
  tab.click("Links")
  tab.click(css(".links th button", showing: "Cost"))
  enter(tab, "Cost of A–B microwave", "500")
  expect not tab.is_visible("Cost of A–B microwave")
  tab.press("backspace")
  tab.press("delete")
  expect tab.is_visible("Router C")
  tab.click("Undo")
  expect saved_plan(tab) == many_links()

  tab.click("Router C")
  tab.press("delete")
  expect not tab.is_visible("Router C")
}

test "rubbing out a search for a mast's link doesn't take another link off the mast" {
  tab = open_plan(
    sketch(2, [microwave(0, 1, 1, masts: [0]), microwave(0, 1, 2)], [], mast_count: 1)
  )
  tab.press_in("Mast 1", "enter")
  tab.type("Links that fail with it", "B")
  for _ in 0..3 { tab.press("backspace") }
  expect tab.value("Links that fail with it") == "" and tab.is_disabled("Undo")

  // With nothing typed, it's still the key that takes off the last link.
  tab.focus("Name")
  tab.press_in("Links that fail with it", "backspace")
  expect saved_plan(tab).links.all(it => it.masts.is_empty())
}

// Both tables have a second page, where a row goes if its figure is made the largest.
fn long_plan() -> Plan {
  links =
    List.filled_by(26, i => upgraded(microwave(0, 1, i + 1, capacity: 200 + i, masts: [0]), 1, 500))
  var traffic = List<Demand>()
  for from in 0..6 {
    for to in 0..6 {
      if from != to { traffic.push(demand(from, to, 1)) }
    }
  }

  sketch(6, links, traffic, mast_count: 1)
}

// Every kind of field that takes typing, with what's selected and how its table is sorted.
table Field    | selected: Str    | section: Str | sorted_by: Str | selector: Str {
  router_name  | "Router C"       | "Findings"   | ""             | "#name"
  mast_name    | "Mast 1"         | "Findings"   | ""             | "#name"
  mast_links   | "Mast 1"         | "Findings"   | ""             | "#hung"
  cost         | "A–B microwave," | "Links"      | "Cost"         | "#inspector label:nth-child(1) [type=number]"
  capacity     | "A–B microwave," | "Links"      | "Mb/s"         | "#inspector label:nth-child(2) [type=number]"
  upgrade      | "A–B microwave," | "Findings"   | ""             | "#inspector label:nth-child(5) [type=number]"
  row_cost     | "Router C"       | "Links"      | "Cost"         | `[aria-label="Cost of A–B microwave"]`
  row_capacity | "Mast 1"         | "Links"      | "Mb/s"         | `[aria-label="Capacity of A–B microwave"]`
  row_traffic  | "Router C"       | "Traffic"    | "Mb/s"         | `[aria-label="Mb/s from A → B"]`
  row_growth   | "Router C"       | "Traffic"    | ""             | `[aria-label="Growth of A → B"]`
  new_traffic  | "Router C"       | "Traffic"    | ""             | "form [type=number]"
  setting      | "Router C"       | "To buy"     | ""             | ".settings label:first-child input"
}

fn type_in(field: Field) -> BrowserTab {
  tab = open_plan(long_plan())
  tab.press_in(css(".handle[aria-label^=\"{field.selected}\"]"), "enter")
  tab.press_in(field.section, "enter")
  if not field.sorted_by.is_empty() { tab.click(css("th button", showing: field.sorted_by)) }
  tab.type(css(field.selector), if field is :row_growth | :setting { "9" } else { "900" })
  tab
}

// How many there are of all that could be removed.
fn contents(plan: Plan) -> ((Int, Int, Int), Int, Int) {
  (plan.counts(), plan.demands.size, plan.links.sum(it => it.masts.size))
}

fn expect_keys_to_remove_nothing(tab: BrowserTab) {
  for key in ["backspace", "backspace", "backspace", "backspace", "delete"] { tab.press(key) }
  expect contents(saved_plan(tab)) == contents(long_plan())
}

test "after typing in any field, with or without Enter, the keys remove nothing" {
  set_time_limit(120s)
  tab = type_in(each(Field.all))
  if each(false, true) { tab.press("enter") }
  expect_keys_to_remove_nothing(tab)
}

test "nor do they if Tab takes the field's row off the screen, and the focus with it" {
  set_time_limit(120s)
  field = each(Field.row_cost, Field.row_capacity, Field.row_traffic)
  tab = type_in(field)
  tab.press(each("tab", "shift+tab"))
  expect tab.count(css(field.selector)) == 0
  expect_keys_to_remove_nothing(tab)
}

type Move = click | tab | focus | select_again

test "a click or a move of the focus lets them remove what's selected again" {
  set_time_limit(120s)
  tab = type_in(:row_cost)
  tab.press(each("enter", "tab"))
  match each(Move.all) {
    :click => tab.click(css(".links .hint"))
    :tab => tab.press("shift+tab")
    :focus => tab.focus("Ordinary day")
    :select_again => tab.press_in("Router C", "enter")
  }

  tab.press("delete")
  expect saved_plan(tab).routers.size == 5
}

test "picking a mast's link with Enter isn't a click" {
  tab = open_plan(sketch(2, [microwave(0, 1, 1)], [], mast_count: 1))
  tab.press_in("Mast 1", "enter")
  tab.type("Links that fail with it", "B")
  for key in ["down", "enter", "backspace", "backspace"] { tab.press(key) }
  expect saved_plan(tab).links == [microwave(0, 1, 1, masts: [0])]
}

test "ticking a box isn't typing" {
  tab = open_plan(sketch(2, [microwave(0, 1, 1)], [], mast_count: 1))
  tab.press_in("A–B microwave, cost 1, 0%", "enter")
  tab.click("On Mast 1")
  tab.press("delete")
  expect saved_plan(tab).links.is_empty()
}
