// What Delete and Backspace remove, wherever the focus is. correcting.tests has them after typing.
import test_tabs { BrowserTab, css, open_tab }
import ./page_helpers { enter, open_plan, saved_plan }
import ./rules/plan { Plan }
import ./rules/sketch { demand, microwave, sketch }
import ./rules/tonga { tonga }

with test_tabs

test "Delete doesn't remove a router that the focus has moved away from" {
  tab = open_tab("/")
  tab.click("Router Fiji")
  tab.focus("Router Tongatapu")
  tab.press("delete")
  expect tab.is_visible("Router Fiji") and tab.is_visible("Router Tongatapu")
  expect tab.is_disabled("Undo")

  tab.press("enter")
  tab.press("delete")
  expect tab.is_visible("Router Fiji") and not tab.is_visible("Router Tongatapu")

  tab.click("Undo")
  tab.click("Traffic")
  tab.click("Router Fiji")
  tab.focus("Follow Fiji → Tongatapu")
  tab.press("backspace")
  expect saved_plan(tab) == tonga() and tab.is_disabled("Undo")
}

test "Delete straight after drawing a link removes it, though the focus is on a router" {
  tab = open_tab("/")
  tab.click("Microwave")
  tab.click("Router Fiji")
  tab.click("Router Nomuka")
  expect tab.is_focused("Router Nomuka")
    and tab.texts(css("#inspector h3")) == ["Fiji–Nomuka microwave"]
  tab.press("delete")
  expect saved_plan(tab) == tonga()
}

// Each way to select something, and what that is.
table Choice   | thing: Str {
  router       | "A"
  mast         | "Mast 1"
  link         | "A–B"
  link_in_list | "B–C"
  drawn_link   | "A–C"
  drawn_router | "Island 1"
}

fn three_routers() -> Plan {
  sketch(3, [microwave(0, 1, 5), microwave(1, 2, 5)], [demand(0, 1, 10)], mast_count: 1)
}

fn without(choice: Choice) -> Plan {
  var plan = three_routers()
  match choice {
    :router => plan.remove_router(0)
    :mast => plan.remove_mast(0)
    :link => plan.remove_link(0)
    :link_in_list => plan.remove_link(1)
    :drawn_link | :drawn_router => {}
  }

  plan
}

fn select(tab: BrowserTab, choice: Choice) {
  tab.press_in("Select", "enter")
  match choice {
    :router => tab.press_in("Router A", "enter")
    :mast => tab.press_in("Mast 1", "enter")
    :link => tab.press_in("A–B microwave, cost 5, 10%", "enter")
    :link_in_list => {
      tab.press_in("Links", "enter")
      tab.press_in(css(".links tbody tr:nth-child(2) button"), "enter")
    }
    :drawn_link => {
      for step in ["Satellite", "Router A", "Router C"] { tab.press_in(step, "enter") }
    }
    :drawn_router => {
      for step in ["Router", "Place it for me"] { tab.press_in(step, "enter") }
    }
  }
}

// Where the focus can go, under which section, and what's there. "" is nothing in the plan.
table Stop     | section: Str | selector: Str                         | thing: Str {
  router_a     | ""           | `[aria-label="Router A"]`             | "A"
  router_c     | ""           | `[aria-label="Router C"]`             | "C"
  mast         | ""           | `[aria-label="Mast 1"]`               | "Mast 1"
  link         | ""           | `.handle[aria-label^="A–B"]`          | "A–B"
  link_in_list | "Links"      | ".links tbody tr:nth-child(2) button" | "B–C"
  follow       | "Traffic"    | ".follow"                             | "traffic"
  remove_row   | "Traffic"    | `[aria-label="Remove A → B"]`         | "traffic"
  row_margin   | "Traffic"    | ".traffic [role=region]"              | "traffic"
  outage       | ""           | `[aria-label="Ordinary day"]`         | ""
  close        | ""           | `#inspector [aria-label="Close"]`     | ""
}

// It goes by way of another router, so that coming back to where the focus was is a move too.
fn go_to(tab: BrowserTab, stop: Stop) {
  tab.focus("Router B")
  if not stop.section.is_empty() { tab.press_in(stop.section, "enter") }
  tab.focus(css(stop.selector))
}

test "the keys remove what's selected, unless the focus has gone on to something else in the plan" {
  set_time_limit(120s)
  tab = open_plan(three_routers())
  (choice, key) = (each(Choice.all), each("delete", "backspace"))
  select(tab, choice)
  tab.press(key)
  expect saved_plan(tab) == without(choice)

  for stop in Stop.all {
    while tab.is_enabled("Undo") { tab.press("ctrl+z") }
    select(tab, choice)
    before = saved_plan(tab)
    go_to(tab, stop)
    tab.press(key)
    if stop.thing.is_empty() or stop.thing == choice.thing {
      expect saved_plan(tab) == without(choice)
    } else {
      expect saved_plan(tab) == before and tab.count(css("#inspector")) == 1
      expect tab.is_disabled("Undo") == (choice is not :drawn_link | :drawn_router)
    }
  }
}

test "a drag that draws a link leaves it to be removed, and one that moves a router is a move away" {
  tab = open_plan(sketch(2, [], []))
  tab.click("Microwave")
  tab.drag("Router A", "Router B")
  expect saved_plan(tab).counts() == (2, 0, 1)
  tab.press("delete")
  expect saved_plan(tab).counts() == (2, 0, 0)

  tab.click("Select")
  tab.click("Router A")
  tab.drag("Router B", css("#chart"))
  tab.press("delete")
  expect saved_plan(tab).counts() == (2, 0, 0)
  tab.click("Remove router")
  expect saved_plan(tab).routers.map(it => it.name) == ["B"]
}

test "Remove router works straight after a new name is typed, and Undo keeps that name" {
  tab = open_tab("/")
  tab.click("Router Fiji")
  enter(tab, "Name", "Suva")
  tab.click("Remove router")
  expect tab.has_text(css(".toasts"), "Removed Suva, with its links and traffic.")
  expect not tab.is_visible("Router Suva")
  tab.click("Undo")
  expect tab.is_visible("Router Suva")
}
