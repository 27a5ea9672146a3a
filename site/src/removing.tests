// What Delete and Backspace remove, and when they hold back.
import test_tabs { BrowserTab, css, open_tab }
import ./reading { open_plan, saved_plan }
import ./rules/sketch { demand, link, sketch }
import ./rules/tonga { tonga }

with test_tabs

test "Delete doesn't remove a router that the focus has moved away from" {
  tab = open_tab("/")
  tab.click("Router Fiji")
  tab.focus("Router Tongatapu")
  tab.press("delete")
  expect tab.is_visible("Router Fiji") and tab.is_visible("Router Tongatapu")
  expect tab.is_disabled("Undo")

  tab.press("enter")
  tab.press("delete")
  expect tab.is_visible("Router Fiji") and not tab.is_visible("Router Tongatapu")

  tab.click("Undo")
  tab.click("Traffic")
  tab.click("Router Fiji")
  tab.focus("Follow Fiji → Tongatapu")
  tab.press("backspace")
  expect saved_plan(tab) == tonga() and tab.is_disabled("Undo")
}

test "Delete straight after drawing a link removes it, though the focus is on a router" {
  tab = open_tab("/")
  tab.click("Microwave")
  tab.click("Router Fiji")
  tab.click("Router Nomuka")
  expect tab.is_focused("Router Nomuka")
    and tab.texts(css("#inspector h3")) == ["Fiji–Nomuka microwave"]
  tab.press("delete")
  expect saved_plan(tab) == tonga()
}

// Each way to select something, what that is, and how many routers, masts and links are left when
// it has been removed.
table Choice   | thing: Str | routers: Int | masts: Int | links: Int {
  router       | "A"        | 2            | 1          | 1
  mast         | "Mast 1"   | 3            | 0          | 2
  link         | "A–B"      | 3            | 1          | 1
  link_in_list | "B–C"      | 3            | 1          | 1
  drawn_link   | "A–C"      | 3            | 1          | 2
  drawn_router | "Island 1" | 3            | 1          | 2
}

fn select(tab: BrowserTab, choice: Choice) {
  match choice {
    :router => tab.press_in("Router A", "enter")
    :mast => tab.press_in("Mast 1", "enter")
    :link => tab.press_in("A–B microwave, cost 5, 10%", "enter")
    :link_in_list => {
      tab.press_in("Links", "enter")
      tab.press_in(css(".links tbody tr:nth-child(2) button"), "enter")
    }
    :drawn_link => {
      for step in ["Satellite", "Router A", "Router C"] { tab.press_in(step, "enter") }
    }
    :drawn_router => {
      for step in ["Router", "Place it for me"] { tab.press_in(step, "enter") }
    }
  }
}

// Where the focus can go, under which section, and what's there. "" is nothing in the plan.
table Stop     | section: Str | selector: Str                         | thing: Str {
  router_a     | ""           | `[aria-label="Router A"]`             | "A"
  router_c     | ""           | `[aria-label="Router C"]`             | "C"
  mast         | ""           | `[aria-label="Mast 1"]`               | "Mast 1"
  link         | ""           | `.handle[aria-label^="A–B"]`          | "A–B"
  link_in_list | "Links"      | ".links tbody tr:nth-child(2) button" | "B–C"
  follow       | "Traffic"    | ".follow"                             | "traffic"
  remove_row   | "Traffic"    | `[aria-label="Remove A → B"]`         | "traffic"
  row_margin   | "Traffic"    | ".traffic [role=region]"              | "traffic"
  outage       | ""           | `[aria-label="Ordinary day"]`         | ""
  close        | ""           | `#inspector [aria-label="Close"]`     | ""
}

fn go_to(tab: BrowserTab, stop: Stop) {
  if not stop.section.is_empty() { tab.press_in(stop.section, "enter") }
  tab.focus(css(stop.selector))
}

test "wherever the focus has been, the keys remove what's selected unless it's now on something else" (
  choice: Choice,
  stops: [Stop?; 2],
  is_backspace: Bool,
) {
  set_time_limit(120s)
  links = [link(0, 1, 5), link(1, 2, 5)]
  tab = open_plan(sketch(3, links, [demand(0, 1, 10)], mast_count: 1))
  select(tab, choice)
  before = saved_plan(tab)

  // The focus leaves first, so that coming back to the same router is a move too.
  var under_focus = ""
  for stop in stops.filter_map(it => it) {
    tab.focus("Help")
    go_to(tab, stop)
    under_focus = stop.thing
  }

  tab.press(if is_backspace { "backspace" } else { "delete" })
  if under_focus.is_empty() or under_focus == choice.thing {
    expect saved_plan(tab).counts() == (choice.routers, choice.masts, choice.links)
    expect tab.has_text(css(".toasts"), choice.thing)
  } else {
    expect saved_plan(tab) == before and tab.count(css("#inspector")) == 1
    expect tab.is_disabled("Undo") == (choice is not :drawn_link | :drawn_router)
  }
}
