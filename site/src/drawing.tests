import test_tabs { BrowserTab, css }
import ./page_helpers { open_plan, saved_plan, totals }
import ./rules/plan { Plan, Spot }
import ./rules/sketch { demand, microwave, sketch }

with test_tabs

const chart = css("#chart")

// A is at (200, 150), B at (500, 150) and C at (800, 150).
fn open_three() -> BrowserTab {
  open_plan(sketch(3, [microwave(0, 1, 5)], [demand(0, 2, 40)]))
}

fn click_at(tab: BrowserTab, x: F64, y: F64) {
  tab.point_at(chart, x, y)
  tab.pointer_down()
  tab.pointer_up()
}

fn pick_up(tab: BrowserTab, from: (F64, F64), to: (F64, F64)) {
  tab.point_at(chart, from.0, from.1)
  tab.pointer_down()
  tab.point_at(chart, to.0, to.1)
}

// The pointer only lands on whole pixels.
fn is_near(spot: Spot, x: Int, y: Int) -> Bool {
  (spot.x - x).abs() <= 2 and (spot.y - y).abs() <= 2
}

test "a network can be drawn from nothing" {
  tab = open_plan(Plan())
  expect tab.is_visible("Start with the routers")
  tab.click("Router")
  click_at(tab, 300.0, 300.0)
  click_at(tab, 700.0, 400.0)
  expect is_near(saved_plan(tab).routers[1].spot, 700, 400) and tab.is_visible("Now draw the links")

  tab.click("Microwave")
  tab.click("Router Island 1")
  tab.click("Router Island 2")
  expect tab.value("Cost") == "20" and tab.is_visible("Now enter the traffic")

  tab.click("Traffic")
  tab.type(css("form input[type=number]"), "50")
  tab.click("Add")
  expect totals(tab) == ["50 Mb/s", "50", "0", "25%"]
}

test "a link can be dragged from router to router, and one that's dropped in the sea is dropped" {
  tab = open_three()
  tab.click("Satellite")
  pick_up(tab, (500.0, 150.0), (650.0, 400.0))
  expect tab.count(css(".loose")) == 1
  tab.pointer_up()
  expect tab.count(css(".loose")) == 0 and tab.is_disabled("Undo")

  pick_up(tab, (500.0, 150.0), (790.0, 160.0))
  tab.pointer_up()
  expect totals(tab) == ["40 Mb/s", "40", "0", "80%"]
  expect tab.is_visible("Choose the router where the link starts.")
}

test "choosing the same router twice draws no link" {
  tab = open_three()
  tab.click("Undersea")
  tab.click("Router A")
  expect tab.is_visible("From A to which router?")
  tab.click("Router A")
  expect tab.is_visible("Choose the router where the link starts.") and tab.is_disabled("Undo")
}

test "a link that's half drawn is forgotten if its router goes" {
  tab = open_three()
  tab.click("Router")
  tab.click("Place it for me")
  tab.click("Undersea")
  tab.click("Router Island 1")
  tab.click("Undo")
  tab.click("Router A")
  expect tab.is_visible("From A to which router?") and saved_plan(tab).links.size == 1
}

test "dragging a router is one step, and can't take it off the chart" {
  tab = open_three()
  pick_up(tab, (205.0, 155.0), (300.0, 300.0))
  tab.point_at(chart, 405.0, 455.0)
  tab.pointer_up()
  expect is_near(saved_plan(tab).routers[0].spot, 400, 450)
  tab.click("Undo")
  expect saved_plan(tab).routers[0].spot == Spot { x: 200, y: 150 } and tab.is_disabled("Undo")

  pick_up(tab, (800.0, 150.0), (1200.0, 150.0))
  tab.pointer_up()
  expect saved_plan(tab).routers[2].spot.x == 970
}

test "a touch that's interrupted leaves the router where it was" {
  tab = open_three()
  before = tab.bounding_box("Router A")
  tab.finger_down(chart, 200.0, 150.0)
  tab.finger_move(chart, 300.0, 400.0)
  expect tab.bounding_box("Router A") != before
  tab.cancel_touch()
  expect tab.bounding_box("Router A") == before and tab.is_disabled("Undo")
}

test "when it's zoomed in, a router goes where it's clicked, and a pan places none" {
  tab = open_three()
  tab.click("Zoom in")
  tab.click("Router")
  click_at(tab, 450.0, 350.0)
  expect is_near(saved_plan(tab).routers[3].spot, 450, 350)
  pick_up(tab, (600.0, 300.0), (560.0, 260.0))
  tab.pointer_up()
  expect saved_plan(tab).routers.size == 4
}

test "everything can be drawn and moved with the keyboard" {
  tab = open_three()
  tab.press_in("Mast", "enter")
  tab.press_in("Place it for me", "enter")
  expect tab.value("Name") == "Mast 1"
  tab.press_in("Undersea", "enter")
  tab.press_in("Router B", "enter")
  tab.press_in("Router C", "enter")
  tab.press("down")
  expect saved_plan(tab).routers[2].spot == Spot { x: 800, y: 160 } and totals(tab)[2] == "0"
}

test "a full plan says that it has no more room" {
  tab = open_plan(sketch(30, [], []))
  tab.click("Router")
  tab.click("Place it for me")
  expect tab.has_text(css(".toasts"), "A plan has room for 30 routers.")
}

test "a full plan refuses another mast or link, and neither is a step of Undo" {
  set_time_limit(120s)
  tab = open_plan(sketch(2, List.filled(60, microwave(0, 1, 1)), [], mast_count: 20))
  tab.click("Mast")
  tab.click("Place it for me")
  expect tab.has_text(css(".toasts"), "A plan has room for 20 masts.")
  for step in ["Microwave", "Router A", "Router B"] { tab.press_in(step, "enter") }
  expect tab.has_text(css(".toasts"), "A plan has room for 60 links.")
  expect tab.is_disabled("Undo")
}
