import json
import test_tabs { BrowserTab, TabStorageArea, css, open_blank_tab, open_tab, wait }
import ./page_helpers { enter, saved_plan, story, totals }
import ./rules/plan { Plan }
import ./rules/sketch { demand, microwave, sketch }

with test_tabs

const satellite_cost = "Cost of Fiji–Tongatapu satellite"

test "the table has the fullest that each link ever gets" {
  tab = open_tab("/")
  tab.click("Links")
  expect tab.texts(css(".links .load")).join(" ")
    == "65% 27% 55% 45% 50% 115% 70% 133% 90% 120% 225% 30% 50%"
}

test "a cost that ties divides the traffic, and one more moves it all" {
  tab = open_tab("/")
  tab.click("Links")
  enter(tab, satellite_cost, "35")

  // Half of the 900 Mb/s for Tongatapu, ʻEua and Nomuka now goes round by Vavaʻu.
  expect story(tab)[1] == "50 Mb/s won't fit on the Fiji–Tongatapu satellite."
  enter(tab, satellite_cost, "36")
  expect story(tab)[1] == "All the traffic has a route, and it fits."
  expect totals(tab)[3] == "87%"
}

test "more capacity clears an overload" {
  tab = open_tab("/")
  tab.click("Links")
  enter(tab, "Capacity of Fiji–Tongatapu satellite", "900")
  expect story(tab)[1] == "All the traffic has a route, and it fits." and totals(tab)[3] == "100%"
}

test "a cost that isn't a whole number from 1 to 65,535 changes nothing" {
  tab = open_tab("/")
  tab.click("Links")
  for wrong in ["0", "-4", "35.5", "65536", ""] {
    enter(tab, satellite_cost, wrong)
    tab.press("tab")
    expect tab.value(satellite_cost) == "30" and tab.is_disabled("Undo")
  }
}

test "an edit can be undone and redone, and lasts through a reload" {
  tab = open_tab("/")
  tab.click("Links")
  enter(tab, satellite_cost, "36")
  tab.click("Undo")
  expect tab.value(satellite_cost) == "30" and totals(tab)[3] == "225%" and tab.is_disabled("Undo")
  tab.click("Redo")
  tab.reload()
  tab.click("Links")
  expect tab.value(satellite_cost) == "36"
}

// A test can't kill its browser, but this is the one area that outlasts that.
test "an edit is saved where a crash can't take it" {
  tab = open_tab("/")
  tab.click("Links")
  enter(tab, satellite_cost, "36")
  expect (tab.stored(:unsent, "plan") else "").contains(`"cost":36`)
}

test "another tab's edit shows here, and Undo can't erase it" {
  (first, second) = (open_tab("/"), open_tab("/"))
  first.click("Links")
  second.click("Links")
  enter(first, satellite_cost, "36")
  enter(second, "Cost of Fiji–Vavaʻu cable", "10")
  wait(1s)
  expect first.value("Cost of Fiji–Vavaʻu cable") == "10" and second.value(satellite_cost) == "36"
  expect first.is_disabled("Undo")
}

fn others_work() -> Plan { sketch(2, [microwave(0, 1, 5)], [demand(0, 1, 10)]) }

// A tab that the browser has put to sleep isn't told of what other tabs save.
fn sleep_through_others_work(tab: BrowserTab) {
  tab.store(:unsent, "plan", json.encode(others_work()), is_heard: false)
}

test "a tab that slept through another's work doesn't erase it" {
  tab = open_tab("/")
  sleep_through_others_work(tab)
  tab.press_in("Router Fiji", "left")
  expect saved_plan(tab) == others_work()
}

type Saving = edit_cost | remove | undo | redo | start_over

test "whatever such a tab tries to save, it catches up instead, says so, and can then go on" {
  tab = open_tab("/")
  tab.click("Links")
  enter(tab, satellite_cost, "36")
  enter(tab, satellite_cost, "37")
  tab.click("Undo")
  tab.press_in("Router Fiji", "enter")

  sleep_through_others_work(tab)
  match each(Saving.all) {
    :edit_cost => enter(tab, satellite_cost, "38")
    :remove => tab.click("Remove router")
    :undo => tab.click("Undo")
    :redo => tab.click("Redo")
    :start_over => {
      tab.click("Plan")
      tab.click("Start with an empty sea")
    }
  }

  expect saved_plan(tab) == others_work() and totals(tab)[0] == "10 Mb/s"
  expect tab.is_disabled("Undo") and tab.is_disabled("Redo")
  expect tab.texts(css(".toasts"))
    == ["Another tab had changed the plan. This is the latest, so try that again. ×"]

  enter(tab, "Cost of A–B microwave", "6")
  expect saved_plan(tab).links[0].cost == 6
}

test "edits still work when the browser can't save them" {
  tab = open_tab("/")
  tab.set_storage_full(true)
  tab.click("Links")
  enter(tab, satellite_cost, "36")
  expect totals(tab)[3] == "87%"
  enter(tab, "Cost of Fiji–Vavaʻu cable", "24")
  expect tab.value(satellite_cost) == "36" and tab.value("Cost of Fiji–Vavaʻu cable") == "24"
}

test "a plan that was saved in the old place is carried on with" {
  tab = open_blank_tab()
  tab.store(:local, "plan", json.encode(sketch(2, [microwave(0, 1, 5)], [demand(0, 1, 10)])))
  tab.visit("/")
  tab.click("Links")
  enter(tab, "Capacity of A–B microwave", "20")
  tab.reload()
  expect totals(tab) == ["10 Mb/s", "10", "0", "50%"]
}

test "a saved plan that's damaged gives way to the example, and the page says so" {
  tab = open_tab("/")
  tab.store(each(TabStorageArea.unsent, TabStorageArea.local), "plan", `{"routers":7}`)
  tab.reload()
  expect totals(tab)[0] == "1,800 Mb/s"
  expect tab.has_text(css("body"), "couldn't be read")
}
