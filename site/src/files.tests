import json
import test_tabs { BrowserTab, css, open_blank_tab, open_tab, wait }
import ./page_helpers { choose, download_sheet, open_file, open_plan, saved_plan, story, totals }
import ./rules/plan { Plan }
import ./rules/sketch { demand, microwave, sketch }
import ./rules/tonga { tonga }

with test_tabs

test "starting over can be undone" {
  tab = open_tab("/")
  choose(tab, "Start with an empty sea")
  expect totals(tab) == ["0 Mb/s", "0", "0", "0%"]
    and tab.is_visible("Click the sea to place a router.")
  tab.click("Undo")
  expect saved_plan(tab) == tonga()
}

test "a look at the example in a second tab doesn't lose the plan in the first" {
  mine = sketch(2, [microwave(0, 1, 5)], [demand(0, 1, 10)])
  first = open_plan(mine)
  second = open_tab("/")
  choose(second, "Load the Tonga example")
  second.close()
  wait(1s)
  expect totals(first)[0] == "1,800 Mb/s"

  first.click("Plan")
  first.click(css("[role=menuitem]", showing: "Bring back"))
  expect saved_plan(first) == mine
}

type Replacing = start_empty | load_example | open_another

fn own_plan(router_count: Size) -> Plan { sketch(router_count, [microwave(0, 1, 5)], []) }

fn bring_back(tab: BrowserTab, plan: Plan) {
  tab.click("Plan")
  tab.click(css("[role=menuitem]", showing: "{plan.routers.size} routers"))
}

test "however plans are replaced, each of one's own can be brought back after a reload" {
  set_time_limit(120s)
  tab = open_plan(own_plan(2))
  var own: List<Plan> = [own_plan(2)]
  for way in [each(Replacing.all), each(Replacing.all)] {
    match way {
      :start_empty => choose(tab, "Start with an empty sea")
      :load_example => choose(tab, "Load the Tonga example")
      :open_another => {
        another = own_plan(own.size + 2)
        open_file(tab, "{own.size}.json", json.encode(another).bytes)
        own.push(another)
      }
    }
  }

  // Bringing one back replaces a plan too, and the list has nothing but one's own.
  for plan in own {
    tab.reload()
    bring_back(tab, plan)
    expect saved_plan(tab) == plan
  }

  tab.click("Plan")
  expect tab.count(css("[role=menuitem]", showing: "Bring back")) == own.size - 1
}

test "a plan that's downloaded opens again" {
  plan = sketch(2, [microwave(0, 1, 5, masts: [0])], [demand(0, 1, 10)], mast_count: 1)
  tab = open_plan(plan)
  choose(tab, "Download the plan")
  choose(tab, "Load the Tonga example")
  expect totals(tab)[0] == "1,800 Mb/s"
  open_file(tab, "mine.json", tab.downloads()[0].body)
  expect saved_plan(tab) == plan
}

test "undoing an Open doesn't move the outage to another link" {
  tab = open_plan(sketch(3, [microwave(0, 1, 5), microwave(1, 2, 7)], []))
  open_file(
    tab,
    "b.json",
    json.encode(sketch(3, [microwave(1, 2, 7), microwave(0, 1, 5)], [])).bytes,
  )
  tab.click("B–C microwave out")
  tab.click("Undo")
  expect story(tab)[0] == "Ordinary day"
}

type Crossing = open | undo | redo | other_tab

test "nothing that was chosen in one plan carries over to another of the same size" {
  set_time_limit(120s)
  first = sketch(3, [microwave(0, 1, 5)], [demand(0, 1, 10)])
  second = json.encode(first).replace(`"A"`, `"X"`).replace(`"B"`, `"Y"`).replace(`"C"`, `"Z"`)
  tab = open_plan(first)
  crossing = each(Crossing.all)
  if crossing is :undo | :redo { open_file(tab, "b.json", second.bytes) }
  if crossing == :redo { tab.click("Undo") }

  (a, b, c) = if crossing == :undo { ("X", "Y", "Z") } else { ("A", "B", "C") }
  tab.click("{a}–{b} microwave out")
  tab.press_in("Router {b}", "enter")
  tab.click("Traffic")
  tab.type("To", c)
  tab.click("Follow {a} → {b}")
  expect tab.count(css("#inspector, .notice")) == 2 and tab.value("To") == "2"

  match crossing {
    :open => open_file(tab, "b.json", second.bytes)
    :undo => tab.click("Undo")
    :redo => tab.click("Redo")
    :other_tab => tab.store(:unsent, "plan", second)
  }

  wait(1s)
  expect story(tab)[0] == "Ordinary day" and tab.count(css("#inspector, .notice")) == 0
  expect tab.value("To") == "1"
}

test "a file that isn't a plan changes nothing" {
  tab = open_tab("/")
  open_file(
    tab,
    "notes.json",
    `{"routers":[],"masts":[],"links":[],"demands":[{"from":0,"to":1,"mbps":5}]}`.bytes,
  )
  expect tab.has_text(css(".toasts"), "notes.json isn't a plan that this page can read.")
  expect tab.is_disabled("Undo")
}

fn three_called_x() -> Text {
  plan = sketch(3, [microwave(0, 1, 5)], [demand(0, 2, 10)])
  json.encode(plan).replace(`"A"`, `"X"`).replace(`"B"`, `"X"`).replace(`"C"`, `"X"`)
}

test "a file with three routers called X is refused, and the page says why" {
  tab = open_tab("/")
  open_file(tab, "x.json", three_called_x().bytes)
  expect tab.has_text(css(".toasts"), "x.json has two routers or two masts with the same name.")
  expect tab.is_disabled("Undo") and totals(tab)[0] == "1,800 Mb/s"
}

test "a plan that was saved with three routers called X isn't lost" {
  tab = open_blank_tab()
  tab.store(:local, "plan", three_called_x())
  tab.visit("/")
  expect tab.texts(css(".router .name")) == ["X", "X 1", "X 2"]
  expect tab.texts(css(".cuts li"))[0] == "Ordinary day X → X 2 10 Mb/s"
}

test "a file with a router whose name is a space is refused, and the page says why" {
  tab = open_tab("/")
  plan = sketch(2, [microwave(0, 1, 5)], [demand(0, 1, 150)])
  open_file(tab, "x.json", json.encode(plan).replace(`"A"`, `" "`).bytes)
  expect tab.is_disabled("Undo") and totals(tab)[0] == "1,800 Mb/s"
  expect tab.has_text(css(".toasts"), "x.json has a router or a mast with a blank name.")
}

// The other router is called Island 1.
fn with_names(router: Str, mast: Str) -> Text {
  plan = sketch(2, [microwave(0, 1, 5, masts: [0])], [demand(0, 1, 150)], mast_count: 1)
  json.encode(plan)
    .replace(`"A"`, "\"{router}\"")
    .replace(`"B"`, `"Island 1"`)
    .replace("Mast 1", mast)
}

fn with_blank_names() -> Text { with_names(" ", " ") }

test "a plan that was saved with blank names gets those of new routers and masts" {
  tab = open_tab("/")
  tab.store(:unsent, "plan", with_blank_names(), is_heard: false)
  tab.reload()
  expect tab.texts(css(".router .name")) == ["Island 2", "Island 1"]
  expect tab.texts(css(".mast .name")) == ["Mast 1"] and tab.count(css(".tether")) == 1
  expect story(tab)[1] == "50 Mb/s won't fit on the Island 2–Island 1 microwave."
}

type Source = saved | saved_long_ago | other_tab | shelf

test "wherever the browser has kept a plan with blank names, it comes back whole and with none" {
  tab = open_tab("/")
  source = each(Source.all)
  match source {
    :saved | :other_tab => tab.store(:unsent, "plan", with_blank_names())
    :saved_long_ago => tab.store(:local, "plan", with_blank_names())
    :shelf => {
      items = [with_blank_names(), json.encode(own_plan(3))].map(
        plan => `{"at":"2027-01-01T00:00:00Z","plan":` + plan + "}"
      )
      tab.store(:unsent, "shelf", `{"items":[` + items.join(",") + "]}")
    }
  }

  if source != :other_tab { tab.reload() }
  if source == :shelf { bring_back(tab, own_plan(2)) }
  choose(tab, "Download the plan")
  expect json.decode<Plan>(tab.downloads()[0].body.utf8_lossy())
    == json.decode<Plan>(with_names("Island 2", "Mast 1"))

  if source == :shelf {
    bring_back(tab, own_plan(3))
    expect saved_plan(tab) == own_plan(3)
  }
}

test "a file that names a link's mast over and over draws one thread" {
  tab = open_tab("/")
  plan = sketch(2, [microwave(0, 1, 1, masts: List.filled(100, 0))], [], mast_count: 1)
  open_file(tab, "many.json", json.encode(plan).bytes)
  expect tab.count(css(".tether")) == 1
}

test "the findings download with every overload and all that's cut off" {
  tab = open_plan(
    sketch(3, [microwave(1, 0, 1, capacity: 30), microwave(1, 2, 1)], [demand(0, 2, 50)])
  )
  expect download_sheet(tab, "the findings")[1..].map(row => row.join("|")) == [
    "Overload|Ordinary day|A → B microwave|50.00|30|166.67",
    "Cut off|B–A microwave out|A → C|50||",
    "Cut off|B–C microwave out|A → C|50||",
  ]
}

test "the findings never write an overload as if it fitted" {
  // One Mb/s is halved ten times, and a thousandth of it lands on a link that's exactly full.
  var links = List.filled(1, microwave(10, 11, 1, capacity: 500))
  for i in 0..10 { links += [microwave(i, i + 1, 1), microwave(i, 11, 11 - i)] }
  tab = open_plan(sketch(12, links, [demand(0, 11, 1), demand(10, 11, 500)]))
  rows = download_sheet(tab, "the findings").map(row => row.join("|"))
  expect rows.filter(row => row.contains("Ordinary day"))
    == ["Overload|Ordinary day|K → L microwave|500.01|500|100.01"]

  tab.click("Ordinary day")
  expect totals(tab)[3] == ">100%" and story(tab)[1] == "<0.1 Mb/s won't fit on the K–L microwave."
}
