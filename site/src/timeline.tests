// Choosing a year, and what the page shows then.
import json
import test_tabs { BrowserTab, css, open_tab, wait }
import ./page_helpers {
  choose, enter, open_file, open_other_cards, open_plan, saved_plan, shown_year, story, totals,
  worst_loads,
}
import ./rules/plan { Outlook }
import ./rules/sketch { cable, demand, microwave, sketch, upgraded, with_microwave }

with test_tabs

test "the example's totals and ranking are those of the year that's chosen, which isn't an edit" {
  tab = open_tab("/")
  expect shown_year(tab) == "Today"
  for (year, offered, verdict) in [
    ("Year 1", "2,160 Mb/s", "Year 1: 9 overloads, the worst at 270%"),
    ("Year 2", "2,594 Mb/s", "Year 2: 26 overloads, the worst at 324%"),
    ("Year 3", "3,111 Mb/s", "Year 3: 41 overloads, the worst at 389%"),
    ("Year 4", "3,732 Mb/s", "Year 4: 60 overloads, the worst at 467%"),
    ("Today", "1,800 Mb/s", "7 overloads, the worst at 225%"),
    ("Year 5", "4,479 Mb/s", "Year 5: 77 overloads, the worst at 560%"),
  ] {
    tab.click(year)
    expect totals(tab)[0] == offered and tab.texts(css(".verdict h2")) == [verdict]
  }

  expect story(tab)[0] == "Year 5: Fiji–Tongatapu cable out" and tab.is_disabled("Undo")
}

// All that the page says of the year that it's showing, without that year's name.
fn figures(tab: BrowserTab) -> List<Text> {
  wait(1s)
  choose(tab, "Download the findings as CSV")
  tab.click("B–C microwave out")
  tab.press_in(css(`.handle[aria-label^="A–B microwave"]`), "enter")
  var seen =
    tab.texts(css(".story, .totals, .tag, .bar, .verdict, .suggestion, .overloads, .cuts, .lane"))
  tab.press_in("Router A", "enter")
  tab.click("Links")
  seen += tab.texts(css(".links .load, #inspector .hint"))
  tab.click("Traffic")
  for name in ["A → C", "A → B"] {
    tab.click("Follow {name}")
    seen += tab.texts(css(".tag, .notice, .follow, .follow[aria-pressed=true]"))
  }

  seen.push(tab.downloads().reversed()[0].body.utf8_lossy())
  seen.map(text => text.replace("Year 2: ", ""))
}

test "a year shows just what a plan with its traffic and capacities typed in would" {
  growing = sketch(
    3,
    [
      cable(0, 1, 1),
      upgraded(microwave(0, 1, 2, capacity: 90), 2, 120),
      upgraded(microwave(1, 2, 1), 3, 900),
    ],
    [demand(0, 1, 64), demand(0, 2, 30, growth: 100)],
    outlook: Outlook { growth: 50 },
  )
  tab = open_plan(growing)
  tab.click("Year 2")
  seen = figures(tab)
  expect seen.has("A → C cut off") and seen.any(text => text.contains("Every day: A → B microwave"))
  tab.close()

  typed = open_plan(
    sketch(
      3,
      [cable(0, 1, 1), microwave(0, 1, 2, capacity: 120), microwave(1, 2, 1)],
      [demand(0, 1, 144), demand(0, 2, 120)],
    )
  )
  expect figures(typed) == seen
  expect typed.downloads().map(file => file.name)
    == ["island-link-findings-year-2.csv", "island-link-findings.csv"]
}

test "in a later year, fields edit today's figures, and have the year's beside them" {
  links = [upgraded(cable(0, 1, 1), 2, 1500)]
  tab = open_plan(sketch(2, links, [demand(0, 1, 64)], outlook: Outlook { growth: 25 }))
  tab.click("Traffic")
  expect tab.count(css(".year-figure")) == 0
  tab.click("Year 3")
  expect tab.value("Mb/s from A → B") == "64" and tab.texts(css(".year-figure")) == ["Year 3: 125"]
  enter(tab, "Mb/s from A → B", "128")
  expect tab.texts(css(".year-figure")) == ["Year 3: 250"] and totals(tab)[0] == "250 Mb/s"

  tab.click("Links")
  tab.click(css(".links tbody button"))
  expect tab.value("Capacity of A–B cable") == "100" and tab.value("Capacity, Mb/s") == "100"
  expect tab.texts(css(".year-figure")) == ["Year 3: 1,500", "Year 3: 1,500"]
  enter(tab, "Capacity, Mb/s", "200")
  expect saved_plan(tab).links == [upgraded(cable(0, 1, 1, capacity: 200), 2, 1500)]

  // Moving or removing something saves none of the year's figures, and stays in that year.
  tab.press_in("Router A", "left")
  tab.click("Remove link")
  expect saved_plan(tab).demands == [demand(0, 1, 128)] and shown_year(tab) == "Year 3"
}

test "in a later year, links are still sorted by the capacities in their fields" {
  tab = open_plan(
    sketch(2, [upgraded(cable(0, 1, 1), 1, 900), microwave(0, 1, 1, capacity: 200)], [])
  )
  tab.click("Year 1")
  tab.click("Links")
  tab.click(css(".links th button", showing: "Mb/s"))
  expect tab.texts(css(".year-figure")) == ["Year 1: 900", "Year 1: 200"]
}

type Opening = reload | same_example | empty_sea | file | undo | redo | other_tab

test "a plan opens on Today" {
  tab = open_tab("/")
  other = json.encode(sketch(2, [], []))
  opening = each(Opening.all)
  if opening is :undo | :redo { open_file(tab, "a.json", other.bytes) }
  if opening == :redo { tab.click("Undo") }
  tab.click("Year 3")
  match opening {
    :reload => tab.reload()
    :same_example => choose(tab, "Load the Tonga example")
    :empty_sea => choose(tab, "Start with an empty sea")
    :file => open_file(tab, "b.json", other.bytes)
    :undo => tab.click("Undo")
    :redo => tab.click("Redo")
    :other_tab => tab.store(:unsent, "plan", other)
  }

  wait(1s)
  expect shown_year(tab) == "Today"
}

test "a forecast that ends early names the traffic, and its last year stands in for a later one" {
  links = [cable(0, 1, 1, capacity: 100_000)]
  tab = open_plan(sketch(2, links, [demand(0, 1, 100)], outlook: Outlook { growth: 25 }))
  tab.click("Year 5")
  tab.click("Traffic")
  expect tab.count(css(".years p")) == 0
  enter(tab, "Mb/s from A → B", "60000")
  expect tab.texts(css(".year span")) == ["Today", "Year 1", "Year 2"]
  expect shown_year(tab) == "Year 2" and totals(tab)[0] == "93,750 Mb/s"
  expect tab.texts(css(".years p"))
    == ["The forecast ends at Year 2: A → B would pass 100,000 Mb/s in Year 3."]

  enter(tab, "Mb/s from A → B", "90000")
  expect shown_year(tab) == "Today"
    and tab.texts(css(".years p"))
      == ["The forecast ends today: A → B would pass 100,000 Mb/s in Year 1."]
}

test "Year 2's suggestions depend on today's capacity, though nothing in Year 2 does" {
  tab = open_plan(with_microwave(40, 2))
  tab.click("Year 2")
  wait(1s)
  expect tab.texts(css(".verdict h2")) == ["Year 2: 2 overloads, the worst at 130%"]
  expect tab.count(css(".suggestion")) == 0
    and tab.has_text(css(".suggestions"), "No change to one cost helps")

  tab.click("Links")
  enter(tab, "Capacity of A–B microwave", "60")
  tab.click("Findings")
  open_other_cards(tab)
  expect tab.texts(css(".suggestion p"))
    == ["Raise the A–B cable from 1 to 2", "Lower the A–B microwave from 2 to 1"]
  expect tab.texts(css(".best li")) == ["No. 2: 130% → none", "Overloads: 2 → 1"]

  tab.click("Undo")
  expect tab.count(css(".suggestion")) == 0
}

test "a preview is of the year that's shown, and doesn't carry over to another" {
  tab = open_plan(with_microwave(60, 2))
  tab.click("Year 2")
  tab.click("Ordinary day")
  wait(1s)
  tab.click("Preview the change to A–B cable")
  expect tab.texts(css(".tag .reading")) == ["65%", "7%"] and tab.is_visible("End preview")
  tab.click("Year 3")
  expect not tab.is_visible("End preview") and tab.count(css(".suggestion")) == 0

  wait(1s)
  tab.click("Apply the change to A–B cable")
  expect saved_plan(tab).links == [cable(0, 1, 2), with_microwave(60, 2).links[1]]
}

test "each year is labeled with its worst load, whichever is shown" {
  tab = open_tab("/")
  wait(1s)
  expect worst_loads(tab) == "225% 270% 324% 389% 467% 560%"
  tab.click("Year 4")
  tab.click("Ordinary day")
  expect worst_loads(tab) == "225% 270% 324% 389% 467% 560%"
}

table Change | worst: Str {
  traffic    | "50% 100%"
  own_growth | "100% 110%"
  growth     | "100% 150%"
  years      | "100% 200% 400%"
  cost       | "200% 400%"
  mast       | "200% 400%"
  removal    | "200% 400%"
  other_tab  | "0% 0% 0% 0% 0% 0%"
}

test "a label never has an older plan's figure, even if an edit comes during the work" {
  // With any one cable out, the other two are exactly full today.
  cables = List.filled(3, cable(0, 1, 2))
  var plan = sketch(2, cables, [demand(0, 1, 200)], mast_count: 1, outlook: Outlook {
    growth: 100,
    years: 1,
  })

  plan.set_on_mast(0, 0, true)
  tab = open_plan(plan)
  tab.press_in(css(`.handle[aria-label^="A–B cable 2"]`), "enter")
  wait(each(100ms, 1s))

  change = each(Change.all)
  tab.click(if change is :traffic | :own_growth { "Traffic" } else { "To buy" })
  match change {
    :traffic => enter(tab, "Mb/s from A → B", "100")
    :own_growth => enter(tab, "Growth of A → B", "10")
    :growth => enter(tab, "Yearly growth, %", "50")
    :years => enter(tab, "Years ahead", "2")
    :cost => enter(tab, "Cost", "1")
    :mast => tab.click("On Mast 1")
    :removal => tab.click("Remove link")
    :other_tab => tab.store(:unsent, "plan", json.encode(sketch(2, [], [])))
  }

  always(() => worst_loads(tab) == change.worst or not worst_loads(tab).has('%'), () => wait(1s))
  expect worst_loads(tab) == change.worst
}
