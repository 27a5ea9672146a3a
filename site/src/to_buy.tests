// The list of what to buy, and booking from it.
import test_tabs { BrowserTab, css, open_tab, wait }
import ./page_helpers { download_sheet, enter, open_plan, saved_plan, story, totals, worst_loads }
import ./rules/plan { Demand, Growth, Link, Outlook, Plan, Upgrade, YearsAhead }
import ./rules/sketch { Small, cable, demand, microwave, one_link, satellite, sketch, upgraded }

with test_tabs

fn rows(tab: BrowserTab) -> List<Text> {
  tab.click("To buy")
  wait(1s)
  tab.texts(css(".to-buy tbody tr"))
}

fn remarks(tab: BrowserTab) -> List<Text> { tab.texts(css(".to-buy > p")) }

const example_rows: List<Text> = [
  "Today Fiji–Tongatapu satellite 225%, Fiji–Tongatapu cable out 4,000 needs 2,800 Book",
  "Today Nomuka–Haʻafeva microwave 133%, Tongatapu–Vavaʻu cable out 1,000 needs 623 Book",
  "Today Haʻafeva–Vavaʻu microwave 120%, Popua mast out 400 needs 374 Book",
  "Today Tongatapu–Nomuka microwave 115%, Tongatapu–Vavaʻu cable out 1,000 needs 717 Book",
  "Today Haʻafeva–Lifuka microwave 90%, Tongatapu–Vavaʻu cable out 600 needs 560 Book",
  "Year 1 ʻEua–Nomuka microwave 84%, Tongatapu–ʻEua microwave out 400 needs 218 Book",
  "Year 2 Fiji–Tongatapu cable 94%, Ordinary day 10,000 needs 4,060 Book",
  "Year 3 Tongatapu–Vavaʻu cable 94%, Popua mast out 2,500 needs 2,038 Book",
  "Year 3 Tongatapu–ʻEua microwave 87%, Tongatapu–Nomuka microwave out 400 needs 312 Book",
  "Year 3 Vavaʻu–Niuatoputapu satellite 86%, Ordinary day 100 needs 78 Book",
  "Year 4 Vavaʻu–Lifuka cable 93%, Tongatapu–Nomuka microwave out 1,000 needs 560 Book",
]

test "the example has 11 rows, whatever the chart shows, and each leads to its year and outage" {
  tab = open_tab("/")
  wait(1s)
  tab.click("Preview the change to Fiji–Vavaʻu cable")
  expect rows(tab) == example_rows
  tab.click(css(".to-buy .row-link", showing: "94%, Popua"))
  expect story(tab)[0] == "Year 3: Popua mast out" and not tab.is_visible("End preview")
  expect tab.texts(css(".tag .reading"))[2] == "94%" and rows(tab) == example_rows
}

test "Book all leaves nothing to buy, and is one step of Undo" {
  tab = open_tab("/")
  expect rows(tab).size == 11
  tab.click("Book all")
  expect remarks(tab) == [
    "Nothing to buy. No link goes over 80% from today to Year 5.",
    "Some traffic can be cut off, and capacity won't help it. That needs another link.",
  ]
  expect worst_loads(tab) == "70% 78% 79% 78% 62% 75%" and rows(tab) == []

  links = saved_plan(tab).links
  expect links[0].capacity == 2000 and links[0].upgrade == Upgrade { year: 2, capacity: 10_000 }
  expect links[1].capacity == 1500 and links[1].upgrade is none
  expect links.first_where(it => it.medium == :satellite)?.capacity == 4000

  tab.click("Year 5")
  tab.click("Vavaʻu–Niuatoputapu satellite out")
  expect totals(tab)[..3] == ["4,479 Mb/s", "4,417", "62"]
  tab.click("Undo")
  expect rows(tab) == example_rows and tab.is_disabled("Undo")
}

test "Book takes just its own row off, even with a double click, and doesn't choose it" {
  tab = open_tab("/")
  expect rows(tab).size == 11
  tab.double_click("Book Fiji–Tongatapu cable")
  expect rows(tab) == example_rows[..6] + example_rows[7..]
  expect story(tab)[0] == "Fiji–Tongatapu cable out"
  tab.click("Undo")
  expect rows(tab) == example_rows and tab.is_disabled("Undo")
}

test "a link that's exactly at the limit in Year 1 is due in Year 2" {
  tab = open_plan(one_link(cable(0, 1, 1)))
  expect rows(tab) == ["Year 2 A–B cable 100%, Ordinary day 1,000 needs 157 Book"]
  expect worst_loads(tab) == "64% 80% 100% 125%"
  expect tab.texts(css(".year.level-over span")) == ["Year 3"]
  tab.click("Book A–B cable")
  expect saved_plan(tab).links == [upgraded(cable(0, 1, 1), 2, 1000)]
  expect worst_loads(tab) == "64% 80% 10% 13%"
}

test "Book gives the first size that meets the need, up to the largest of all" {
  (only, mbps, row, capacity, worst) = each(
    (
      microwave(0, 1, 1, capacity: 200),
      320,
      "microwave 160%, Ordinary day 400 needs 400",
      400,
      "80%",
    ),
    (
      microwave(0, 1, 1, capacity: 200),
      321,
      "microwave 161%, Ordinary day 600 needs 402",
      600,
      "54%",
    ),
    (
      cable(0, 1, 1, capacity: 40_000),
      80_000,
      "cable 200%, Ordinary day 100,000 needs 100,000",
      100_000,
      "80%",
    ),
  )
  tab = open_plan(sketch(2, [only], [demand(0, 1, mbps)]))
  expect rows(tab) == ["Today A–B {row} Book"]
  tab.click(css(".order button"))
  expect saved_plan(tab).links == [Link { ..only, capacity }] and rows(tab) == []
  expect worst_loads(tab) == List.filled(6, worst).join(" ")
}

test "a link's kind changes its size to order at once" {
  tab = open_plan(sketch(2, [satellite(0, 1, 1, capacity: 30)], [demand(0, 1, 36)]))
  expect rows(tab) == ["Today A–B satellite 120%, Ordinary day 50 needs 45 Book"]
  tab.click("A–B satellite, cost 1, 120%")
  tab.type("Kind", "Microwave")
  expect tab.texts(css(".order")) == ["100 needs 45 Book"]
  tab.type("Kind", "Undersea")
  expect tab.texts(css(".order")) == ["1,000 needs 45 Book"]
  tab.click("Book A–B cable")
  expect saved_plan(tab).links == [cable(0, 1, 1, capacity: 1000)]
}

test "an odd size isn't listed, and stays as it was typed" {
  tab = open_plan(sketch(2, [microwave(0, 1, 1, capacity: 150)], [demand(0, 1, 120)]))
  expect rows(tab) == [] and remarks(tab)[0].starts_with("Nothing to buy.")
  tab.click("A–B microwave, cost 1, 80%")
  enter(tab, "Capacity, Mb/s", "623")
  tab.type("Upgrade", "Year 2")
  enter(tab, "Upgrade to, Mb/s", "717")
  tab.reload()
  tab.click("A–B microwave, cost 1, 19%")
  expect tab.value("Capacity, Mb/s") == "623" and tab.value("Upgrade to, Mb/s") == "717"
}

test "a row that no size is enough for stays, until its link is of a kind that comes larger" {
  tab = open_plan(
    sketch(3, [microwave(0, 1, 1), microwave(0, 2, 1)], [demand(0, 1, 2000), demand(0, 2, 90)])
  )
  expect rows(tab).size == 2
  tab.click("Book all")
  expect saved_plan(tab).links == [microwave(0, 1, 1), microwave(0, 2, 1, capacity: 200)]
  expect rows(tab)
    == ["Today A–B microwave 2,000%, Ordinary day 2,000 needs 2,500 Add another link"]
  expect tab.is_disabled("Book all")

  sheet = download_sheet(tab, "To buy")
  expect sheet[1][4..] == ["2500", "2000", "Add another link"]

  tab.click("A–B microwave, cost 1, 2,000%")
  tab.type("Kind", "Undersea")
  tab.click("Book A–B cable")
  expect saved_plan(tab).links[0] == cable(0, 1, 1, capacity: 2500) and rows(tab) == []
}

test "the list follows the limit at once, and is withheld while new loads are worked out" {
  tab = open_plan(one_link(cable(0, 1, 1)))
  expect rows(tab).size == 1
  enter(tab, "Planning limit, %", "100")
  expect tab.texts(css(".to-buy tbody tr"))
    == ["Year 3 A–B cable 125%, Ordinary day 1,000 needs 125 Book"]

  enter(tab, "Years ahead", "2")
  expect remarks(tab)[0] == "Trying each outage in each year…"
  expect tab.count(css(".to-buy button")) == 0
  expect rows(tab) == []
}

test "a load that's just over the limit isn't written as the limit" {
  tab = open_plan(sketch(2, List.filled(2, cable(0, 1, 1, capacity: 1000)), [demand(0, 1, 801)]))
  expect rows(tab) == [
    "Today A–B cable >80%, A–B cable 2 out 2,500 needs 1,002 Book",
    "Today A–B cable 2 >80%, A–B cable out 2,500 needs 1,002 Book",
  ]

  // Nothing can be cut off here.
  tab.click("Book all")
  expect remarks(tab) == ["Nothing to buy. No link goes over 80% from today to Year 5."]
}

test "a need above 100,000 Mb/s is shown, and can't be booked" {
  links = [cable(0, 1, 1, capacity: 100_000)]
  tab = open_plan(sketch(2, links, [demand(0, 1, 60_000)], outlook: Outlook { growth: 25 }))
  expect rows(tab) == ["Year 2 A–B cable 94%, Ordinary day 100,000 needs 117,188 Add another link"]
  expect remarks(tab).has("The forecast ends at Year 2: A → B would pass 100,000 Mb/s in Year 3.")
  expect tab.is_disabled("Book all")
}

// All that one group of 15 routers sends to the other crosses one link of 1 Mb/s.
fn two_groups() -> Plan {
  var links: List<Link> = [cable(0, 15, 1, capacity: 1)], traffic = List<Demand>()
  for i in 1..15 { links += [cable(0, i, 1), cable(15, 15 + i, 1)] }
  for from in 0..15 {
    for to in 15..30 { traffic.push(demand(from, to, 50_000)) }
  }

  sketch(30, links, traffic, outlook: Outlook { growth: 100, limit: 50 })
}

test "the largest load that a link can have still gives its need" {
  set_time_limit(120s)
  tab = open_plan(two_groups())
  expect rows(tab)[0]
    == "Today A–P cable 1,125,000,000%, Ordinary day 100,000 needs 45,000,000 Add another link"
  expect tab.texts(css(".years p")) == [
    "The forecast ends at Year 1: A → P, A → Q, A → R and 222 more would pass 100,000 Mb/s in Year 2.",
  ]
  tab.click("Year 1")
  expect totals(tab)[0] == "22,500,000 Mb/s" and worst_loads(tab) == "1,125,000,000% 2,250,000,000%"
}

test "Delete doesn't remove a router while the focus is on a link's row" {
  tab = open_plan(one_link(cable(0, 1, 1)))
  expect rows(tab).size == 1
  tab.click("Router A")
  tab.focus(css(each(".to-buy .row-link", ".order button")))
  tab.press("delete")
  expect tab.is_disabled("Undo")
}

test "nor just after Book, which takes that row away" {
  tab = open_tab("/")
  tab.click("Router Fiji")
  expect rows(tab).size == 11
  tab.click("Book Fiji–Tongatapu satellite")
  tab.press("delete")
  expect rows(tab).size == 10 and tab.is_visible("Router Fiji")
}

test "a row's link may be removed, and an empty sea has nothing to buy" {
  tab = open_plan(one_link(cable(0, 1, 1)))
  expect rows(tab).size == 1
  for router in ["Router A", "Router B"] {
    tab.click(router)
    tab.click("Remove router")
    expect rows(tab) == [] and remarks(tab)[0].starts_with("Nothing to buy.")
  }
}

test "the list downloads for the plan as it is, whether or not the forecast has finished" {
  links = [cable(0, 1, 1, capacity: 100_000), cable(2, 3, 1), cable(4, 5, 1, capacity: 100_000)]
  traffic = [demand(0, 1, 60_000), demand(3, 2, 64), demand(4, 5, 80_001, growth: 0)]
  tab = open_plan(sketch(6, links, traffic))
  expect rows(tab).size == 1
  tab.click("Year 1")
  enter(tab, "Yearly growth, %", "25")
  if each(false, true) { wait(1s) }
  sheet = download_sheet(tab, "To buy")
  file = tab.downloads()[0]
  expect file.name == "island-link-to-buy.csv" and file.body.starts_with("\u{feff}")
  expect sheet.map(row => row.join("|")) == [
    "Due|Link|Worst load (%)|When|Needs (Mb/s)|Order (Mb/s)|Note",
    "Today|E–F cable|80.01|Ordinary day|100002|100000|Add another link",
    "Year 2|C–D cable|100.00|Ordinary day|125|1000|",
    "Year 2|A–B cable|93.75|Ordinary day|117188|100000|Add another link",
    "||||||The forecast ends at Year 2: A → B would pass 100,000 Mb/s in Year 3.",
  ]
}

test "the example's file has each need, and then the size to order" {
  tab = open_tab("/")
  sheet = download_sheet(tab, "To buy")
  expect sheet.map(row => row[4]).join(" ")
    == "Needs (Mb/s) 2800 623 374 717 560 218 4060 2038 312 78 560"
  expect sheet.map(row => row[5]).join(" ")
    == "Order (Mb/s) 4000 1000 400 1000 600 400 10000 2500 400 100 1000"
}

test "on a phone, a row's button is in sight beside the largest figures" {
  set_time_limit(120s)
  largest_order = sketch(2, [cable(0, 1, 1)], [demand(0, 1, 80_000)])
  tab = open_plan(each(largest_order, two_groups()))
  tab.resize(360, 740)
  expect rows(tab)[0].contains("100,000 needs")
  expect not tab.overflows_horizontally(css(".to-buy [role=region]"))
}

test "on a phone, Book is in sight beside the remark about an upgrade" {
  only = upgraded(cable(0, 1, 1, capacity: 40_000), 10, 100_000)
  tab = open_plan(sketch(2, [only], [demand(0, 1, 30_000)], outlook: Outlook { growth: 20 }))
  tab.resize(320, 740)
  expect rows(tab)[0].ends_with("100,000 needs 93,313 Book Brings the Year 10 upgrade forward")
  expect not tab.overflows_horizontally(css(".to-buy [role=region]"))
}

test "a setting that's typed and left by a press on Book isn't booked at the old need" {
  tab = open_plan(one_link(cable(0, 1, 1)))
  expect rows(tab).size == 1
  (field, typed, booked) = each(
    ("Planning limit, %", "100", upgraded(cable(0, 1, 1), 3, 1000)),
    ("Yearly growth, %", "50", cable(0, 1, 1)),
  )
  tab.type(field, typed)
  tab.click(each("Book all", "Book A–B cable"))
  expect saved_plan(tab).links == [booked]
}

fn file_rows(tab: BrowserTab) -> List<Text> {
  download_sheet(tab, "To buy")[1..].map(row => row.join(","))
}

test "a row that only brings an upgrade forward says to order that upgrade" {
  before = satellite(0, 1, 1, capacity: 3000)
  tab = open_plan(sketch(2, [upgraded(before, 5, 7000)], [demand(0, 1, 2000)], outlook: Outlook {
    growth: 20,
  }))

  expect rows(tab) == [
    "Year 2 A–B satellite 96%, Ordinary day 7,000 needs 6,222 Book Brings the Year 5 upgrade forward",
  ]
  expect file_rows(tab)
    == ["Year 2,A–B satellite,96.00,Ordinary day,6222,7000,Brings the Year 5 upgrade forward"]
  tab.click("Book A–B satellite")
  expect saved_plan(tab).links == [upgraded(before, 2, 7000)]
}

test "the remark is there just when Book raises no figure" {
  (upgrade, traffic, row) = each(
    (717, demand(0, 1, 64), "Year 2 717 needs 157 Book Brings the Year 3 upgrade forward"),
    (200, demand(0, 1, 64), "Year 2 200 needs 157 Book Brings the Year 3 upgrade forward"),
    (130, demand(0, 1, 64), "Year 2 200 needs 157 Book"),
    (717, demand(0, 1, 90, growth: 0), "Today 200 needs 113 Book"),
  )
  only = upgraded(microwave(0, 1, 1), 3, upgrade)
  tab = open_plan(sketch(2, [only], [traffic], outlook: Outlook { growth: 25, years: 3 }))
  expect rows(tab).size == 1
  expect tab.texts(css(".to-buy td:is(:first-child, :last-child)")).join(" ") == row
}

test "the file's last row says that the forecast ended early" {
  (capacity, purchases) =
    each((100_000, List<Text>()), (40_000, ["Year 1,A–B cable,150.00,Ordinary day,75000,100000,"]))
  links = [cable(0, 1, 1, capacity: capacity)]
  outlook = Outlook { growth: 100, years: each(5, 2) }
  tab = open_plan(sketch(2, links, [demand(0, 1, 30_000)], outlook: outlook))
  expect file_rows(tab)
    == purchases + [",,,,,,The forecast ends at Year 1: A → B would pass 100,000 Mb/s in Year 2."]
}

test "a forecast that ends today may have nothing to buy, and the file still says why" {
  traffic = [demand(0, 1, 60_000), demand(1, 0, 70_000)]
  links = [cable(0, 1, 1, capacity: 100_000)]
  tab = open_plan(sketch(2, links, traffic, outlook: Outlook { growth: 100 }))
  expect rows(tab) == [] and remarks(tab)[0] == "Nothing to buy. No link goes over 80% today."
  expect file_rows(tab)
    == [",,,,,,The forecast ends today: A → B, B → A would pass 100,000 Mb/s in Year 1."]
}

test "the file has the page's rows, and then its sentence if any year wasn't looked at" (
  sizes: [Small; 2],
  growth: Growth,
  years: YearsAhead,
) {
  links = [cable(0, 1, 1, capacity: 40_000), satellite(0, 2, 1, capacity: 4000)]
  traffic = [demand(0, 1, sizes[0] * 20_000), demand(2, 0, sizes[1] * 1000)]
  tab = open_plan(sketch(3, links, traffic, outlook: Outlook { growth, years }))
  listed = rows(tab).size
  sentence = tab.texts(css(".to-buy .early"))
  expect sentence.is_empty() == (tab.count(css(".year")) == years + 1)
  expect file_rows(tab)[listed..] == sentence.map(it => ",,,,,,{it}")
}
