// These read the Tonga example back from the page. The answers were worked out by hand.
import test_tabs { css, in_row, open_tab, wait }
import ./page_helpers { download_sheet, open_plan, story, totals }
import ./rules/plan { Demand }
import ./rules/sketch { cable, demand, microwave, sketch }

with test_tabs

test "the chart shows each link's cost and load on an ordinary day" {
  tab = open_tab("/")
  tab.click("Ordinary day")
  expect tab.texts(css(".tag .cost")).join(" ") == "10 25 10 20 10 10 20 10 10 20 30 40 40"
  expect tab.texts(css(".tag .reading")).join(" ")
    == "65% 0% 37% 23% 35% 70% 0% 73% 45% 0% 0% 30% 50%"
  expect tab.count(css(".tag .note")) == 0
  expect story(tab) == ["Ordinary day", "All the traffic has a route, and it fits."]
  expect totals(tab) == ["1,800 Mb/s", "1,800", "0", "73%"]
}

test "the page opens on the worst failure, and shows where its traffic lands" {
  tab = open_tab("/")
  expect story(tab)
    == ["Fiji–Tongatapu cable out", "500 Mb/s won't fit on the Fiji–Tongatapu satellite."]
  expect totals(tab) == ["1,800 Mb/s", "1,800", "0", "225%"]
  expect tab.texts(css(".tag.down text")) == ["10", "out"]
  expect tab.texts(css(".tag.level-over text")) == ["30", "225%", "+900 Mb/s"]

  // Only 220 Mb/s goes back toward Fiji, so the satellite is overloaded in one direction.
  expect tab.count(css(".stream.level-over")) == 1
}

test "a mast takes down both of its links, and cut-off traffic stays in the totals" {
  tab = open_tab("/")
  tab.click("Popua mast out")
  expect tab.count(css(".tag.down")) == 2 and tab.texts(css(".mast.down")) == ["Popua mast"]
  expect tab.count(css(".router.cut-off")) == 0

  tab.click("Vavaʻu–Niuatoputapu satellite out")
  expect story(tab)[1] == "25 Mb/s is cut off, with no route."
  expect totals(tab) == ["1,800 Mb/s", "1,775", "25", "73%"]
  expect tab.texts(css(".router.cut-off .name")) == ["Niuatoputapu"]
}

test "the strip has the fullest link of every outage" {
  tab = open_tab("/")
  expect tab.texts(css(".bar .figure")).join(" ")
    == "73% 225% 73% 133% 133% 105% 65% 73% 65% 65% 73% 73% 73% 73% 120% 65%"
  expect tab.texts(css(".bar:has(.cut) .label")) == ["Fij–Niu", "Vav–Niu"]
}

test "the tour fails each link and mast in turn, and stops at the ordinary day" {
  tab = open_tab("/")
  tab.click("Fail each in turn")
  var seen = Set<Text>()
  for _ in 0..15 {
    seen.add(story(tab)[0])
    wait(1.6s)
  }

  expect seen.size == 15 and not seen.has("Ordinary day")
  wait(10s)
  expect story(tab)[0] == "Ordinary day" and tab.is_visible("Fail each in turn")
}

test "choosing an outage stops the tour" {
  tab = open_tab("/")
  tab.click("Fail each in turn")
  tab.click("Kao mast out")
  wait(10s)
  expect story(tab)[0] == "Kao mast out"
}

test "the overloads are ranked, and each leads to its outage" {
  tab = open_tab("/")
  expect tab.texts(css(".verdict > *"))
    == ["7 overloads, the worst at 225%", "Tried an ordinary day and 15 failures."]
  expect tab.texts(css(".overloads tbody tr")) == [
    "1 Fiji → Tongatapu satellite Fiji–Tongatapu cable out 225% 500 Mb/s over",
    "2 Nomuka → Haʻafeva microwave Tongatapu–Vavaʻu cable out 133% 50 Mb/s over",
    "3 Nomuka → Haʻafeva microwave Vavaʻu–Lifuka cable out 133% 50 Mb/s over",
    "4 Vavaʻu → Haʻafeva microwave Popua mast out 120% 20 Mb/s over",
    "5 Tongatapu → Nomuka microwave Tongatapu–Vavaʻu cable out 115% 30 Mb/s over",
    "6 Tongatapu → Nomuka microwave Vavaʻu–Lifuka cable out 115% 30 Mb/s over",
    "7 Tongatapu → Nomuka microwave Tongatapu–ʻEua microwave out 105% 10 Mb/s over",
  ]

  tab.click(in_row("3", css("button")))
  expect story(tab) == [
    "Vavaʻu–Lifuka cable out",
    "50 Mb/s won't fit on the Nomuka–Haʻafeva microwave, the worst of 2 overloads.",
  ]
}

test "the outages that cut traffic off are listed, with whose it is" {
  tab = open_tab("/")
  expect tab.texts(css(".cuts li")) == [
    "Vavaʻu–Niuatoputapu satellite out Fiji → Niuatoputapu 25 Mb/s",
    "Fiji–Niuafoʻou satellite out Fiji → Niuafoʻou 15 Mb/s",
  ]
  tab.click(css(".cuts button", showing: "15 Mb/s"))
  expect totals(tab)[..3] == ["1,800 Mb/s", "1,785", "15"]
}

test "a row under Cut off names three rows of traffic, and counts the rest" {
  traffic = List.filled_by(5, i => demand(0, i + 1, (i + 1) * 10))
  tab = open_plan(sketch(6, [cable(0, 1, 1, capacity: 1000)], traffic))
  expect tab.texts(css(".cuts li")) == [
    "A–B cable out A → B, A → C, A → D and 2 more 150 Mb/s",
    "Ordinary day A → C, A → D, A → E and 1 more 140 Mb/s",
  ]
}

test "every section fits a phone" {
  tab = open_tab("/")
  tab.resize(360, 740)
  wait(1s)
  for section in ["Findings", "Links", "Traffic", "To buy"] {
    tab.click(section)
    expect not tab.overflows_horizontally(css("html"))
      and not tab.overflows_horizontally(css(".panel"))
  }
}

test "on a phone, the example's years and every column are in sight, in any year" {
  tab = open_tab("/")
  tab.resize(360, 740)
  wait(1s)
  tab.click(each("Today", "Year 5"))
  expect not tab.overflows_horizontally(css(".choices"))
  for section in ["Links", "Traffic", "To buy"] {
    tab.click(section)
    expect not tab.overflows_horizontally(css(".contents [role=region]"))
  }
}

test "on a phone, choosing an overload brings the chart into sight" {
  tab = open_tab("/")
  tab.resize(390, 700)
  tab.click(in_row("7", css("button")))
  wait(1s)
  chart = tab.bounding_box(css("#chart"))
  expect chart.y >= 0.0 and chart.y + chart.height <= 700.0
}

test "the largest numbers that a plan can hold still add up" {
  var everyone = List<Demand>()
  for from in 0..30 {
    for to in 0..30 {
      if from != to { everyone.push(demand(from, to, 100_000)) }
    }
  }

  // The routers are in a line, so 15 times 15 demands cross its middle each way.
  tab = open_plan(
    sketch(30, List.filled_by(29, i => microwave(i, i + 1, 65_535, capacity: 1)), everyone)
  )
  expect totals(tab) == ["87,000,000 Mb/s", "87,000,000", "0", "2,250,000,000%"]
  tab.click("O–P microwave out")
  expect totals(tab)[..3] == ["87,000,000 Mb/s", "42,000,000", "45,000,000"]

  expect download_sheet(tab, "the findings")[1].join("|")
    == "Overload|Ordinary day|O → P microwave|22500000.00|1|2250000000.00"
}

test "clicking and typing at random never breaks the page" {
  set_time_limit(120s)
  open_tab("/").run_random_steps(150)
}
