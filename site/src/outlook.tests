// Editing the settings, a row's own growth, and a link's upgrade.
import test_tabs { BrowserTab, css, open_tab }
import ./page_helpers { choose, enter, open_file, open_plan, saved_plan, shown_year, totals }
import ./rules/plan { Outlook }
import ./rules/sketch { cable, demand, older_plan_json, sketch, upgraded }

with test_tabs

const setting_names: List<Text> = ["Yearly growth, %", "Years ahead", "Planning limit, %"]

fn settings(tab: BrowserTab) -> List<Text> {
  tab.click("To buy")
  setting_names.map(name => tab.value(name))
}

test "each setting is one step of Undo, and lasts through a reload" {
  tab = open_tab("/")
  expect settings(tab) == ["20", "5", "80"]
  for i, value in ["100", "10", "50"] { enter(tab, setting_names[i], value) }
  tab.click("Undo")
  expect settings(tab) == ["100", "10", "80"]
  tab.click("Redo")
  tab.reload()
  expect settings(tab) == ["100", "10", "50"]
  choose(tab, "Start with an empty sea")
  expect settings(tab) == ["0", "5", "80"]
}

test "a number that's out of range, or isn't whole, changes nothing" {
  tab = open_plan(sketch(2, [upgraded(cable(0, 1, 1), 2, 500)], [demand(0, 1, 10, growth: 7)]))
  tab.click("A–B cable, cost 1, 10%")
  for (section, field, was, wrongs) in [
    ("To buy", "Yearly growth, %", "0", ["-1", "101", "2.5", ""]),
    ("To buy", "Years ahead", "5", ["0", "11", "2.5", ""]),
    ("To buy", "Planning limit, %", "80", ["49", "101", "80.5", ""]),
    ("Traffic", "Growth of A → B", "7", ["-1", "101", "2.5", "1000"]),
    ("Traffic", "Upgrade to, Mb/s", "500", ["0", "100001", "2.5", ""]),
  ] {
    tab.click(section)
    for wrong in wrongs {
      enter(tab, field, wrong)
      tab.press("tab")
      expect tab.value(field) == was and tab.is_disabled("Undo")
    }
  }
}

test "a row's own growth stands in for the plan's, even if it's 0%, until it's cleared" {
  traffic = [demand(0, 1, 10), demand(1, 0, 99), demand(0, 2, 10)]
  tab = open_plan(sketch(3, [], traffic, outlook: Outlook { growth: 5, years: 10 }))
  tab.click("Traffic")
  enter(tab, "Growth of B → A", "99")
  enter(tab, "Growth of A → C", "0")
  tab.click("Year 10")
  expect tab.texts(css(".year-figure")) == ["Year 10: 16", "Year 10: 96,420", "Year 10: 10"]

  enter(tab, "Mb/s from A → C", "20")
  for year in 1..=10 {
    tab.click("Year {year}")
    expect tab.texts(css(".year-figure"))[2] == "Year {year}: 20"
  }

  enter(tab, "Growth of B → A", "")
  expect tab.texts(css(".year-figure"))[1] == "Year 10: 161"
  tab.click("To buy")
  enter(tab, "Years ahead", "4")
  expect shown_year(tab) == "Year 4" and totals(tab)[0] == "152 Mb/s"
}

test "traffic that's replaced keeps its own growth, in each direction" {
  tab = open_plan(sketch(2, [], [demand(0, 1, 10, growth: 7), demand(1, 0, 20)]))
  tab.click("Traffic")
  tab.type(css("form input[type=number]"), "45")
  tab.click("The same both ways")
  tab.click("Replace")
  expect saved_plan(tab).demands == [demand(0, 1, 45, growth: 7), demand(1, 0, 45)]
}

test "a link's upgrade can be added, moved and taken away" {
  tab = open_plan(sketch(2, [cable(0, 1, 1)], [demand(0, 1, 50)]))
  tab.click("Year 3")
  tab.click("A–B cable, cost 1, 50%")
  tab.type("Upgrade", "Year 3")
  enter(tab, "Upgrade to, Mb/s", "500")
  expect totals(tab)[3] == "10%"
  tab.type("Upgrade", "Year 4")
  tab.click("Links")
  expect totals(tab)[3] == "50%"
  expect tab.texts(css(".links tbody button")) == ["A–B cable Upgrade to 500 in Year 4"]

  tab.type("Upgrade", "None")
  expect saved_plan(tab).links == [cable(0, 1, 1)]
  tab.click("Undo")
  expect saved_plan(tab).links == [upgraded(cable(0, 1, 1), 4, 500)]
}

test "a growth and an upgrade stay with their traffic and link when a router is removed" {
  tab = open_tab("/")
  tab.click("Traffic")
  enter(tab, "Growth of Fiji → Lifuka", "35")
  tab.press_in(css(`.handle[aria-label^="Haʻafeva–Lifuka"]`), "enter")
  tab.type("Upgrade", "Year 2")
  enter(tab, "Upgrade to, Mb/s", "700")
  tab.click("Router ʻEua")
  tab.click("Remove router")
  tab.reload()

  tab.click("Traffic")
  expect tab.value("Growth of Fiji → Lifuka") == "35"
  expect saved_plan(tab).demands.count(it => it.growth is not none) == 1
  tab.click("Links")
  expect tab.texts(css(".links tbody button", showing: "Upgrade"))
    == ["Haʻafeva–Lifuka microwave Upgrade to 700 in Year 2"]
}

test "they're all kept in a file, and a file with one out of range leaves the open plan alone" {
  outlook = Outlook { growth: 9, years: 3, limit: 60 }
  plan =
    sketch(2, [upgraded(cable(0, 1, 1), 2, 500)], [demand(0, 1, 10, growth: 7)], outlook: outlook)
  tab = open_plan(plan)
  choose(tab, "Download the plan")
  text = tab.downloads()[0].body.utf8_lossy()
  (good, bad) = each((`"growth": 9`, `"growth": 101`), (`"year": 2`, `"year": 0`))
  open_file(tab, "bad.json", text.replace(good, bad).bytes)
  expect tab.has_text(css(".toasts"), "bad.json isn't a plan that this page can read.")
  expect saved_plan(tab) == plan and tab.is_disabled("Undo")

  choose(tab, "Load the Tonga example")
  open_file(tab, "good.json", text.bytes)
  expect saved_plan(tab) == plan
}

test "a plan that was saved before there were forecasts is the same in every year" {
  tab = open_tab("/")
  tab.store(:unsent, "plan", older_plan_json, is_heard: false)
  tab.reload()
  expect settings(tab) == ["0", "5", "80"]
  for year in 1..=5 {
    tab.click("Year {year}")
    expect totals(tab) == ["70 Mb/s", "70", "0", "70%"]
  }
}
