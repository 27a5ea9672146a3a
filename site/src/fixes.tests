import test_tabs { BrowserTab, css, open_tab, wait }
import ./page_helpers { enter, open_other_cards, open_plan, story, totals, worst_loads }
import ./rules/plan { Demand, Link, Outlook, Plan, YearsAhead }
import ./rules/sketch { cable, demand, microwave, satellite, sketch, upgraded }

with test_tabs

fn best_fix(tab: BrowserTab) -> List<Text> {
  wait(1s)
  tab.texts(css(".fix.best :is(p, li)"))
}

// Each change, followed by its warnings.
fn all_fixes(tab: BrowserTab) -> List<Text> {
  open_other_cards(tab)
  tab.texts(css(".fix :is(p, .warnings li)"))
}

fn verdict(tab: BrowserTab) -> Text { tab.texts(css(".verdict h2"))[0] }

test "two changes clear the example's overloads, and each does what it says" {
  tab = open_tab("/")
  expect best_fix(tab)
    == ["Lower the Fiji–Vavaʻu cable from 25 to 10", "Worst: 225% → 120%", "Overloads: 7 → 1"]
  tab.click("Apply the change to Fiji–Vavaʻu cable")
  expect verdict(tab) == "1 overload, the worst at 120%"

  expect best_fix(tab)
    == ["Lower the Vavaʻu–Lifuka cable from 20 to 10", "Worst: 120% → none", "Overloads: 1 → 0"]
  tab.click("Apply the change to Vavaʻu–Lifuka cable")
  expect verdict(tab) == "No overloads, but traffic gets cut off"
  expect tab.count(css(".fixes")) == 0
}

test "the other changes are listed, best first" {
  tab = open_tab("/")
  expect all_fixes(tab) == [
    "Lower the Fiji–Vavaʻu cable from 25 to 10",
    "Lower the Tongatapu–Vavaʻu cable from 10 to 4",
    "Raise the Fiji–Tongatapu satellite from 30 to 36",
    "Raise the Tongatapu–Nomuka microwave from 10 to 26",
    "Raise the Nomuka–Haʻafeva microwave from 10 to 20",
    "Raise the Fiji–Tongatapu cable from 10 to 25",
    "Lower the Vavaʻu–Lifuka cable from 20 to 10",
    "Raise the Haʻafeva–Lifuka microwave from 10 to 15",
  ]
  expect tab.is_visible("7 other changes help")
}

test "a preview changes the chart and not the plan" {
  tab = open_tab("/")
  wait(1s)
  tab.click("Preview the change to Fiji–Vavaʻu cable")
  expect story(tab)[1] == "All the traffic has a route, and it fits."
  expect tab.texts(css(".tag .cost"))[1] == "10" and tab.count(css(".bar.level-over")) == 1
  expect verdict(tab) == "7 overloads, the worst at 225%" and tab.is_disabled("Undo")

  tab.click("End preview")
  expect totals(tab)[3] == "225%" and tab.count(css(".bar.level-over")) == 5
}

test "a preview can be applied, and any other edit ends it" {
  tab = open_tab("/")
  wait(1s)
  tab.click("Preview the change to Fiji–Vavaʻu cable")
  tab.click(css(".notice button", text: "Apply"))
  expect verdict(tab) == "1 overload, the worst at 120%"

  wait(1s)
  tab.click("Preview the change to Vavaʻu–Lifuka cable")
  expect tab.is_visible("End preview")
  tab.click("Undo")
  expect not tab.is_visible("End preview") and tab.texts(css(".tag .cost"))[3] == "20"
}

test "an edit during a search leaves only advice about the new plan" {
  tab = open_tab("/")
  wait(170ms)
  expect tab.count(css("progress")) == 1
  tab.click("Links")
  enter(tab, "Cost of Fiji–Vavaʻu cable", "10")
  tab.click("Findings")
  expect tab.count(css(".fix")) == 0
  expect best_fix(tab)[0] == "Lower the Vavaʻu–Lifuka cable from 20 to 10"
}

test "renaming or moving a router begins no new search or forecast" {
  tab = open_tab("/")
  tab.click("Year 3")
  tab.click("Router Fiji")
  expect all_fixes(tab).size == 8

  enter(tab, "Name", "Suva")
  for is_moved in [false, true] {
    if is_moved { tab.press_in("Router Suva", "left") }
    expect tab.count(css(".fix")) == 8 and worst_loads(tab) == "225% 270% 324% 389% 467% 560%"
    expect tab.texts(css(".fix.best :is(p, li)"))
      == ["Lower the Suva–Vavaʻu cable from 25 to 10", "Worst: 389% → 208%", "Overloads: 41 → 14"]
  }
}

test "a gain that's too small for the figures reads as a little less" {
  links = [cable(0, 1, 1, capacity: 1000), microwave(0, 1, 2, capacity: 1001)]
  tab = open_plan(sketch(2, links, [demand(0, 1, 1100)]))
  expect all_fixes(tab)
    == ["Raise the A–B cable from 1 to 2", "Lower the A–B microwave from 2 to 1"]
  expect tab.texts(css(".gains")) == List.filled(2, "No. 2: 110% → a little less Overloads: 3 → 2")
}

test "it says so when no cost helps, or when only a lesser overload can be eased" {
  stuck = [microwave(0, 1, 1, capacity: 1000), microwave(0, 1, 2)]
  tab = open_plan(sketch(2, stuck, [demand(0, 1, 500)]))
  expect best_fix(tab).is_empty() and tab.has_text(css(".fixes"), "No change to one cost helps")
  tab.close()

  others = [microwave(2, 3, 1, capacity: 1000), microwave(2, 3, 20), microwave(2, 3, 37)]
  next = open_plan(sketch(4, stuck[..] + others, [demand(0, 1, 500), demand(2, 3, 160)]))
  expect best_fix(next)
    == ["Raise the C–D microwave 2 from 20 to 37", "No. 2: 160% → none", "Overloads: 2 → 1"]
  expect next.has_text(css(".fixes"), "No one change can lower the top load")
}

test "during a preview, an open link's cost goes with the loads that it shows" {
  tab = open_tab("/")
  tab.click("Fiji–Vavaʻu cable, cost 25, 27%")
  wait(1s)
  tab.click("Preview the change to Fiji–Vavaʻu cable")
  expect tab.value("Cost") == "10" and tab.texts(css(".lane"))[0] == "Fiji → Vavaʻu 1,305 Mb/s 87%"
}

test "the only change that helps is found, wherever its link comes in the plan" {
  // If the big link fails, the traffic fits only if it's divided between the small one and the way
  // round, and that way costs too much for a change to one of its own links to make a tie.
  for place in 0..=4 {
    var links: List<Link> = [
      microwave(0, 1, 1, capacity: 1000),
      microwave(0, 2, 5),
      microwave(2, 1, 5),
      microwave(2, 3, 1),
    ]
    links.insert(place, satellite(0, 1, 2))
    tab = open_plan(sketch(4, links, [demand(0, 1, 160)]))
    expect best_fix(tab)[0] == "Raise the A–B satellite from 2 to 10"
    expect tab.count(css(".fix")) == 1
    tab.close()
  }
}

// A, B and C have these links. Two more routers have a cable of their own, at 110% every day.
fn beside_a_full_cable(links: [Link], traffic: Demand) -> Plan {
  sketch(5, links + [cable(3, 4, 1)], [traffic, demand(3, 4, 110)])
}

test "a link that's full elsewhere is no excuse to congest a healthy one every day" {
  // Raising the microwave to 2 would take the worst to 110%, and the A–B cable from 55% to 109%.
  round = [cable(0, 2, 1, capacity: 1000), cable(2, 1, 1, capacity: 1000)]
  links = [microwave(0, 1, 1), cable(0, 1, 1, capacity: 110)][..] + round
  tab = open_plan(beside_a_full_cable(links, demand(0, 1, 120)))
  expect verdict(tab) == "7 overloads, the worst at 120%"
  expect best_fix(tab) == [] and tab.has_text(css(".fixes"), "No change to one cost helps")
}

test "where a link's best cost would harm the ordinary day, its next best is suggested" {
  links = [
    cable(0, 1, 3, capacity: 1000),
    cable(0, 2, 2),
    cable(1, 2, 2, capacity: 110),
    satellite(0, 2, 3, capacity: 1000),
    satellite(1, 2, 3, capacity: 1000),
  ]
  expect all_fixes(open_plan(beside_a_full_cable(links, demand(0, 1, 240)))) == [
    "Raise the A–C cable from 2 to 4",
    "Lower the A–C satellite from 3 to 2",
    "Raise the B–C cable from 2 to 4",
    "Lower the B–C satellite from 3 to 2",
  ]
}

test "a card warns of each direction that it leaves overloaded and fuller every day" {
  // The cable is still overloaded, but it's less full.
  tab = open_plan(
    sketch(2, [cable(0, 1, 1), microwave(0, 1, 2)], [demand(0, 1, 240), demand(1, 0, 220)])
  )
  cards: List<Text> = [
    "Raise the A–B cable from 1 to 2",
    "Every day: A → B microwave 0% → 120%",
    "Every day: B → A microwave 0% → 110%",
    "Lower the A–B microwave from 2 to 1",
    "Every day: A → B microwave 0% → 120%",
    "Every day: B → A microwave 0% → 110%",
  ]
  expect all_fixes(tab) == cards

  // The warnings are about the plan as it is, whatever the chart is showing.
  tab.click("A–B cable out")
  tab.click("Preview the change to A–B cable")
  expect tab.texts(css(".fix :is(p, .warnings li)")) == cards

  tab.press_in("Router A", "enter")
  tab.press("delete")
  expect all_fixes(tab) == [] and verdict(tab) == "Start with the routers"
}

test "it warns of a link that was overloaded already" {
  links = [cable(0, 1, 1), cable(0, 2, 1), cable(2, 1, 1, capacity: 1000)]
  tab = open_plan(sketch(3, links, [demand(0, 1, 300), demand(0, 2, 110)]))
  expect all_fixes(tab) == ["Raise the A–B cable from 1 to 2", "Every day: A → C cable 110% → 260%"]
}

test "a rise that's too small for the figures is still a warning" {
  links = [cable(0, 1, 1, capacity: 1), cable(0, 2, 1, capacity: 1000), cable(2, 1, 1)]
  tab = open_plan(sketch(3, links, [demand(0, 1, 2), demand(0, 2, 1100)]))
  expect all_fixes(tab)[..2]
    == ["Raise the A–B cable from 1 to 2", "Every day: A → C cable 110% → a little more"]
}

test "a card shows three warnings, fullest first and then by link, and counts the rest" {
  // The cable is so small that it's best to go round, which puts 240 Mb/s on each microwave.
  count = each(3, 4, 5)
  var links = List.filled(count, microwave(0, 2, 1, capacity: 200))
  links[2].capacity = 150
  round = [cable(0, 1, 1, capacity: 1), cable(2, 1, 1, capacity: 100_000)]
  tab = open_plan(sketch(3, round[..] + links, [demand(0, 1, 240 * count)]))
  wait(1s)
  shown: List<Text> = [
    "Every day: A → C microwave 3 0% → 160%",
    "Every day: A → C microwave 0% → 120%",
    "Every day: A → C microwave 2 0% → 120%",
  ]
  expect tab.texts(css(".best .warnings li"))
    == if count == 3 { shown } else { shown + ["and {count - 3} more"] }
}

// If the cable fails, the microwave is overloaded, and the satellite is no help until its upgrade.
fn awaiting_upgrade(year: YearsAhead, outlook: Outlook) -> Plan {
  thin = upgraded(satellite(0, 1, 3, capacity: 10), year, 200)
  links = [cable(0, 1, 1, capacity: 1000), microwave(0, 1, 2), thin]
  sketch(2, links, [demand(0, 1, 150)], outlook: outlook)
}

test "a later year's card warns that it raises an earlier year's worst load" {
  (year, growth, warning, gain) = each(
    (1, 0, "Today, worst: 150% → 750%", "Worst: 150% → none"),
    (3, 10, "Year 2, worst: 182% → 910%", "Worst: 200% → none"),
  )
  tab = open_plan(awaiting_upgrade(year, Outlook { growth }))
  tab.click("Year {year}")
  expect all_fixes(tab) == [
    "Raise the A–B microwave from 2 to 3",
    warning,
    "Lower the A–B satellite from 3 to 2",
    warning,
  ]
  expect tab.texts(css(".gains li:first-child")) == [gain, gain]
}

test "a later year's card warns of a link that it congests every day until then" {
  links = [microwave(0, 1, 1, capacity: 50), upgraded(satellite(0, 1, 2), 1, 200)]
  tab = open_plan(sketch(2, links, [demand(0, 1, 120)]))
  tab.click("Year 1")
  expect all_fixes(tab) == [
    "Raise the A–B microwave from 1 to 3",
    "Today, every day: A → B satellite 0% → 120%",
    "Lower the A–B satellite from 2 to 1",
  ]
}

test "the example's cards have no warnings in Year 3" {
  tab = open_tab("/")
  tab.click("Year 3")
  expect all_fixes(tab).size == 8 and tab.count(css(".fix")) == 8
}

test "the worst load's warning comes first, and isn't one of the three" {
  // Going round eases the cable's 960% every day, but one of the microwaves is thin until Year 1.
  var links = List.filled(4, microwave(0, 2, 1, capacity: 200))
  links[2] = upgraded(microwave(0, 2, 1, capacity: 30), 1, 150)
  round = [cable(0, 1, 1), cable(2, 1, 1, capacity: 100_000)]
  tab = open_plan(sketch(3, round[..] + links, [demand(0, 1, 960)]))
  tab.click("Year 1")
  wait(1s)
  expect tab.texts(css(".best .warnings li")) == [
    "Today, worst: 960% → 1,067%",
    "Today, every day: A → C microwave 3 0% → 800%",
    "Every day: A → C microwave 0% → 120%",
    "Every day: A → C microwave 2 0% → 120%",
    "and 1 more",
  ]
}
