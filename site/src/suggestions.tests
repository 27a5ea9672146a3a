// The suggestions' cards: what they offer, and previewing and applying them.
import test_tabs { BrowserTab, css, open_tab, wait }
import ./page_helpers { all_cards, enter, open_plan, story, totals, verdict, worst_loads }
import ./rules/plan { Demand, Link, Plan }
import ./rules/sketch { cable, demand, microwave, satellite, sketch }

with test_tabs

fn best_card(tab: BrowserTab) -> List<Text> {
  wait(1s)
  tab.texts(css(".suggestion.best :is(p, li)"))
}

test "two changes clear the example's overloads, and each does what it says" {
  tab = open_tab("/")
  expect best_card(tab)
    == ["Lower the Fiji–Vavaʻu cable from 25 to 10", "Worst: 225% → 120%", "Overloads: 7 → 1"]
  tab.click("Apply the change to Fiji–Vavaʻu cable")
  expect verdict(tab) == "1 overload, the worst at 120%"

  expect best_card(tab)
    == ["Lower the Vavaʻu–Lifuka cable from 20 to 10", "Worst: 120% → none", "Overloads: 1 → 0"]
  tab.click("Apply the change to Vavaʻu–Lifuka cable")
  expect verdict(tab) == "No overloads, but traffic gets cut off"
  expect tab.count(css(".suggestions")) == 0
}

test "the other changes are listed, best first" {
  tab = open_tab("/")
  expect all_cards(tab) == [
    "Lower the Fiji–Vavaʻu cable from 25 to 10",
    "Lower the Tongatapu–Vavaʻu cable from 10 to 4",
    "Raise the Fiji–Tongatapu satellite from 30 to 36",
    "Raise the Tongatapu–Nomuka microwave from 10 to 26",
    "Raise the Nomuka–Haʻafeva microwave from 10 to 20",
    "Raise the Fiji–Tongatapu cable from 10 to 25",
    "Lower the Vavaʻu–Lifuka cable from 20 to 10",
    "Raise the Haʻafeva–Lifuka microwave from 10 to 15",
  ]
  expect tab.is_visible("7 other changes help")
}

test "a preview changes the chart and not the plan" {
  tab = open_tab("/")
  wait(1s)
  tab.click("Preview the change to Fiji–Vavaʻu cable")
  expect story(tab)[1] == "All the traffic has a route, and it fits."
  expect tab.texts(css(".tag .cost"))[1] == "10" and tab.count(css(".bar.level-over")) == 1
  expect verdict(tab) == "7 overloads, the worst at 225%" and tab.is_disabled("Undo")

  tab.click("End preview")
  expect totals(tab)[3] == "225%" and tab.count(css(".bar.level-over")) == 5
}

test "a preview can be applied, and any other edit ends it" {
  tab = open_tab("/")
  wait(1s)
  tab.click("Preview the change to Fiji–Vavaʻu cable")
  tab.click(css(".notice button", text: "Apply"))
  expect verdict(tab) == "1 overload, the worst at 120%"

  wait(1s)
  tab.click("Preview the change to Vavaʻu–Lifuka cable")
  expect tab.is_visible("End preview")
  tab.click("Undo")
  expect not tab.is_visible("End preview") and tab.texts(css(".tag .cost"))[3] == "20"
}

test "an edit during a search leaves only advice about the new plan" {
  tab = open_tab("/")
  wait(170ms)
  expect tab.count(css("progress")) == 1
  tab.click("Links")
  enter(tab, "Cost of Fiji–Vavaʻu cable", "10")
  tab.click("Findings")
  expect tab.count(css(".suggestion")) == 0
  expect best_card(tab)[0] == "Lower the Vavaʻu–Lifuka cable from 20 to 10"
}

test "renaming or moving a router begins no new search or forecast" {
  tab = open_tab("/")
  tab.click("Year 3")
  tab.click("Router Fiji")
  expect all_cards(tab).size == 8

  enter(tab, "Name", "Suva")
  for is_moved in [false, true] {
    if is_moved { tab.press_in("Router Suva", "left") }
    expect tab.count(css(".suggestion")) == 8
      and worst_loads(tab) == "225% 270% 324% 389% 467% 560%"
    expect tab.texts(css(".suggestion.best :is(p, li)"))
      == ["Lower the Suva–Vavaʻu cable from 25 to 10", "Worst: 389% → 208%", "Overloads: 41 → 14"]
  }
}

test "a gain that's too small for the figures reads as a little less" {
  links = [cable(0, 1, 1, capacity: 1000), microwave(0, 1, 2, capacity: 1001)]
  tab = open_plan(sketch(2, links, [demand(0, 1, 1100)]))
  expect all_cards(tab)
    == ["Raise the A–B cable from 1 to 2", "Lower the A–B microwave from 2 to 1"]
  expect tab.texts(css(".gains")) == List.filled(2, "No. 2: 110% → a little less Overloads: 3 → 2")
}

test "it says so when no cost helps, or when only a lesser overload can be eased" {
  stuck = [microwave(0, 1, 1, capacity: 1000), microwave(0, 1, 2)]
  tab = open_plan(sketch(2, stuck, [demand(0, 1, 500)]))
  expect best_card(tab).is_empty()
    and tab.has_text(css(".suggestions"), "No change to one cost helps")
  tab.close()

  others = [microwave(2, 3, 1, capacity: 1000), microwave(2, 3, 20), microwave(2, 3, 37)]
  next = open_plan(sketch(4, stuck[..] + others, [demand(0, 1, 500), demand(2, 3, 160)]))
  expect best_card(next)
    == ["Raise the C–D microwave 2 from 20 to 37", "No. 2: 160% → none", "Overloads: 2 → 1"]
  expect next.has_text(css(".suggestions"), "No one change can lower the top load")
}

test "during a preview, an open link's cost goes with the loads that it shows" {
  tab = open_tab("/")
  tab.click("Fiji–Vavaʻu cable, cost 25, 27%")
  wait(1s)
  tab.click("Preview the change to Fiji–Vavaʻu cable")
  expect tab.value("Cost") == "10" and tab.texts(css(".lane"))[0] == "Fiji → Vavaʻu 1,305 Mb/s 87%"
}

test "the only change that helps is found, wherever its link comes in the plan" {
  // If the big link fails, the traffic fits only if it's divided between the small one and the way
  // round, and that way costs too much for a change to one of its own links to make a tie.
  for place in 0..=4 {
    var links: List<Link> = [
      microwave(0, 1, 1, capacity: 1000),
      microwave(0, 2, 5),
      microwave(2, 1, 5),
      microwave(2, 3, 1),
    ]
    links.insert(place, satellite(0, 1, 2))
    tab = open_plan(sketch(4, links, [demand(0, 1, 160)]))
    expect best_card(tab)[0] == "Raise the A–B satellite from 2 to 10"
    expect tab.count(css(".suggestion")) == 1
    tab.close()
  }
}

// A, B and C have these links. Two more routers have a cable of their own, at 110% every day.
fn beside_a_full_cable(links: [Link], traffic: Demand) -> Plan {
  sketch(5, links + [cable(3, 4, 1)], [traffic, demand(3, 4, 110)])
}

test "a link that's full elsewhere is no excuse to congest a healthy one every day" {
  // Raising the microwave to 2 would take the worst to 110%, and the A–B cable from 55% to 109%.
  round = [cable(0, 2, 1, capacity: 1000), cable(2, 1, 1, capacity: 1000)]
  links = [microwave(0, 1, 1), cable(0, 1, 1, capacity: 110)][..] + round
  tab = open_plan(beside_a_full_cable(links, demand(0, 1, 120)))
  expect verdict(tab) == "7 overloads, the worst at 120%"
  expect best_card(tab) == [] and tab.has_text(css(".suggestions"), "No change to one cost helps")
}

test "where a link's best cost would harm the ordinary day, its next best is suggested" {
  links = [
    cable(0, 1, 3, capacity: 1000),
    cable(0, 2, 2),
    cable(1, 2, 2, capacity: 110),
    satellite(0, 2, 3, capacity: 1000),
    satellite(1, 2, 3, capacity: 1000),
  ]
  expect all_cards(open_plan(beside_a_full_cable(links, demand(0, 1, 240)))) == [
    "Raise the A–C cable from 2 to 4",
    "Lower the A–C satellite from 3 to 2",
    "Raise the B–C cable from 2 to 4",
    "Lower the B–C satellite from 3 to 2",
  ]
}
