// The warnings as they read on a suggestion's card. rules/warnings.tests has how they're found.
import test_tabs { css, open_tab, wait }
import ./page_helpers { all_cards, open_other_cards, open_plan, saved_plan, verdict }
import ./rules/outage { outages_of }
import ./rules/plan { Outlook, Plan, Year, YearsAhead }
import ./rules/routing { route }
import ./rules/sketch { Small, cable, demand, microwave, satellite, sketch, upgraded }
import ./rules/study { full }
import ./rules/years { plan_in }
import ./words/figures { percent }
import ./words/names { full_lane_name, year_name }

with test_tabs

test "a card warns of each direction that it leaves overloaded and fuller every day" {
  // The cable is still overloaded, but it's less full.
  tab = open_plan(
    sketch(2, [cable(0, 1, 1), microwave(0, 1, 2)], [demand(0, 1, 240), demand(1, 0, 220)])
  )
  cards: List<Text> = [
    "Raise the A–B cable from 1 to 2",
    "Every day: A → B microwave 0% → 120%",
    "Every day: B → A microwave 0% → 110%",
    "Lower the A–B microwave from 2 to 1",
    "Every day: A → B microwave 0% → 120%",
    "Every day: B → A microwave 0% → 110%",
  ]
  expect all_cards(tab) == cards

  // The warnings are about the plan as it is, whatever the chart is showing.
  tab.click("A–B cable out")
  tab.click("Preview the change to A–B cable")
  expect tab.texts(css(".suggestion :is(p, .warnings li)")) == cards

  tab.press_in("Router A", "enter")
  tab.press("delete")
  expect all_cards(tab) == [] and verdict(tab) == "Start with the routers"
}

test "it warns of a link that was overloaded already" {
  links = [cable(0, 1, 1), cable(0, 2, 1), cable(2, 1, 1, capacity: 1000)]
  tab = open_plan(sketch(3, links, [demand(0, 1, 300), demand(0, 2, 110)]))
  expect all_cards(tab) == ["Raise the A–B cable from 1 to 2", "Every day: A → C cable 110% → 260%"]
}

test "a rise that's too small for the figures is still a warning" {
  links = [cable(0, 1, 1, capacity: 1), cable(0, 2, 1, capacity: 1000), cable(2, 1, 1)]
  tab = open_plan(sketch(3, links, [demand(0, 1, 2), demand(0, 2, 1100)]))
  expect all_cards(tab)[..2]
    == ["Raise the A–B cable from 1 to 2", "Every day: A → C cable 110% → a little more"]
}

test "a card shows three warnings, fullest first and then by link, and counts the rest" {
  // The cable is so small that it's best to go round, which puts 240 Mb/s on each microwave.
  count = each(3, 4, 5)
  var links = List.filled(count, microwave(0, 2, 1, capacity: 200))
  links[2].capacity = 150
  round = [cable(0, 1, 1, capacity: 1), cable(2, 1, 1, capacity: 100_000)]
  tab = open_plan(sketch(3, round[..] + links, [demand(0, 1, 240 * count)]))
  wait(1s)
  shown: List<Text> = [
    "Every day: A → C microwave 3 0% → 160%",
    "Every day: A → C microwave 0% → 120%",
    "Every day: A → C microwave 2 0% → 120%",
  ]
  expect tab.texts(css(".best .warnings li"))
    == if count == 3 { shown } else { shown + ["and {count - 3} more"] }
}

// If the cable fails, the microwave is overloaded, and the satellite is no help until its upgrade.
fn awaiting_upgrade(year: YearsAhead, outlook: Outlook) -> Plan {
  thin = upgraded(satellite(0, 1, 3, capacity: 10), year, 200)
  links = [cable(0, 1, 1, capacity: 1000), microwave(0, 1, 2), thin]
  sketch(2, links, [demand(0, 1, 150)], outlook: outlook)
}

test "a later year's card warns that it raises an earlier year's worst load" {
  (year, growth, warning, gain) = each(
    (1, 0, "Today, worst: 150% → 750%", "Worst: 150% → none"),
    (3, 10, "Year 2, worst: 182% → 910%", "Worst: 200% → none"),
  )
  tab = open_plan(awaiting_upgrade(year, Outlook { growth }))
  tab.click("Year {year}")
  expect all_cards(tab) == [
    "Raise the A–B microwave from 2 to 3",
    warning,
    "Lower the A–B satellite from 3 to 2",
    warning,
  ]
  expect tab.texts(css(".gains li:first-child")) == [gain, gain]
}

test "a later year's card warns of a link that it congests every day until then" {
  links = [microwave(0, 1, 1, capacity: 50), upgraded(satellite(0, 1, 2), 1, 200)]
  tab = open_plan(sketch(2, links, [demand(0, 1, 120)]))
  tab.click("Year 1")
  expect all_cards(tab) == [
    "Raise the A–B microwave from 1 to 3",
    "Today, every day: A → B satellite 0% → 120%",
    "Lower the A–B satellite from 2 to 1",
  ]
}

test "the example's cards have no warnings in Year 3" {
  tab = open_tab("/")
  tab.click("Year 3")
  expect all_cards(tab).size == 8 and tab.count(css(".suggestion")) == 8
}

test "the worst load's warning comes first, and isn't one of the three" {
  // Going round eases the cable's 960% every day, but one of the microwaves is thin until Year 1.
  var links = List.filled(4, microwave(0, 2, 1, capacity: 200))
  links[2] = upgraded(microwave(0, 2, 1, capacity: 30), 1, 150)
  round = [cable(0, 1, 1), cable(2, 1, 1, capacity: 100_000)]
  tab = open_plan(sketch(3, round[..] + links, [demand(0, 1, 960)]))
  tab.click("Year 1")
  wait(1s)
  expect tab.texts(css(".best .warnings li")) == [
    "Today, worst: 960% → 1,067%",
    "Today, every day: A → C microwave 3 0% → 800%",
    "Every day: A → C microwave 0% → 120%",
    "Every day: A → C microwave 2 0% → 120%",
    "and 1 more",
  ]
}

// The slow model applies a card, and routes every outage of every year before and after.
data Rise { year: Year, was: Int, will_be: Int }

// How full each direction of each link is in each outage. The ordinary day comes first.
fn loads_in(plan: Plan, year: Year) -> List<List<Int>> {
  typed = plan_in(plan, year)
  outages_of(typed).map(outage => {
    loads = route(typed, outage).loads
    List.filled_by(loads.size, lane => loads[lane].ceil_div(typed.links[lane / 2].capacity))
  })
}

// Of the years in which a figure rises to over 100%, the last of those in which it ends highest.
fn highest_rise(was: [Int], will_be: [Int]) -> Rise? {
  var found: Rise? = none
  for year, figure in will_be {
    if figure > max(was[year], full) and figure >= (found?.will_be else 0) {
      found = Rise { year, was: was[year], will_be: figure }
    }
  }

  found
}

fn figures(rise: Rise) -> Text {
  (was, will_be) = (percent(rise.was), percent(rise.will_be))
  "{was} → {if was == will_be { "a little more" } else { will_be }}"
}

fn worst_of(outages: [List<Int>]) -> Int { outages.flat_map(lanes => lanes).max() else 0 }

fn warnings_due(before: Plan, after: Plan, shown: Year) -> List<Text> {
  was = List.filled_by(shown + 1, year => loads_in(before, year))
  will_be = List.filled_by(shown + 1, year => loads_in(after, year))

  var daily = List<(Int, Text)>()
  for lane in 0..2 * before.links.size {
    rise = highest_rise(was.map(it => it[0][lane]), will_be.map(it => it[0][lane])) else continue
    when = if rise.year == shown { "Every day" } else { "{year_name(rise.year)}, every day" }
    line = "{when}: {full_lane_name(before, lane).plain()} {figures(rise)}"
    daily.insert(daily.count(it => it.0 >= rise.will_be), (rise.will_be, line))
  }

  var lines = daily.first_items(3).map(it => it.1)
  if daily.size > 3 { lines.push("and {daily.size - 3} more") }
  if highest_rise(was[..shown].map(it => worst_of(it)), will_be[..shown].map(it => worst_of(it)))
      is some(rise) {
    lines.insert(0, "{year_name(rise.year)}, worst: {figures(rise)}")
  }

  lines
}

data LateLink { cost: Small, size: Small, upgrade_year: Small }

// A thin link draws all the traffic. The other ways are thin too, until their upgrades come.
fn upgrading_plan(drawn: [LateLink; 5], sizes: [Small; 2], growth: Small) -> Plan {
  var links = [microwave(0, 1, 1, capacity: 30)].list()
  for i, (a, b) in [(0, 1), (0, 1), (0, 2), (0, 2), (2, 1)] {
    late = microwave(
      a,
      b,
      drawn[i].cost + (if b - a == 1 { 1 } else { 0 }),
      capacity: drawn[i].size * 20,
    )
    links.push(upgraded(late, drawn[i].upgrade_year, 400))
  }

  traffic = [demand(0, 1, 40 + sizes[0] * 30), demand(1, 0, sizes[1] * 30)]
  sketch(3, links, traffic, outlook: Outlook { growth: (growth - 1) * 10 })
}

test "a card warns of just the harm that applying it does, in any year up to its own" (
  drawn: [LateLink; 5],
  sizes: [Small; 2],
  growth: Small,
  year: Small,
  pick: u8,
) {
  set_time_limit(120s)
  plan = upgrading_plan(drawn, sizes, growth)
  tab = open_plan(plan)
  tab.click("Year {year}")
  open_other_cards(tab)
  count = tab.count(css(".suggestion"))
  if count == 0 { return }

  place = Int(pick) % count
  card = if place == 0 { ".suggestion.best" } else { "details .suggestion:nth-of-type({place})" }
  warnings = tab.texts(css("{card} .warnings li"))
  tab.click(css("{card} [aria-label^=Apply]"))
  expect warnings == warnings_due(plan, saved_plan(tab), year)
}
