// Each card's warnings, against a slow model of what applying it does in every year.
import test_tabs { css }
import ./page_helpers { open_other_cards, open_plan, saved_plan }
import ./rules/outage { outages_of }
import ./rules/plan { Outlook, Plan, Year }
import ./rules/routing { route }
import ./rules/sketch { Small, demand, microwave, sketch, upgraded }
import ./rules/study { full }
import ./rules/years { plan_in }
import ./words { full_lane_name, percent, year_name }

with test_tabs

data Rise { year: Year, was: Int, will_be: Int }

// How full each direction of each link is in each outage. The ordinary day comes first.
fn loads_in(plan: Plan, year: Year) -> List<List<Int>> {
  typed = plan_in(plan, year)
  outages_of(typed).map(outage => {
    loads = route(typed, outage).loads
    List.filled_by(loads.size, lane => loads[lane].ceil_div(typed.links[lane / 2].capacity))
  })
}

// Of the years in which a figure rises to over 100%, the last of those in which it ends highest.
fn highest_rise(was: [Int], will_be: [Int]) -> Rise? {
  var found: Rise? = none
  for year, figure in will_be {
    if figure > max(was[year], full) and figure >= (found?.will_be else 0) {
      found = Rise { year, was: was[year], will_be: figure }
    }
  }

  found
}

fn figures(rise: Rise) -> Text {
  (was, will_be) = (percent(rise.was), percent(rise.will_be))
  "{was} → {if was == will_be { "a little more" } else { will_be }}"
}

fn worst_of(outages: [List<Int>]) -> Int { outages.flat_map(lanes => lanes).max() else 0 }

fn warnings_due(before: Plan, after: Plan, shown: Year) -> List<Text> {
  was = List.filled_by(shown + 1, year => loads_in(before, year))
  will_be = List.filled_by(shown + 1, year => loads_in(after, year))

  var daily = List<(Int, Text)>()
  for lane in 0..2 * before.links.size {
    rise = highest_rise(was.map(it => it[0][lane]), will_be.map(it => it[0][lane])) else continue
    when = if rise.year == shown { "Every day" } else { "{year_name(rise.year)}, every day" }
    line = "{when}: {full_lane_name(before, lane).plain()} {figures(rise)}"
    daily.insert(daily.count(it => it.0 >= rise.will_be), (rise.will_be, line))
  }

  var lines = daily.first_items(3).map(it => it.1)
  if daily.size > 3 { lines.push("and {daily.size - 3} more") }
  if highest_rise(was[..shown].map(it => worst_of(it)), will_be[..shown].map(it => worst_of(it)))
      is some(rise) {
    lines.insert(0, "{year_name(rise.year)}, worst: {figures(rise)}")
  }

  lines
}

data LateLink { cost: Small, size: Small, upgrade_year: Small }

// A thin link draws all the traffic. The other ways are thin too, until their upgrades come.
fn upgrading_plan(drawn: [LateLink; 5], sizes: [Small; 2], growth: Small) -> Plan {
  var links = [microwave(0, 1, 1, capacity: 30)].list()
  for i, (a, b) in [(0, 1), (0, 1), (0, 2), (0, 2), (2, 1)] {
    late = microwave(
      a,
      b,
      drawn[i].cost + (if b - a == 1 { 1 } else { 0 }),
      capacity: drawn[i].size * 20,
    )
    links.push(upgraded(late, drawn[i].upgrade_year, 400))
  }

  traffic = [demand(0, 1, 40 + sizes[0] * 30), demand(1, 0, sizes[1] * 30)]
  sketch(3, links, traffic, outlook: Outlook { growth: (growth - 1) * 10 })
}

test "a card warns of just the harm that applying it does, in any year up to its own" (
  drawn: [LateLink; 5],
  sizes: [Small; 2],
  growth: Small,
  year: Small,
  pick: u8,
) {
  set_time_limit(120s)
  plan = upgrading_plan(drawn, sizes, growth)
  tab = open_plan(plan)
  tab.click("Year {year}")
  open_other_cards(tab)
  count = tab.count(css(".fix"))
  if count == 0 { return }

  place = Int(pick) % count
  card = if place == 0 { ".fix.best" } else { "details .fix:nth-of-type({place})" }
  warnings = tab.texts(css("{card} .warnings li"))
  tab.click(css("{card} [aria-label^=Apply]"))
  expect warnings == warnings_due(plan, saved_plan(tab), year)
}
