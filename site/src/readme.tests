// The example in README.md, step by step. If one changes, so must the other.
import test_tabs { css, open_tab, wait }
import ./page_helpers { story, totals, verdict }

with test_tabs

test "from an overload to a purchase" {
  tab = open_tab("/")
  expect story(tab)
    == ["Fiji–Tongatapu cable out", "500 Mb/s won't fit on the Fiji–Tongatapu satellite."]
  expect verdict(tab) == "7 overloads, the worst at 225%"

  wait(1s)
  expect tab.texts(css(".suggestion.best :is(p, li)"))
    == ["Lower the Fiji–Vavaʻu cable from 25 to 10", "Worst: 225% → 120%", "Overloads: 7 → 1"]
  tab.click("Preview the change to Fiji–Vavaʻu cable")
  expect totals(tab)[3] == "87%"

  tab.click("Apply the change to Fiji–Vavaʻu cable")
  expect verdict(tab) == "1 overload, the worst at 120%"
  expect tab.texts(css(".overloads .row-link")) == ["Vavaʻu → Haʻafeva microwave Popua mast out"]

  tab.click("To buy")
  wait(1s)
  rows = tab.texts(css(".to-buy tbody tr"))
  expect rows.size == 11
  expect rows[0] == "Today Haʻafeva–Vavaʻu microwave 120%, Popua mast out 400 needs 374 Book"

  tab.click("Book Haʻafeva–Vavaʻu microwave")
  tab.click("Findings")
  expect verdict(tab) == "No overloads, but traffic gets cut off"
  expect tab.texts(css(".cuts small")) == ["Fiji → Niuatoputapu", "Fiji → Niuafoʻou"]
}
