// Which way the arrow between two routers' names points, as it's drawn.
import test_tabs { BrowserTab, css, wait }
import ./page_helpers { choose, open_plan }
import ./rules/plan { Outlook }
import ./rules/sketch { cable, demand, microwave, sketch }
import ./rules/tonga { tonga }

with test_tabs

// The arrow always points right, so the sender has to end before it and the receiver begin after
// it, unless the line has wrapped.
fn expect_arrows_at_receivers(tab: BrowserTab, within: Str) {
  for pair in tab.bounding_boxes(css("{within} .direction > *")).chunks(2) {
    (sender, receiver) = (pair[0], pair[1])
    is_on_a_later_line = receiver.y > sender.y + sender.height - 5.0
    expect is_on_a_later_line or sender.x + sender.width + 8.0 < receiver.x
  }
}

test "between two right-to-left names, the arrow points from the sender to the receiver" {
  (fiji, tongatapu) = each(("فيجي", "تونغا"), ("פיגי 1", "טונגה 2"))
  var plan = tonga()
  for i, router in copy plan.routers {
    if router.name == "Fiji" { plan.rename_router(i, fiji) }
    if router.name == "Tongatapu" { plan.rename_router(i, tongatapu) }
  }

  tab = open_plan(plan)
  tab.press_in(css(`.handle[aria-label*="satellite, cost 30"]`), "enter")
  first_overload = ".overloads tbody tr:first-child"
  expect tab.texts(css("{first_overload} .direction > *")) == [fiji, tongatapu]
  expect_arrows_at_receivers(tab, first_overload)
  expect tab.texts(css(".lane"))[0] == "{fiji} → {tongatapu} 900 Mb/s 225%"
  expect_arrows_at_receivers(tab, ".lane")

  tab.click("Traffic")
  tab.click("Follow {fiji} → {tongatapu}")
  for within in [".follow[aria-pressed=true]", ".notice"] {
    expect tab.texts(css("{within} .direction > *")) == [fiji, tongatapu]
    expect_arrows_at_receivers(tab, within)
  }

  choose(tab, "Download the findings as CSV")
  choose(tab, "Download the plan")
  expect tab.downloads()[0].text().contains(",{fiji} → {tongatapu} satellite,900.00,")
  expect tab.downloads()[1].text().contains("\"name\": \"{tongatapu}\"")
}

// The last three have marks that a pasted name may bring along, which steer the text after them.
const names: List<Text> = [
  "Kao",
  "7",
  "فيجي",
  "2 טונגה",
  "٣ تونغا",
  "\u{2067}פיגי",
  "\u{2069}\u{202e}Late",
  "x\u{2069}תל",
]

test "wherever the page has a direction, its arrow points at the receiver, whatever the names" {
  set_time_limit(120s)
  place = each(0..names.size)
  (a, b) = (names[place], names[(place + 1) % names.size])

  // It has overloads, a warning, traffic that's cut off, and a forecast that ends early.
  links = [cable(0, 1, 1, capacity: 25_000), microwave(0, 1, 2, capacity: 25_000)]
  traffic = [demand(0, 1, 60_000), demand(1, 0, 60_000)]
  var plan = sketch(2, links, traffic, mast_count: 1, outlook: Outlook { growth: 100 })
  for i, name in [a, b] {
    plan.rename_router(i, name)
    plan.set_on_mast(i, 0, true)
  }

  tab = open_plan(plan)
  tab.press_in(css(`.handle[aria-label*="cable, cost"]`), "enter")
  tab.click("Traffic")
  tab.click("Follow {a} → {b}")
  wait(1s)
  for (section, count) in [("Findings", 15), ("Links", 5), ("Traffic", 7), ("To buy", 7)] {
    tab.click(section)

    // No direction is drawn in some other way, and so left unmeasured.
    page = tab.texts(css("body"))[0]
    written = ["{a} → {b}", "{b} → {a}"].sum(it => page.split_text(it).list().size - 1)
    expect written == count and tab.texts(css(".direction")).size == count
    expect_arrows_at_receivers(tab, "")
  }
}
