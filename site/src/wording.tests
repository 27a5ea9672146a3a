// Which way the arrow between two routers' names points, as it's drawn.
import test_tabs { BrowserTab, css }
import ./reading { choose, open_plan }
import ./rules/tonga { tonga }

with test_tabs

// The arrow always points right, so the sender has to end before it and the receiver begin after
// it, unless the line has wrapped.
fn expect_arrows_at_receivers(tab: BrowserTab, within: Str) {
  for pair in tab.bounding_boxes(css("{within} .direction > *")).chunks(2) {
    (sender, receiver) = (pair[0], pair[1])
    is_on_a_later_line = receiver.y > sender.y + sender.height - 5.0
    expect is_on_a_later_line or sender.x + sender.width + 8.0 < receiver.x
  }
}

test "between two right-to-left names, the arrow points from the sender to the receiver" {
  (fiji, tongatapu) = each(("فيجي", "تونغا"), ("פיגי 1", "טונגה 2"))
  var plan = tonga()
  for i, router in copy plan.routers {
    if router.name == "Fiji" { plan.rename_router(i, fiji) }
    if router.name == "Tongatapu" { plan.rename_router(i, tongatapu) }
  }

  tab = open_plan(plan)
  tab.press_in(css(`.handle[aria-label*="satellite, cost 30"]`), "enter")
  first_overload = ".overloads tbody tr:first-child"
  expect tab.texts(css("{first_overload} .direction > *")) == [fiji, tongatapu]
  expect_arrows_at_receivers(tab, first_overload)
  expect tab.texts(css(".lane"))[0] == "{fiji} → {tongatapu} 900 Mb/s 225%"
  expect_arrows_at_receivers(tab, ".lane")

  tab.click("Traffic")
  tab.click("Follow {fiji} → {tongatapu}")
  for within in [".follow[aria-pressed=true]", ".notice"] {
    expect tab.texts(css("{within} .direction > *")) == [fiji, tongatapu]
    expect_arrows_at_receivers(tab, within)
  }

  choose(tab, "Download the findings as CSV")
  choose(tab, "Download the plan")
  expect tab.downloads()[0].text().contains(",{fiji} → {tongatapu} satellite,900.00,")
  expect tab.downloads()[1].text().contains("\"name\": \"{tongatapu}\"")
}
