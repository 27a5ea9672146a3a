// These read back the shapes that the chart and the strip draw.
import test_tabs { css }
import ./reading { open_plan }
import ./rules/sketch { demand, link, sketch }

with test_tabs

// A is at (200, 150) and B is at (500, 150).
test "each stream runs the way that its traffic goes, in the color of its own load" {
  tab = open_plan(sketch(2, [link(0, 1, 1)], [demand(0, 1, 90), demand(1, 0, 150)]))
  expect tab.attribute(css(".stream.level-busy"), "d") == "M200.0 147.8 Q350.0 147.8 500.0 147.8"
  expect tab.attribute(css(".stream.level-over"), "d") == "M500.0 152.2 Q350.0 152.2 200.0 152.2"
}

test "a thread runs from a mast to the link that hangs from it" {
  tab = open_plan(sketch(2, [link(0, 1, 1, masts: [1])], [], mast_count: 2))
  expect tab.attribute(css(".tether path"), "d") == "M140.0 60.0 L245.0 150.0"
}

test "a bar is as tall as its outage's fullest link, up to 250%" {
  links = [link(0, 1, 1, capacity: 300), link(0, 1, 2, capacity: 30)]
  tab = open_plan(sketch(2, links, [demand(0, 1, 300)]))
  well = tab.bounding_boxes(css(".well"))[0].height
  heights = tab.bounding_boxes(css(".fill")).map(box => (box.height / well * 100.0).round())

  // The dashed line for 100% is 40% of the way up.
  expect heights == [40.0, 100.0, 40.0]
}
