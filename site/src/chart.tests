// These read back the shapes that the chart and the strip draw.
import test_tabs { BoundingBox, css, open_tab }
import ./page_helpers { open_plan }
import ./rules/sketch { demand, microwave, sketch }

with test_tabs

// A is at (200, 150) and B is at (500, 150).
test "each stream runs the way that its traffic goes, in the color of its own load" {
  tab = open_plan(sketch(2, [microwave(0, 1, 1)], [demand(0, 1, 90), demand(1, 0, 150)]))
  expect tab.attribute(css(".stream.level-busy"), "d") == "M200.0 147.8 Q350.0 147.8 500.0 147.8"
  expect tab.attribute(css(".stream.level-over"), "d") == "M500.0 152.2 Q350.0 152.2 200.0 152.2"
}

test "a thread runs from a mast to the link that hangs from it" {
  tab = open_plan(sketch(2, [microwave(0, 1, 1, masts: [1])], [], mast_count: 2))
  expect tab.attribute(css(".tether path"), "d") == "M140.0 60.0 L245.0 150.0"
}

test "a bar is as tall as its outage's fullest link, up to 250%" {
  links = [microwave(0, 1, 1, capacity: 300), microwave(0, 1, 2, capacity: 30)]
  tab = open_plan(sketch(2, links, [demand(0, 1, 300)]))
  well = tab.bounding_boxes(css(".well"))[0].height
  heights = tab.bounding_boxes(css(".fill")).map(box => (box.height / well * 100.0).round())

  // The dashed line for 100% is 40% of the way up.
  expect heights == [40.0, 100.0, 40.0]
}

test "in the example, no note runs into another link's tag or note, on a phone or a desk" {
  set_time_limit(120s)
  tab = open_tab("/")
  tab.resize(each(390, 1280), 800)
  for year in ["Today", "Year 5"] {
    tab.click(year)
    expect tab.count(css(".tag .note")) == 4
    for _ in 0..16 {
      tab.press("]")
      if tab.count(css(".tag .note")) == 0 { continue }
      notes = tab.bounding_boxes(css(".tag .note"))
      for box in tab.bounding_boxes(css(".tag .plate, .tag .note")) {
        // A note is in both lists, and touches the foot of its own plate.
        others = notes.filter(note => note != box and not is_just_under(note, box))
        expect not others.any(note => note.overlaps(box))
      }
    }
  }
}

fn is_just_under(note: BoundingBox, plate: BoundingBox) -> Bool {
  (note.x + note.width / 2.0 - plate.x - plate.width / 2.0).abs() < 1.0
    and plate.y < note.y < plate.y + plate.height * 1.5
}
