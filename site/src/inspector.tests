import test_tabs { BrowserTab, css, role }
import ./page_helpers { enter, open_plan, saved_plan, story, totals }
import ./rules/sketch { demand, microwave, sketch }

with test_tabs

fn open_triangle() -> BrowserTab {
  links = [microwave(0, 1, 5), microwave(1, 3, 5), microwave(0, 3, 10, masts: [0])]
  open_plan(sketch(4, links, [demand(0, 3, 80), demand(3, 1, 30)], mast_count: 1))
}

test "a link shows the load each way, and follows its cost" {
  tab = open_triangle()
  tab.click("B–D microwave, cost 5, 40%")
  expect tab.texts(css(".lane")) == ["B → D 40 Mb/s 40%", "D → B 30 Mb/s 30%"]
  enter(tab, "Cost", "4")
  expect tab.texts(css(".lane")) == ["B → D 80 Mb/s 80%", "D → B 30 Mb/s 30%"]
  tab.type("Kind", "Undersea")
  expect tab.texts(css("#inspector h3")) == ["B–D cable"]
}

test "a link can be failed and restored" {
  tab = open_triangle()
  tab.press_in("A–B microwave, cost 5, 40%", "enter")
  tab.click("Fail this link")
  expect story(tab)[0] == "A–B microwave out" and totals(tab)[3] == "80%"
  tab.click("Restore this link")
  expect story(tab)[0] == "Ordinary day"
}

test "a cost that's typed and left goes to the link that it was typed for" {
  tab = open_triangle()
  tab.click("A–B microwave, cost 5, 40%")
  tab.type("Cost", "7")
  tab.click("Router C")
  expect saved_plan(tab).links.map(it => it.cost) == [7, 5, 10]
}

test "links that are put on a mast fail together" {
  tab = open_triangle()
  tab.click("A–B microwave, cost 5, 40%")
  tab.click("On Mast 1")
  tab.click("Mast 1 out")
  expect totals(tab) == ["110 Mb/s", "30", "80", "30%"]

  tab.click("Mast 1")
  tab.type("Links that fail with it", "B–D")
  tab.click(role(:option, "B–D microwave"))
  expect totals(tab) == ["110 Mb/s", "0", "110", "0%"]
}

test "a name is trimmed, and can't be blank or taken" {
  tab = open_triangle()
  tab.click("Router A")
  expect tab.texts(css("#inspector .hint"))
    == ["It has 2 links, offers 80 Mb/s, and is offered 0 Mb/s."]
  for wrong in ["  ", "b"] {
    enter(tab, "Name", wrong)
    expect tab.value("Name") == "A"
  }

  expect tab.has_text(css(".toasts"), "That name is taken.")
  enter(tab, "Name", " Tofua ")
  expect tab.is_visible("Tofua–B microwave out")
}

test "a second space doesn't make a name different" {
  tab = open_triangle()
  tab.click("Router A")
  enter(tab, "Name", "Hunga Tonga")
  tab.click("Router B")
  enter(tab, "Name", "Hunga  Tonga")
  expect tab.texts(css(".router .name")) == ["Hunga Tonga", "B", "C", "D"]
}

test "removing a router leaves nothing pointing at the wrong link, and Undo brings it all back" {
  tab = open_triangle()
  tab.click("A–B microwave out")
  tab.click("Router B")
  tab.click("Remove router")
  expect story(tab)[0] == "Ordinary day" and tab.count(css("#inspector")) == 0
  expect totals(tab) == ["80 Mb/s", "80", "0", "80%"]

  tab.click("A–D microwave, cost 10, 80%")
  tab.click("Undo")
  expect tab.count(css("#inspector")) == 0 and totals(tab)[0] == "110 Mb/s"
}

test "each mast keeps its own links as another's are changed, and as another is removed" {
  links = [
    microwave(0, 1, 1, masts: [0, 2]),
    microwave(0, 1, 2, masts: [1]),
    microwave(0, 1, 3, masts: [2]),
  ]
  tab = open_plan(sketch(2, links, [demand(0, 1, 10)], mast_count: 3))
  tab.press_in("Mast 2", "enter")
  tab.type("Links that fail with it", "microwave 3")
  tab.click(role(:option, "A–B microwave 3"))
  expect saved_plan(tab).links.map(it => it.masts) == [[0, 2], [1], [2, 1]]

  tab.press_in("Mast 1", "enter")
  tab.click("Remove mast")
  tab.click("Mast 2 out")
  expect tab.texts(css(".tag .reading")) == ["10%", "out", "out"]
  tab.click("Mast 3 out")
  expect tab.texts(css(".tag .reading")) == ["out", "10%", "out"]

  tab.press_in("A–B microwave, cost 1, out", "enter")
  tab.click("On Mast 3")
  expect tab.texts(css(".tag .reading")) == ["10%", "0%", "out"]
}

test "a saved link that names its mast twice is drawn, and comes off at once" {
  tab = open_plan(sketch(2, [microwave(0, 1, 1, masts: [0, 0])], [demand(0, 1, 10)], mast_count: 1))
  tab.click("Mast 1 out")
  tab.press_in("A–B microwave, cost 1, out", "enter")
  tab.click("On Mast 1")
  expect totals(tab) == ["10 Mb/s", "10", "0", "10%"]
}
