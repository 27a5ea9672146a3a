import test_tabs { BrowserTab, css, open_tab }
import ./page_helpers { enter, open_plan, saved_plan, totals }
import ./rules/sketch { demand, microwave, sketch }

with test_tabs

fn open_traffic() -> BrowserTab {
  tab = open_plan(
    sketch(3, [microwave(0, 1, 1), microwave(1, 2, 1)], [demand(0, 1, 10), demand(0, 2, 20)])
  )
  tab.click("Traffic")
  tab
}

fn fill_in(tab: BrowserTab, from: Str, to: Str, mbps: Str) {
  tab.type("From", from)
  tab.type("To", to)
  tab.type(css("form input[type=number]"), mbps)
}

test "traffic that's entered both ways is routed, and is one step of Undo" {
  tab = open_traffic()
  fill_in(tab, "C", "B", "45")
  tab.click("The same both ways")
  tab.click("Add")
  expect tab.texts(css(".follow")) == ["A → B", "A → C", "C → B", "B → C"]
  expect totals(tab) == ["120 Mb/s", "120", "0", "65%"]
  tab.click("Undo")
  expect totals(tab)[0] == "30 Mb/s"
}

test "the button says when it will replace traffic" {
  tab = open_traffic()
  fill_in(tab, "A", "C", "5")
  tab.click("Replace")
  expect saved_plan(tab).demands == [demand(0, 1, 10), demand(0, 2, 5)]
}

test "a form that's half filled, or names one router twice, adds nothing" {
  tab = open_traffic()
  fill_in(tab, "B", "C", "")
  tab.click("Add")
  fill_in(tab, "B", "B", "5")
  tab.click("Add")
  expect tab.has_text(css(".toasts"), "Choose two different routers.") and tab.is_disabled("Undo")
}

test "a row can be changed, and a double click removes just one" {
  tab = open_traffic()
  enter(tab, "Mb/s from A → C", "70")
  expect totals(tab)[0] == "80 Mb/s"
  tab.double_click("Remove A → B")
  expect saved_plan(tab).demands == [demand(0, 2, 70)]
}

test "following some traffic shows how it divides at a tie" {
  tab = open_tab("/")
  tab.click("Ordinary day")
  tab.click("Traffic")
  tab.click("Follow Fiji → Lifuka")
  expect tab.texts(css(".notice p")) == ["Fiji → Lifuka: 120 Mb/s at a path cost of 40"]
  expect tab.texts(css(".tag .note"))
    == ["120 Mb/s", "60 Mb/s", "60 Mb/s", "60 Mb/s", "60 Mb/s", "60 Mb/s"]
  expect tab.count(css(".stream")) == 6

  tab.click("Kao mast out")
  expect tab.texts(css(".tag .note")) == List<Text>.filled(3, "120 Mb/s")
  tab.click("Show all traffic")
  expect tab.count(css(".faded")) == 0
}

test "traffic that has a link to itself reads the same when it's followed as the link's load does" {
  tab = open_plan(sketch(2, List.filled(11, microwave(0, 1, 1)), [demand(0, 1, 16)]))
  tab.click("Traffic")
  tab.click("Follow A → B")
  tab.press_in("A–B microwave, cost 1, 1%", "enter")
  expect tab.texts(css(".tag .note")) == List<Text>.filled(11, "1.5 Mb/s")
  expect tab.texts(css(".lane"))[0] == "A → B 1.5 Mb/s 1%"
}

test "traffic that's cut off is marked in the table, and says so when it's followed" {
  tab = open_traffic()
  tab.click("B–C microwave out")
  tab.click("Follow A → C")
  expect tab.texts(css(".follow:has(.lost)")) == ["A → C cut off"]
  expect tab.texts(css(".notice p")) == ["A → C: 20 Mb/s is cut off"]
  tab.click("Remove A → C")
  expect tab.count(css(".notice")) == 0
}

test "traffic that's followed keeps up with the outage and with edits, and shows only its own share" {
  links = [microwave(0, 1, 1), microwave(2, 1, 1), microwave(0, 2, 2), microwave(2, 3, 1)]
  tab = open_plan(sketch(4, links, [demand(0, 2, 40), demand(1, 2, 30), demand(2, 0, 10)]))
  tab.click("Traffic")
  tab.click("Follow A → C")
  expect tab.texts(css(".tag:not(.faded) text"))
    == ["1", "20%", "20 Mb/s", "1", "50%", "20 Mb/s", "2", "20%", "20 Mb/s"]
  expect tab.count(css(".stream")) == 3

  tab.click("A–C microwave out")
  enter(tab, "Mb/s from A → C", "60")
  expect tab.texts(css(".notice p")) == ["A → C: 60 Mb/s at a path cost of 2"]
  expect tab.texts(css(".tag:not(.faded) text"))
    == ["1", "60%", "60 Mb/s", "1", "90%", "60 Mb/s", "2", "out"]

  tab.click("Follow B → C")
  tab.click("C–B microwave out")
  expect tab.texts(css(".notice p")) == ["B → C: 30 Mb/s at a path cost of 3"]
  expect tab.texts(css(".tag:not(.faded) text"))
    == ["1", "30%", "30 Mb/s", "1", "out", "2", "90%", "30 Mb/s"]
}
