import test_tabs { css, open_tab, role }
import ./page_helpers { open_plan, saved_plan, story }
import ./rules/sketch { microwave, sketch }

with test_tabs

test "the brackets go through the outages, and round at the ends" {
  tab = open_tab("/")
  tab.press("]")
  expect story(tab)[0] == "Fiji–Vavaʻu cable out"
  for _ in 0..3 { tab.press("[") }
  expect story(tab)[0] == "Kao mast out"
}

test "Delete removes only what's selected, and the keys undo and redo it" {
  tab = open_plan(sketch(3, [microwave(0, 1, 5)], []))
  tab.click("Router A")
  tab.press("backspace")
  tab.press("delete")
  expect saved_plan(tab).counts() == (2, 0, 0)
  tab.press("ctrl+z")
  expect saved_plan(tab).counts() == (3, 0, 1)
  tab.press("ctrl+shift+z")
  expect saved_plan(tab).counts() == (2, 0, 0)
}

test "keys that are typed in a field are left to it" {
  tab = open_plan(sketch(2, [microwave(0, 1, 5)], []))
  tab.click("A–B microwave, cost 5, 0%")
  tab.press_in("Cost", "backspace")
  tab.press("escape")
  tab.click("A–B microwave, cost 5, 0%")
  tab.press_in("Kind", "s")
  expect saved_plan(tab).links.size == 1 and tab.count(css(".notice")) == 0
}

test "Backspace in the Plan menu doesn't remove the router behind it" {
  tab = open_tab("/")
  tab.click("Router Fiji")
  tab.click("Plan")
  tab.press("s")
  tab.press("backspace")
  expect tab.is_visible("Router Fiji") and tab.is_disabled("Undo")
}

test "no shortcut reaches the page from inside the menu or the help" {
  tab = open_plan(sketch(2, [microwave(0, 1, 5)], []))
  tab.press_in("Router A", "left")
  tab.press("left")
  tab.press("ctrl+z")
  tab.press("enter")
  (plan, screen) = (saved_plan(tab), tab.screen())

  tab.click(each("Plan", "Help"))
  for command in all.filter(command => command.id != :cancel) {
    tab.press(command.keys.replace("mod", "ctrl"))
    expect saved_plan(tab) == plan
  }

  tab.press("escape")
  expect tab.screen() == screen
  tab.press("delete")
  expect saved_plan(tab).routers.size == 1
}

test "Escape backs out of one thing at a time" {
  tab = open_plan(sketch(2, [], []))
  tab.click("Router B")
  tab.press("u")
  tab.click("Router A")
  tab.press("escape")
  expect tab.is_visible("Choose the router where the link starts.")
  tab.press("escape")
  expect tab.count(css(".notice")) == 0 and tab.count(css("#inspector")) == 1
  tab.press("escape")
  expect tab.count(css("#inspector")) == 0
}

test "Escape puts back a router that's being dragged" {
  tab = open_plan(sketch(2, [], []))
  tab.point_at(css("#chart"), 200.0, 150.0)
  tab.pointer_down()
  tab.point_at(css("#chart"), 300.0, 400.0)
  tab.press("escape")
  tab.pointer_up()
  expect tab.is_disabled("Undo")
}

test "the help opens and closes" {
  tab = open_tab("/")
  tab.press("?")
  expect tab.is_visible(role(:dialog, "How it works"))
  tab.click("Close help")
  expect not tab.is_visible(role(:dialog, "How it works"))
}

test "the help lists the sizes that are sold" {
  tab = open_tab("/")
  tab.click("Help")
  expect tab.texts(css(".sizes li")) == [
    "Undersea: 1,000; 2,500; 10,000; 40,000; 100,000",
    "Microwave: 100; 200; 400; 600; 1,000; 2,000",
    "Satellite: 50; 100; 200; 400; 1,000; 2,000; 4,000",
  ]
}
