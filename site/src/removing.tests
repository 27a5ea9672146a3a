// What Delete and Backspace remove, and when they hold back.
import test_tabs { css, open_tab }
import ./reading { saved_plan }
import ./rules/tonga { tonga }

with test_tabs

test "Delete doesn't remove a router that the focus has moved away from" {
  tab = open_tab("/")
  tab.click("Router Fiji")
  tab.focus("Router Tongatapu")
  tab.press("delete")
  expect tab.is_visible("Router Fiji") and tab.is_visible("Router Tongatapu")
  expect tab.is_disabled("Undo")

  tab.press("enter")
  tab.press("delete")
  expect tab.is_visible("Router Fiji") and not tab.is_visible("Router Tongatapu")

  tab.click("Undo")
  tab.click("Traffic")
  tab.click("Router Fiji")
  tab.focus("Follow Fiji → Tongatapu")
  tab.press("backspace")
  expect saved_plan(tab) == tonga() and tab.is_disabled("Undo")
}

test "Delete straight after drawing a link removes it, though the focus is on a router" {
  tab = open_tab("/")
  tab.click("Microwave")
  tab.click("Router Fiji")
  tab.click("Router Nomuka")
  expect tab.is_focused("Router Nomuka")
    and tab.texts(css("#inspector h3")) == ["Fiji–Nomuka microwave"]
  tab.press("delete")
  expect saved_plan(tab) == tonga()
}
