// What ends the preview of a suggestion, and what leaves it going.
import test_tabs { BrowserTab, css, in_row, open_tab, wait }
import ./page_helpers { download_sheet, totals }

with test_tabs

fn preview_best(tab: BrowserTab) {
  wait(1s)
  tab.click("Preview the change to Fiji–Vavaʻu cable")
  expect tab.is_visible("End preview")
}

test "a preview outlasts choosing a bar and a download, but not choosing an overload" {
  tab = open_tab("/")
  preview_best(tab)
  tab.click("Ordinary day")
  tab.click("Fiji–Tongatapu cable out")
  expect tab.is_visible("End preview") and totals(tab)[3] == "87%"

  overloads = download_sheet(tab, "the findings").filter(row => row[0] == "Overload")
  expect tab.is_visible("End preview") and overloads.size == 7 and overloads[0][5] == "225.00"

  tab.click(in_row("1", css("button")))
  expect not tab.is_visible("End preview") and totals(tab)[3] == "225%"
}

type Ending = cut_off_row | router | tool | following

test "a row under Cut off, a router, a tool and following traffic each end it" {
  tab = open_tab("/")
  preview_best(tab)
  match each(Ending.all) {
    :cut_off_row => tab.click(css(".cuts button", showing: "15 Mb/s"))
    :router => tab.click("Router Fiji")
    :tool => tab.click("Microwave")
    :following => {
      tab.click("Traffic")
      expect tab.is_visible("End preview")
      tab.click("Follow Fiji → Lifuka")
    }
  }

  expect not tab.is_visible("End preview")
}

test "one Escape ends it, and a second closes what's selected" {
  tab = open_tab("/")
  tab.click("Router Fiji")
  preview_best(tab)
  tab.press("escape")
  expect not tab.is_visible("End preview") and tab.texts(css("#inspector h3")) == ["Fiji"]
  tab.press("escape")
  expect tab.count(css("#inspector")) == 0
}

test "selecting the same router again ends it, and closing its details doesn't" {
  tab = open_tab("/")
  tab.click("Router Fiji")
  preview_best(tab)
  tab.click("Router Fiji")
  expect not tab.is_visible("End preview")
  preview_best(tab)
  tab.click("Close")
  expect tab.is_visible("End preview")
}

test "choosing the year that's already shown leaves it going" {
  tab = open_tab("/")
  preview_best(tab)
  tab.click("Today")
  expect tab.is_visible("End preview")
}
