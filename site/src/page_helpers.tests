// What the page tests share.
import csv
import json
import test_tabs { BrowserTab, css, open_tab, wait }
import ./rules/plan { Plan }

pub fn open_plan(plan: Plan) -> BrowserTab {
  tab = open_tab("/")
  tab.store(:unsent, "plan", json.encode(plan), is_heard: false)
  tab.reload()
  tab
}

pub fn saved_plan(tab: BrowserTab) -> Plan {
  json.try_decode<Plan>(tab.stored(:unsent, "plan") else "") else panic("no plan has been saved")
}

pub fn totals(tab: BrowserTab) -> List<Text> { tab.texts(css(".totals dd")) }

pub fn story(tab: BrowserTab) -> List<Text> { tab.texts(css(".story > *")) }

pub fn verdict(tab: BrowserTab) -> Text { tab.texts(css(".verdict h2"))[0] }

pub fn shown_year(tab: BrowserTab) -> Text { tab.texts(css("#shown-year span"))[0] }

pub fn worst_loads(tab: BrowserTab) -> Text { tab.texts(css(".year strong")).join(" ") }

pub fn enter(tab: BrowserTab, field: Str, text: Str) {
  tab.type(field, text)
  tab.press("enter")
}

pub fn choose(tab: BrowserTab, item: Str) {
  tab.click("Plan")
  tab.click(item)
}

// Downloads a spreadsheet from the Plan menu, and returns its rows with the headings first.
pub fn download_sheet(tab: BrowserTab, what: Str) -> List<List<Text>> {
  choose(tab, "Download {what} as CSV")
  csv.rows(tab.downloads().reversed()[0].body.utf8_lossy(), ',')
}

// Waits for the search, and unfolds the cards that come after the best.
pub fn open_other_cards(tab: BrowserTab) {
  wait(1s)
  if tab.count(css(".suggestions summary")) == 1 { tab.click(css(".suggestions summary")) }
}

// Each card's change, followed by its warnings.
pub fn all_cards(tab: BrowserTab) -> List<Text> {
  open_other_cards(tab)
  tab.texts(css(".suggestion :is(p, .warnings li)"))
}

pub fn open_file(tab: BrowserTab, name: Str, contents: [u8]) {
  tab.add_file(name, "application/json", contents)
  tab.type(css("input[type=file]"), name)
  wait(1s)
}
