import json
import test_tabs { BrowserTab, css, in_row, open_tab, role }
import time
import ../rules/sheet { Sheet }

pub fn in_days(days: Int) -> time.Date { time.date(Clock.now() + 24h * days) }

pub fn open_sheet(sheet: Sheet) -> BrowserTab {
  tab = open_tab("/")
  tab.store(:unsent, "sheet", json.encode(sheet))
  tab
}

// These are the first payment, and what's claimable, recoverable and not covered.
pub fn figures(tab: BrowserTab) -> List<Text> { tab.texts(css(".summary .figure")) }

pub fn column_texts(tab: BrowserTab, field: Str) -> List<Text> { tab.texts(css("td.cell-{field}")) }

pub fn edit_cell(tab: BrowserTab, shown: Str, typed: Str) {
  tab.double_click(css("td", text: shown))
  tab.type(css("td input:focus, td select:focus"), typed)
  tab.press("enter")
}

// The cell of the row that has this name.
pub fn cell_of(name: Str, field: Str) -> Text { in_row(name, css("td.cell-{field}")) }

// Presses a key for each character, wherever the focus is.
pub fn press_each(tab: BrowserTab, text: Str) {
  for char in text.chars {
    tab.press(if char == ' ' { "space" } else { "{char}" })
  }
}

pub fn enter(tab: BrowserTab, field: Str, typed: Str) {
  tab.type(field, typed)
  tab.press("enter")
}

pub fn open_payments(sheet: Sheet) -> BrowserTab {
  tab = open_sheet(sheet)
  tab.click(role(:tab, "Payments"))
  tab
}

// These are what's received, waiting, not yet asked for and paid ahead.
pub fn standing(tab: BrowserTab) -> List<Text> { tab.texts(css(".standing .sum")) }

pub fn open_file(tab: BrowserTab, text: Str) {
  tab.click("Files")
  tab.add_file("backup.json", "application/json", text.bytes)
  tab.type(css("input[type=file]"), "backup.json")
}
