// The steps that page tests share. The sheets that they open are in rules/samples.tests.
import json
import test_tabs { BrowserTab, css, in_row, open_tab }
import time
import ../rules/sheet { Sheet }

pub const screen_names: List<Text> = ["Belongings", "Policy", "Estimate", "Payments", "To do"]

pub fn in_days(days: Int) -> time.Date { time.date(Clock.now() + 24h * days) }

// The page takes this for a save by another tab.
pub fn store_sheet(tab: BrowserTab, sheet: Sheet) {
  tab.store(:unsent, "sheet", json.encode(sheet))
}

pub fn open_sheet(sheet: Sheet) -> BrowserTab {
  tab = open_tab("/")
  store_sheet(tab, sheet)
  tab
}

pub fn open_payments(sheet: Sheet) -> BrowserTab {
  tab = open_sheet(sheet)
  go_to_screen(tab, "Payments")
  tab
}

// To do's tab may have a count after its name.
pub fn go_to_screen(tab: BrowserTab, name: Str) { tab.click(css(".top [role=tab]", showing: name)) }

pub fn go_to_room(tab: BrowserTab, name: Str) { tab.click(css(".room b", text: name)) }

// These are the first payment, and what's claimable, recoverable and not covered.
pub fn figures(tab: BrowserTab) -> List<Text> { tab.texts(css(".summary .figure")) }

// These are what's received, waiting, not yet asked for and paid ahead.
pub fn standing(tab: BrowserTab) -> List<Text> { tab.texts(css(".standing .sum")) }

pub fn column_texts(tab: BrowserTab, field: Str) -> List<Text> { tab.texts(css("td.cell-{field}")) }

pub fn edit_cell(tab: BrowserTab, shown: Str, typed: Str) {
  tab.double_click(css("td", text: shown))
  tab.type(css("td input:focus, td select:focus"), typed)
  tab.press("enter")
}

// The cell of the row that has this name.
pub fn cell_of(name: Str, field: Str) -> Text { in_row(name, css("td.cell-{field}")) }

// Presses a key for each character, wherever the focus is.
pub fn press_each(tab: BrowserTab, text: Str) {
  for char in text.chars {
    tab.press(if char == ' ' { "space" } else { "{char}" })
  }
}

pub fn enter(tab: BrowserTab, field: Str, typed: Str) {
  tab.type(field, typed)
  tab.press("enter")
}

pub fn download_backup(tab: BrowserTab) -> Text {
  earlier = tab.downloads().size
  tab.click("Files")
  tab.click("Download a backup")
  tab.click("Close")
  tab.downloads()[earlier].text()
}

// This leaves any question about replacing the sheet unanswered.
pub fn open_file(tab: BrowserTab, text: Str) {
  tab.click("Files")
  tab.add_file("backup.json", "application/json", text.bytes)
  tab.type(css("input[type=file]"), "backup.json")
}

pub fn restore(tab: BrowserTab, backup: Str) {
  open_file(tab, backup)
  tab.click("Replace")
}

pub fn clear_it_all(tab: BrowserTab) {
  tab.click("Files")
  tab.click("Start over")
  tab.click("Clear it all")
}

pub fn look_at_the_example(tab: BrowserTab) {
  tab.click("Files")
  tab.click("Look at the example")
}
