import json
import test_tabs { BrowserTab, css, in_row, open_tab, role }
import time
import ../rules/helpers { chairs, ring, sent_claim, television, terms }
import ../rules/item { Item }
import ../rules/policy { Policy }
import ../rules/sheet { Sheet }

pub fn in_days(days: Int) -> time.Date { time.date(Clock.now() + 24h * days) }

// The first payment is $2,060, and $540 is recoverable, out of $5,600.
pub fn small_house() -> Sheet {
  var sheet = Sheet()
  sheet.policy = Policy {
    ..terms,
    fire_date: in_days(-20),
    list_due: in_days(10),
    replace_by: in_days(100),
  }

  sheet.add(Item { ..chairs, room: "Living room" })
  sheet.add(Item { ..television, room: "Living room" })
  sheet.add(Item { ..ring, room: "Bedroom" })
  sheet
}

// It has a television, a sofa and chairs. The first payment is $1,400, and $1,700 is recoverable.
pub fn living_room() -> Sheet {
  var sheet = sent_claim()
  for item in copy sheet.items { sheet.update(Item { ..item, room: "Living room" }) }

  sheet
}

pub fn open_sheet(sheet: Sheet) -> BrowserTab {
  tab = open_tab("/")
  tab.store(:unsent, "sheet", json.encode(sheet))
  tab
}

// These are the first payment, and what's claimable, recoverable and not covered.
pub fn figures(tab: BrowserTab) -> List<Text> { tab.texts(css(".summary .figure")) }

pub fn column_texts(tab: BrowserTab, field: Str) -> List<Text> { tab.texts(css("td.cell-{field}")) }

pub fn edit_cell(tab: BrowserTab, shown: Str, typed: Str) {
  tab.double_click(css("td", text: shown))
  tab.type(css("td input:focus, td select:focus"), typed)
  tab.press("enter")
}

// The cell of the row that has this name.
pub fn cell_of(name: Str, field: Str) -> Text { in_row(name, css("td.cell-{field}")) }

// Presses a key for each character, wherever the focus is.
pub fn press_each(tab: BrowserTab, text: Str) {
  for char in text.chars {
    tab.press(if char == ' ' { "space" } else { "{char}" })
  }
}

pub fn enter(tab: BrowserTab, field: Str, typed: Str) {
  tab.type(field, typed)
  tab.press("enter")
}

pub fn open_payments(sheet: Sheet) -> BrowserTab {
  tab = open_sheet(sheet)
  tab.click(role(:tab, "Payments"))
  tab
}

// These are what's received, waiting, not yet asked for and paid ahead.
pub fn standing(tab: BrowserTab) -> List<Text> { tab.texts(css(".standing .sum")) }

pub fn open_file(tab: BrowserTab, text: Str) {
  tab.click("Files")
  tab.add_file("backup.json", "application/json", text.bytes)
  tab.type(css("input[type=file]"), "backup.json")
}
