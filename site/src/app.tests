import test_tabs { BrowserTab, becomes_true, css, open_tab }
import ./rules/generators { Draw }
import ./rules/item { Item }
import ./rules/model { plain_paid }
import ./rules/samples { small_house }
import ./views/helpers {
  clear_it_all, column_texts, download_backup, edit_cell, enter, figures, go_to_room, go_to_screen,
  in_days, open_sheet, screen_names, store_sheet,
}

with test_tabs

test "README.md's example runs as it's shown" {
  tab = open_tab("/")
  tab.click("Start my sheet")
  go_to_screen(tab, "Policy")
  enter(tab, "Deductible", "500")
  go_to_screen(tab, "Belongings")
  for (name, how_many, age, price) in [
    ("Television", "1", "2", "1000"), ("Sofa", "1", "5", "2000"), ("Chair", "6", "5", "100"),
  ] {
    tab.type("What did you lose?", name)
    tab.type("How many", how_many)
    tab.type("Years old", age)
    enter(tab, "New price, each", price)
  }

  expect column_texts(tab, "category") == ["Electronics", "Furniture", "Furniture"]
  expect column_texts(tab, "wear") == ["30%", "35%", "35%"]
  expect figures(tab) == ["$1,890.00", "$0.00", "$1,210.00", "$500.00"]
  tab.click("Receipts for Sofa")
  tab.type("Total spent", "1800")
  expect tab.texts(css(".outcome strong")) == ["You could claim $500.00 more."]
  tab.click("Add receipt")
  expect figures(tab) == ["$1,890.00", "$500.00", "$510.00", "$700.00"]
}

test "the example has figures, and leaves the family's own sheet empty" {
  tab = open_tab("/")
  tab.click("Look at an example")

  // The mattress releases $462, the coats $124 and the laptop $337.12.
  expect tab.texts(css(".claimable .figure")) == ["$923.12"]
  tab.click("Go to my own sheet")
  expect tab.texts(css(".figure")) == ["$0.00", "$0.00", "$0.00", "$0.00"]
}

test "the welcome shows only until a sheet is begun" {
  tab = open_tab("/")
  tab.click("Start my sheet")
  tab.reload()
  expect not tab.is_visible("Start my sheet")
}

test "each screen has a tab, and To do's counts what's pressing" {
  tab = open_sheet(small_house())
  expect tab.texts(css(".top [role=tab]")) == screen_names[..4] + ["To do 1"]
}

test "a saved sheet that can't be read is reported" {
  tab = open_tab("/")
  tab.store(:unsent, "sheet", "damaged")
  expect tab.has_text(css(".notice"), "can't be read")
}

test "every screen fits a phone, where rows are cards that open a dialog" {
  tab = open_tab("/")
  tab.resize(360, 740)
  tab.click("Look at an example")
  for screen in reverse screen_names {
    go_to_screen(tab, screen)
    expect not tab.overflows_horizontally(css("html"))
    if screen == "Policy" { expect not tab.overflows_horizontally(css(".categories")) }
  }

  expect not tab.overflows_horizontally(css(".loss-cards"))
  expect tab.is_visible("$1,459.99 first, $840.00 later")
  tab.click("Details of Sectional sofa")
  tab.type("Price of one", "3000")
  tab.click("Done")
  expect tab.count(css("[role=grid]")) == 0 and tab.has_text(css(".loss-cards"), "$3,000.00")
}

test "a row that can't be saved isn't lost in silence" {
  tab = open_sheet(small_house())
  tab.set_storage_full(true)
  enter(tab, "What did you lose?", "Pew")
  expect tab.screen().contains("couldn't be saved")
}

test "rows that can't be saved aren't lost in silence once the first warning is dismissed" {
  tab = open_sheet(small_house())
  tab.set_storage_full(true)
  enter(tab, "What did you lose?", "Pew")
  tab.click("Dismiss")
  enter(tab, "What did you lose?", "Font")
  expect becomes_true(1m, () => tab.screen().contains("couldn't be saved"))
}

type Change = add | copy_row | edit_price | receipt | term | undo | start_over

fn make(change: Change, tab: BrowserTab) {
  match change {
    :add => enter(tab, "What did you lose?", "Pew")
    :copy_row => tab.click("Copy Laptop")
    :edit_price => edit_cell(tab, "$2,000.00", "900")
    :receipt => {
      tab.click("Receipts for Laptop")
      enter(tab, "Total spent", "900")
    }
    :term => {
      go_to_screen(tab, "Policy")
      enter(tab, "Deductible", "900")
    }
    :undo => tab.click("Undo")
    :start_over => clear_it_all(tab)
  }
}

test "the page warns for just as long as the sheet that's showing isn't the one that's saved" {
  set_time_limit(5m)
  tab = open_sheet(small_house())
  tab.set_storage_full(true)
  enter(tab, "What did you lose?", "Font")
  tab.click("Dismiss")
  enter(tab, "What did you lose?", "Lectern")
  is_mended = each(false, true)
  tab.set_storage_full(not is_mended)
  make(each(Change.all), tab)
  is_warned = tab.screen().contains("couldn't be saved")

  backup = download_backup(tab)
  is_saved = tab.stored(:unsent, "sheet") == backup
  expect is_warned == not is_saved and (is_saved or not is_mended)
}

test "random use never breaks the page" {
  set_time_limit(5m)
  tab = open_sheet(small_house())
  tab.run_random_steps(80)
}

test "a house of 2,000 rows adds up, and can be edited" {
  set_time_limit(5m)
  var sheet = small_house()
  for number in 0..2000 {
    sheet.add(Item { room: "Kitchen", name: "Stool {number}", category: "Furniture", price: 10.05 })
  }

  tab = open_sheet(sheet)
  edit_cell(tab, "$100.00", "200")

  // Each stool has no age, and so is worth $2.01.
  expect figures(tab)[0] == "$6,440.00"
}

// A row that isn't counted yet shows a dash.
fn cents_in(shown: Str) -> Int {
  if shown == "–" { return 0 }
  shown.replace("$", "").replace(",", "").replace(".", "").to_int()
    else panic("{shown} isn't a sum")
}

test "the page shows a plain model's totals, and its grid adds up to them however it's sorted" {
  set_time_limit(5m)
  tab = open_sheet(small_house())
  go_to_room(tab, "Whole house")
  for seed in 0..12 {
    var draw = Draw(seed)
    sheet = draw.sheet()
    store_sheet(tab, sheet)
    tab.click(css("th button", text: ["Item", "Age", "First payment", "Recoverable"][seed % 4]))

    paid = plain_paid(sheet.items, sheet.policy, in_days(0))
    cost = sheet.items.sum(item => (item.price?.units else 0) * item.quantity)
    totals = [paid.first, paid.claimable, paid.recoverable]
    expect figures(tab).map(cents_in) == totals[..] + [cost - totals.sum()]
    subtotals = tab.texts(css(".subtotal")).map(cents_in)
    for at, field in ["first", "claimable", "recoverable"] {
      cells = tab.texts(css("td.cell-{field}:not(:has(.subtotal))"))
      expect cells.size == sheet.items.size and cells.sum(cents_in) == totals[at]
      expect subtotals.chunks(3).list().sum(room => room[at]) == totals[at]
    }
  }
}
