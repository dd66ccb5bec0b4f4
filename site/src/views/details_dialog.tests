import test_tabs { BrowserTab, css, open_tab, role }
import ../rules/adjuster { enter_value }
import ../rules/item { Item }
import ../rules/policy { Dollars }
import ../rules/samples { living_room, receive, small_house, sofa_id }
import ../rules/sheet { Sheet }
import ./helpers {
  clear_it_all, column_texts, download_backup, edit_cell, enter, figures, go_to_screen, in_days,
  look_at_the_example, open_file, open_sheet, restore, standing,
}

with test_tabs

test "a row that lacked a category and a price counts once it has them" {
  var sheet = small_house()
  sheet.add(Item { room: "Living room", name: "Pew", age: 5 })
  tab = open_sheet(sheet)
  tab.click("Details of Pew")
  tab.type(css("#details-category"), "Furniture")
  tab.type("Quantity", "2")
  tab.type("Price of one", "300")
  tab.click("Done")
  expect tab.count(role(:dialog)) == 0 and figures(tab)[0] == "$2,360.00"
}

test "a detail that's just been typed is kept when Escape closes the dialog" {
  tab = open_sheet(small_house())
  tab.click("Details of Chair")
  expect tab.texts(css(".outcome")) == [
    "After 40% wear, this row was worth $360.00. Its share of the limits and the deductible takes off $70.32.",
  ]
  tab.type("Adjuster's wear, in %", "10")
  tab.press("escape")
  expect tab.count(role(:dialog)) == 0 and figures(tab)[0] == "$2,240.00"
}

test "an extension brings back one row's withheld money" {
  var sheet = small_house()
  sheet.policy.replace_by = in_days(-2)
  tab = open_sheet(sheet)
  tab.click("Details of Chair")
  tab.type("Deadline extended to", "{in_days(30)}")
  tab.click("Done")
  expect figures(tab)[2] == "$240.00"
}

const wear_field = "Adjuster's wear, in %"
const value_field = "Adjuster's value, in $"

fn valued(id: Int, value: Dollars) -> Sheet {
  var sheet = living_room()
  enter_value(edit sheet, id, value)
  sheet
}

fn set_detail(tab: BrowserTab, row: Str, field: Str, typed: Str) {
  tab.click("Details of {row}")
  tab.type(field, typed)
  tab.click("Done")
}

// These are what's in the row's fields for the adjuster's wear and value.
fn agreed(tab: BrowserTab, row: Str) -> List<Text> {
  tab.click("Details of {row}")
  shown: List<Text> = [tab.value(wear_field), tab.value(value_field)]
  tab.click("Done")
  shown
}

test "a family that has been paid the adjuster's value has nothing to chase" {
  var sheet = living_room()
  receive(edit sheet, 1533.33)
  tab = open_sheet(sheet)
  tab.click("Details of Sofa")
  enter(tab, value_field, "$1,133.33")
  expect tab.has_text(css(".outcome"), "After 43.3% wear, this row was worth $1,133.33.")
  tab.click("Done")
  expect figures(tab)[..3] == ["$1,533.33", "$0.00", "$1,566.67"]
  expect column_texts(tab, "wear") == ["40%", "43.3%", "50%"]
  go_to_screen(tab, "Payments")
  expect standing(tab) == ["$1,533.33", "$0.00", "$0.00", "$0.00"]
  go_to_screen(tab, "To do")
  expect tab.texts(css(".risk strong")) == ["Time to replace things ends in 184 days"]

  go_to_screen(tab, "Belongings")
  set_detail(tab, "Sofa", value_field, "")
  go_to_screen(tab, "Payments")
  expect figures(tab)[0] == "$1,400.00"
  expect standing(tab) == ["$1,533.33", "$0.00", "$0.00", "$133.33"]
}

test "a row's things share its value, and receipts release the rest" {
  tab = open_sheet(living_room())
  set_detail(tab, "Chair", value_field, "420")
  expect column_texts(tab, "wear")[2] == "30%"
  expect figures(tab)[..3] == ["$1,520.00", "$0.00", "$1,580.00"]
  for (spent, count, gain) in [(100, 1, "$30.00"), (170, 2, "$30.00"), (60, 1, "$0.00")] {
    tab.click("Receipts for Chair")
    tab.type("Total spent", "{spent}")
    tab.type("How many it's for", "{count}")
    tab.type("Bought on", "2027-01-20")
    expect tab.texts(css(".outcome strong")) == ["You could claim {gain} more."]
    tab.click("Add receipt")
  }

  expect figures(tab)[..3] == ["$1,520.00", "$60.00", "$1,460.00"]
  go_to_screen(tab, "Payments")
  tab.click("Prepare a request")
  expect tab.texts(css(".asking strong")) == ["$60.00"]
}

test "a value may be $0, and one that isn't a sum is refused" {
  tab = open_sheet(living_room())
  set_detail(tab, "Television", value_field, "$0")
  for typed in ["-5", "abc"] {
    tab.click("Details of Television")
    enter(tab, value_field, typed)
    tab.press("tab")
    expect tab.screen().contains("{value_field}: This isn't valid.")
    tab.click("Dismiss")
    tab.click("Done")
    expect agreed(tab, "Television") == ["", "0"]
  }

  expect column_texts(tab, "wear")[0] == "100%"
  expect figures(tab)[..3] == ["$800.00", "$0.00", "$2,300.00"]
  tab.click("Receipts for Television")
  tab.type("Total spent", "1,000")
  expect tab.texts(css(".outcome strong")) == ["You could claim $1,000.00 more."]
}

test "a value and a percent each clear the other, in one step for Undo" {
  tab = open_sheet(living_room())
  set_detail(tab, "Sofa", wear_field, "43")
  set_detail(tab, "Sofa", value_field, "abc")
  expect figures(tab)[0] == "$1,540.00"
  tab.click("Details of Sofa")
  enter(tab, value_field, "$1,200")
  expect tab.value(wear_field) == "" and figures(tab)[0] == "$1,600.00"
  tab.click("Done")
  tab.click("Undo")
  expect agreed(tab, "Sofa") == ["43", ""] and figures(tab)[0] == "$1,540.00"
  tab.click("Redo")
  tab.click("Details of Sofa")
  enter(tab, wear_field, "25")
  expect tab.value(value_field) == "" and figures(tab)[0] == "$1,900.00"
  tab.click("Done")
  tab.click("Undo")
  expect agreed(tab, "Sofa") == ["", "1200"]
}

test "the details say when a value is more than the row's cost, and keep it for a higher price" {
  tab = open_sheet(valued(sofa_id, 2200))
  expect figures(tab)[..3] == ["$2,400.00", "$0.00", "$700.00"]
  expect column_texts(tab, "wear")[1] == "0%"
  tab.click("Details of Sofa")
  expect tab.has_text(css(".outcome"), "A value counts only up to the cost, $2,000.00.")
  enter(tab, "Price of one", "2500")
  expect tab.has_text(css(".outcome"), "After 12% wear, this row was worth $2,200.00.")
}

test "a value stays as its row is corrected, and a copy doesn't have it" {
  tab = open_sheet(valued(sofa_id, 1200))
  for age in ["9", "", "5"] {
    set_detail(tab, "Sofa", "Age in years", age)
    expect figures(tab)[0] == "$1,600.00"
  }

  edit_cell(tab, "$2,000.00", "2500")
  expect figures(tab)[..3] == ["$1,600.00", "$0.00", "$2,000.00"]
  expect column_texts(tab, "wear")[1] == "52%"
  set_detail(tab, "Sofa", "Quantity", "2")
  expect figures(tab)[0] == "$1,600.00" and agreed(tab, "Sofa") == ["", "1200"]
  tab.click("Undo")
  tab.click("Copy Sofa")
  expect figures(tab)[0] == "$2,850.00"
  expect column_texts(tab, "wear") == ["40%", "52%", "50%", "50%"]
}

test "a value comes under its category's limit, and is all that a cash value policy pays" {
  var (limited, cash_value) = (valued(sofa_id, 1400), valued(sofa_id, 1400))
  limited.policy.categories[0].limit = 1500
  cash_value.policy.pays_replacement = false
  expect figures(open_sheet(limited))[..3] == ["$1,600.00", "$0.00", "$400.00"]
  expect figures(open_sheet(cash_value))[..3] == ["$1,800.00", "$0.00", "$0.00"]
}

test "a row with a value and no price asks for just its price, and shows no wear" {
  tab = open_sheet(valued(sofa_id, 1200))
  set_detail(tab, "Sofa", "Price of one", "")
  expect tab.texts(css("td .missing")) == ["Add price"]
  expect column_texts(tab, "wear") == ["40%", "", "50%"] and figures(tab)[0] == "$400.00"
  expect agreed(tab, "Sofa") == ["", "1200"]
}

test "a value outlasts a reload, and comes back from a backup" {
  tab = open_sheet(living_room())
  set_detail(tab, "Sofa", value_field, "1133.33")
  tab.reload()
  expect figures(tab)[0] == "$1,533.33"
  backup = download_backup(tab)
  clear_it_all(tab)
  expect figures(tab)[0] == "$0.00"
  restore(tab, backup)
  expect figures(tab)[0] == "$1,533.33" and agreed(tab, "Sofa") == ["", "1133.33"]
}

test "a backup from before there were values, and the example, have the figures that they had" {
  backup = """
    \{"policy":\{"family":"","claim_number":"","deductible":500.00,"overall_limit":50000.00,
    "pays_replacement":true,"max_wear":80,"categories":[\{"name":"Furniture","yearly_wear":10},
    \{"name":"Electronics","yearly_wear":20}],"fire_date":"2026-06-01","is_list_sent":true,
    "list_sent_on":"2027-01-10","replace_by":"2027-09-01"},"rooms":["Den"],"items":[
    \{"id":1,"room":"Den","name":"Television","category":"Electronics","quantity":1,"age":2.0,
    "price":1000.00,"receipts":[]},
    \{"id":2,"room":"Den","name":"Sofa","category":"Furniture","quantity":1,"age":5.0,
    "price":2000.00,"agreed_wear":43,"receipts":[]},
    \{"id":3,"room":"Den","name":"Chair","category":"Furniture","quantity":6,"age":5.0,
    "price":100.00,"receipts":[]}],"ledger":\{"payments":[],"requests":[],"next_id":1},"next_id":4}
    """
  tab = open_tab("/")
  open_file(tab, backup)
  expect figures(tab)[0] == "$1,540.00" and agreed(tab, "Sofa") == ["43", ""]
  look_at_the_example(tab)
  expect figures(tab)[0] == "$14,598.39"
}

test "the spreadsheet has the wear that a value comes to, and the printed list has neither" {
  tab = open_sheet(valued(sofa_id, 1133.33))
  tab.click("Files")
  tab.click("Download a spreadsheet")
  rows = tab.downloads()[0].text().replace(`"`, "").lines()
  expect rows[2].starts_with("Living room,Sofa,Furniture,1,5.0,2000.00,2000.00,43.3,")
  tab.click("List for your insurer")
  expect tab.texts(css("dialog td")).filter(cell => cell != "").join("|")
    == [
      "Living room|Television|Electronics|1|2|$1,000.00|$1,000.00",
      "Living room|Sofa|Furniture|1|5|$2,000.00|$2,000.00",
      "Living room|Chair|Furniture|6|5|$100.00|$600.00",
    ].join("|")
}

test "a percent and a value from two tabs leave the row with just the later one" {
  (tab, other) = (open_sheet(living_room()), open_tab("/"))
  tab.click("Details of Sofa")
  other.click("Details of Sofa")
  tab.type(value_field, "1200")
  enter(other, wear_field, "25")
  tab.press("enter")
  expect other.value(wear_field) == "" and other.value(value_field) == "1200"
  expect figures(tab)[0] == "$1,600.00" and figures(other)[0] == "$1,600.00"
}
