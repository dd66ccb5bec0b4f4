import test_tabs { css, open_tab, role }
import ../rules/adjuster { enter_value }
import ../rules/item { Receipt }
import ../rules/receipts { add_receipt }
import ../rules/samples { living_room, small_house, sofa_id }
import ./helpers { cell_of, column_texts, figures, in_days, open_sheet, press_each }

with test_tabs

test "a row is copied by its button or by the keys, and Undo takes back one copy at a time" {
  tab = open_sheet(small_house())
  tab.click("Copy Chair")
  expect column_texts(tab, "name") == ["Chair", "Chair", "Laptop"]
  expect figures(tab)[0] == "$2,420.00"
  tab.click(css("td", text: "Laptop"))
  tab.press("ctrl+d")

  // The second laptop meets the limit on electronics.
  expect figures(tab)[0] == "$2,720.00"
  tab.press("ctrl+z")
  tab.click("Undo")
  expect column_texts(tab, "name") == ["Chair", "Laptop"] and tab.is_disabled("Undo")
  tab.click("Redo")
  expect figures(tab)[0] == "$2,420.00"
}

test "Ctrl+D leaves the cursor on the original, which keeps the adjuster's value" {
  var sheet = living_room()
  enter_value(edit sheet, sofa_id, 1500)
  tab = open_sheet(sheet)
  tab.click(cell_of("Sofa", "name"))
  tab.press("ctrl+d")
  press_each(tab, "Loveseat")
  tab.press("enter")
  expect column_texts(tab, "name") == ["Television", "Loveseat", "Sofa", "Chair"]
  expect column_texts(tab, "wear")[1..3] == ["25%", "50%"]
  expect figures(tab)[..3] == ["$2,900.00", "$0.00", "$2,200.00"]
}

test "ticked rows are copied, moved and deleted" {
  tab = open_sheet(small_house())
  tab.click(css("thead input"))
  tab.click("Copy to")
  tab.click(role(:menuitem, "Kitchen"))
  tab.click("Select Laptop")
  tab.click("Move to")
  tab.click(role(:menuitem, "Bedroom"))
  tab.click("Select Chair")
  tab.click("Delete")
  expect tab.texts(css(".room small"))[1..]
    == ["0 rows · $0.00", "2 rows · $2,600.00", "2 rows · $5,000.00"]
}

test "a moved row keeps its receipts" {
  var sheet = small_house()
  add_receipt(edit sheet, 1, Receipt { date: in_days(-1), amount: 100 })
  tab = open_sheet(sheet)
  tab.click("Select Chair")
  tab.click("Move to")
  tab.click(role(:menuitem, "Kitchen"))
  expect column_texts(tab, "name") == ["Laptop"]
  expect figures(tab) == ["$2,060.00", "$40.00", "$500.00", "$3,000.00"]
}

test "Undo can't erase another tab's work" {
  tab = open_sheet(small_house())
  tab.click("Copy Chair")
  open_tab("/").click("Copy Laptop")
  expect tab.is_disabled("Undo") and column_texts(tab, "name").size == 4
}

test "Undo can't bring the example into the family's own sheet" {
  tab = open_tab("/")
  tab.click("Look at an example")
  tab.click("Copy Bookcase")
  tab.click("Go to my own sheet")
  tab.press("ctrl+z")
  expect tab.is_disabled("Undo") and figures(tab)[0] == "$0.00"
}
