import test_tabs { css, open_tab, role }
import ../rules/samples { small_house }
import ./helpers { column_texts, open_sheet }

with test_tabs

test "the grid's keys open both dialogs" {
  tab = open_sheet(small_house())
  tab.click(css("td", text: "$965.63"))
  tab.press("enter")
  expect tab.value("Name") == "Laptop"
  tab.click("Done")
  tab.press("end")
  tab.press("enter")
  expect tab.is_visible("Replacing: Laptop")
}

test "a dialog closes when another tab deletes its row" {
  tab = open_sheet(small_house())
  tab.click("Receipts for Laptop")
  other = open_tab("/")
  other.click("Details of Laptop")
  other.click("Delete row")
  expect tab.count(role(:dialog)) == 0 and column_texts(tab, "name") == ["Chair"]
}
