import test_tabs { css, role, wait }
import ../rules/item { Item }
import ../rules/samples { small_house }
import ./helpers { column_texts, enter, go_to_screen, open_sheet }

with test_tabs

test "the category follows the name, until one is chosen" {
  tab = open_sheet(small_house())
  tab.type("What did you lose?", "arm")
  tab.click(role(:option, "Armchair"))
  expect tab.value("Its category") == "Furniture"
  tab.type("What did you lose?", "Toaster")  // This policy has no category for appliances.
  expect tab.value("Its category") == ""
  tab.type("Its category", "Jewelry")
  tab.type("What did you lose?", "Sofa")
  expect tab.value("Its category") == "Jewelry"
}

test "a prompt begins a row, which outlasts a look at the policy" {
  tab = open_sheet(small_house())
  tab.click("Sofa")
  tab.type("Years old", "3")
  go_to_screen(tab, "Policy")
  go_to_screen(tab, "Belongings")
  tab.click("Add row")
  expect column_texts(tab, "age") == ["4 yr", "2 yr", "3 yr"]
  expect tab.texts(css(".prompts button"))[0] == "Armchair"
}

test "a mistyped price stops the row, and isn't dropped" {
  tab = open_sheet(small_house())
  tab.type("What did you lose?", "Pew")
  enter(tab, "New price, each", "12,50")
  expect column_texts(tab, "name").size == 2 and tab.value("New price, each") == "12,50"
}

test "a new row shows, even after a search or at the end of a long room" {
  var sheet = small_house()
  for number in 0..200 {
    sheet.add(Item { room: "Living room", name: "Box {number}" })
  }

  tab = open_sheet(sheet)
  tab.type("Search", "chair")
  enter(tab, "What did you lose?", "Pew")
  wait(1s)
  expect column_texts(tab, "name").last() == "Pew" and tab.is_focused("What did you lose?")
}
