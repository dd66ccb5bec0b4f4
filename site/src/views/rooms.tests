import test_tabs { css }
import ../rules/samples { small_house }
import ./helpers { column_texts, open_sheet }

with test_tabs

test "a new room needs its own name, and can be removed while it's empty" {
  tab = open_sheet(small_house())
  tab.click("Add a room")
  tab.type("Name", " kitchen ")
  expect tab.is_disabled("Save") and tab.is_visible("That name is already in use.")
  tab.type("Name", "Attic")
  tab.press("enter")
  expect tab.texts(css("[aria-selected=true] .room b")) == ["Attic"]
  expect tab.screen().contains("Nothing is listed here yet.")
  tab.click("Edit this room")
  tab.click("Remove room")
  expect tab.texts(css(".room b")) == ["Whole house", "Living room", "Kitchen", "Bedroom"]
}

test "a room with rows can only be renamed, and keeps them" {
  tab = open_sheet(small_house())
  tab.click("Edit this room")
  expect not tab.is_visible("Remove room")
  tab.type("Name", "Den")
  tab.click("Save")
  expect tab.texts(css("[aria-selected=true] .room b")) == ["Den"]
  expect column_texts(tab, "name") == ["Chair", "Laptop"]
}
