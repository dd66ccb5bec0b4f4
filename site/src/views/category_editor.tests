import test_tabs { BrowserTab }
import ../rules/item { Item }
import ../rules/sheet { Sheet }
import ./helpers { cell_of, column_texts, figures, open_sheet, press_each }

with test_tabs

// It has the 13 usual categories.
fn with_bracelet() -> Sheet {
  var sheet = Sheet()
  for edit category in sheet.policy.categories {
    if category.name == "Jewelry" { category.limit = 1500 }
  }

  sheet.add(Item { room: "Living room", name: "Bracelet", age: 10, price: 6000 })
  sheet
}

// Types in the bracelet's cell, and returns what that then shows.
fn after_typing(tab: BrowserTab, text: Str, last_key: Str = "enter") -> Text {
  tab.click(cell_of("Bracelet", "category"))
  press_each(tab, text)
  tab.press(last_key)
  column_texts(tab, "category")[0]
}

test "typing Jewelry puts a bracelet under the limit on jewelry" {
  tab = open_sheet(with_bracelet())
  for (text, last_key) in [
    ("Jewelry", "enter"), ("jewelry", "enter"), ("Jew", "enter"), ("Jewelry", "tab"),
  ] {
    expect after_typing(tab, text, last_key: last_key) == "Jewelry"
    expect figures(tab)[..3] == ["$1,500.00", "$0.00", "$0.00"]
    tab.click("Undo")
  }
}

test "a whole name comes before the start of another, and other text is refused" {
  var sheet = with_bracelet()
  sheet.add_category("Art")
  tab = open_sheet(sheet)
  expect after_typing(tab, "Art") == "Art"
  expect after_typing(tab, "Art and") == "Art and collections"
  expect after_typing(tab, "B") == "Bedding and towels"
  expect after_typing(tab, "Bo") == "Books and toys"
  _ = after_typing(tab, "Jewels")
  expect tab.screen().contains("isn't one of the choices")
  tab.press("escape")
  expect column_texts(tab, "category") == ["Books and toys"]
}
