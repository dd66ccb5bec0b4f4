import test_tabs { BrowserTab, css }
import ./helpers { cell_of, column_texts, figures, living_room, open_sheet, press_each }

with test_tabs

// The rows are the chairs, the television and the sofa, and the chairs are about to go last.
fn typing_a_price() -> BrowserTab {
  tab = open_sheet(living_room())
  tab.click(css("th button", text: "Price each"))
  tab.click(cell_of("Chair", "price"))
  press_each(tab, "5000")
  tab
}

fn selected(tab: BrowserTab) -> List<Text> { tab.texts(css("td[aria-selected=true]")) }

test "a click out of an edit chooses just the cell that was clicked, though its row then moves" {
  tab = typing_a_price()
  tab.click(cell_of("Television", "price"))
  expect selected(tab) == ["$1,000.00"]
  if each(true, false) {
    press_each(tab, "900")
    tab.press("enter")
    expect column_texts(tab, "price") == ["$900.00", "$2,000.00", "$5,000.00"]
    expect figures(tab)[0] == "$16,040.00"
  } else {
    tab.press("delete")
    expect column_texts(tab, "price") == ["$2,000.00", "$5,000.00", "Add price"]
    expect figures(tab)[0] == "$15,500.00"
  }
}

// The sofa has just left a search that still has the chairs.
fn after_the_sofa_goes() -> BrowserTab {
  tab = open_sheet(living_room())
  tab.type("Search", "furn")
  tab.click(cell_of("Sofa", "category"))
  for key in ["E", "tab"] { tab.press(key) }

  tab
}

test "typing doesn't go on in the next row when an edit takes its own out of a search" {
  tab = after_the_sofa_goes()
  for key in ["2", "enter"] { tab.press(key) }

  tab.type("Search", "")
  expect column_texts(tab, "category") == ["Electronics", "Electronics", "Furniture"]
  expect column_texts(tab, "quantity") == ["1", "1", "6"]
}
