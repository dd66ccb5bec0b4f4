import json
import random
import test_tabs { BrowserTab, css, role }
import ../rules/item { Item }
import ../rules/policy { Usd }
import ../rules/samples { easy_policy, living_room, sheet_of, small_house }
import ../rules/sheet { Sheet }
import ./helpers {
  cell_of, column_texts, figures, go_to_room, look_at_the_example, open_sheet, press_each, restore,
  store_sheet,
}

with test_tabs

// The rows are the chairs, the television and the sofa, and the chairs are about to go last.
fn typing_a_price() -> BrowserTab {
  tab = open_sheet(living_room())
  tab.click(css("th button", text: "Price each"))
  tab.click(cell_of("Chair", "price"))
  press_each(tab, "5000")
  tab
}

fn selected(tab: BrowserTab) -> List<Text> { tab.texts(css("td[aria-selected=true]")) }

test "a click out of an edit chooses just the cell that was clicked, though its row then moves" {
  tab = typing_a_price()
  tab.click(cell_of("Television", "price"))
  expect selected(tab) == ["$1,000.00"]
  if each(true, false) {
    press_each(tab, "900")
    tab.press("enter")
    expect column_texts(tab, "price") == ["$900.00", "$2,000.00", "$5,000.00"]
    expect figures(tab)[0] == "$16,040.00"
  } else {
    tab.press("delete")
    expect column_texts(tab, "price") == ["$2,000.00", "$5,000.00", "Add price"]
    expect figures(tab)[0] == "$15,500.00"
  }
}

// The sofa has just left a search that still has the chairs.
fn after_the_sofa_goes() -> BrowserTab {
  tab = open_sheet(living_room())
  tab.type("Search", "furn")
  tab.click(cell_of("Sofa", "category"))
  for key in ["E", "tab"] { tab.press(key) }

  tab
}

test "typing doesn't go on in the next row when an edit takes its own out of a search" {
  tab = after_the_sofa_goes()
  for key in ["2", "enter"] { tab.press(key) }

  tab.type("Search", "")
  expect column_texts(tab, "category") == ["Electronics", "Electronics", "Furniture"]
  expect column_texts(tab, "quantity") == ["1", "1", "6"]
}

test "with no cell chosen, no key changes, ticks, copies or opens a row, and a message says so" {
  tab = after_the_sofa_goes()
  before = saved(tab)
  for key in "2 tab right 3 space enter enter f2 4 enter delete backspace ctrl+d".words() {
    tab.press(key)
  }

  tab.paste(css("[role=grid]"), "9")
  expect saved(tab) == before and tab.is_focused(css("[role=grid]"))
  expect not tab.is_checked("Select Chair") and tab.count(css("dialog[open]")) == 0
  expect tab.count(css(".toast"), showing: "No cell is chosen") == 1
  tab.press("ctrl+z")
  expect column_texts(tab, "name") == ["Sofa", "Chair"]
}

test "a click, Down or Up chooses a cell again" {
  tab = open_sheet(four_rows())
  tab.type("Search", "furn")
  tab.click(cell_of("Cot", "category"))
  for key in ["E", "tab"] { tab.press(key) }

  way = each("click", "down", "up")
  if way == "click" { tab.click(cell_of("Desk", "quantity")) } else { tab.press(way) }
  for key in ["2", "enter"] { tab.press(key) }

  expect column_texts(tab, "quantity")
    == if way == "up" { ["2", "1", "1"] } else { ["1", "2", "1"] }
}

test "the keys alone work down the rows that have no category, as each leaves the filter" {
  var sheet = living_room()
  sheet.add(Item { room: "Living room", name: "Piano", age: 3, price: 6000 })
  sheet.add(Item { room: "Living room", name: "Radio", age: 1, price: 200 })
  tab = open_sheet(sheet)
  tab.click("Filter by Category")
  tab.click(role(:checkbox, "No category"))
  tab.press("escape")
  tab.click(cell_of("Piano", "category"))
  for key in "f u r enter e l enter".words() { tab.press(key) }

  expect saved(tab).items[3..].map(item => item.category) == ["Furniture", "Electronics"]
  expect column_texts(tab, "name") == []
    and figures(tab)[..3] == ["$5,760.00", "$0.00", "$3,540.00"]
  tab.click("Undo")
  expect column_texts(tab, "name") == ["Radio"] and figures(tab)[0] == "$5,600.00"
}

test "a search that hides the cursor's row leaves a cell for the keys to start from" {
  tab = open_sheet(living_room())
  tab.type("Search", "chair")
  tab.focus(css("[role=grid]"))
  for key in ["X", "enter"] { tab.press(key) }

  expect saved(tab).items.map(item => item.name) == ["Television", "Sofa", "X"]
}

test "a drag out of an edit selects a block, if the rows stay where they are" {
  tab = open_sheet(living_room())
  tab.click(cell_of("Chair", "price"))
  press_each(tab, "5000")
  tab.drag(cell_of("Television", "price"), cell_of("Sofa", "price"))
  expect selected(tab) == ["$1,000.00", "$2,000.00"]
}

test "a click out of an edit stays on its row when a warning pushes the grid down" {
  tab = open_sheet(living_room())
  tab.set_storage_full(true)
  tab.click(cell_of("Television", "price"))
  press_each(tab, "900")
  tab.click(cell_of("Chair", "price"))
  expect tab.screen().contains("couldn't be saved") and selected(tab) == ["$100.00"]
}

// Sorted by price, they're in this order.
const names: List<Text> = ["Bed", "Cot", "Desk", "Pew"]

fn four_rows() -> Sheet {
  sheet_of(easy_policy, List.filled_by(4, at => {
    Item { name: names[at], category: "Furniture", age: 1, price: Usd.units(100_00 * (at + 1)) }
  }))
}

fn saved(tab: BrowserTab) -> Sheet { json.decode<Sheet>(tab.stored(:unsent, "sheet") else "") }

// An edit moves its row to an end of the grid, or takes it out of the search.
table Upset | field: Str | typed: Str {
  to_top    | "price"    | "5"
  to_bottom | "price"    | "900"
  out       | "category" | "E"
}

type Exit = tab_key | enter_key | click | double_click | delete_key | paste | other_tab

// Makes the edit in row `at`, and returns the row that's chosen once it has been left that way.
fn leave(exit: Exit, upset: Upset, at: Int, other: Int, tab: BrowserTab) -> Int {
  tab.click(cell_of(names[at], upset.field))
  if exit is :tab_key | :enter_key | :click | :double_click { press_each(tab, upset.typed) }
  match exit {
    :tab_key => tab.press("tab")
    :enter_key => tab.press("enter")
    :click => tab.click(cell_of(names[other], "age"))
    :double_click => tab.double_click(cell_of(names[other], "quantity"))
    :delete_key => tab.press("delete")
    :paste => tab.paste(css("[role=grid]"), if upset == :out { "Jewelry" } else { upset.typed })
    :other_tab => {
      var sheet = four_rows()
      sheet.update(match upset {
        :to_top => Item { ..sheet.items[at], price: 5 }
        :to_bottom => Item { ..sheet.items[at], price: 900 }
        :out => Item { ..sheet.items[at], category: "" }
      })

      store_sheet(tab, sheet)
    }
  }

  match exit {
    :enter_key => min(at + 1, 3)
    :click | :double_click => other
    else => at
  }
}

test "however rows move or go, typing changes the chosen row if it's showing, and never another" {
  set_time_limit(10m)
  tab = open_sheet(four_rows())
  var rng = random.new(3)
  for exit in Exit.all {
    for upset in [Upset.to_top, :to_bottom, :out, :out] {
      store_sheet(tab, four_rows())
      tab.reload()
      go_to_room(tab, ["Living room", "Whole house"][rng.below(2)])
      tab.click(css("th button", text: "Price each"))
      tab.type("Search", "furn")
      (at, other) = (rng.below(4), rng.below(4))
      chosen = leave(exit, upset, at, other, tab)

      // Whichever column the cursor is in, this leaves it in one that takes a number.
      before = saved(tab)
      if exit != :double_click {
        tab.press(if upset == :out { "right" } else { "left" })
      }

      for key in ["7", "enter"] { tab.press(key) }

      changed = saved(tab).items.filter(item => not before.items.has(item)).map(item => item.name)
      has_gone = upset == :out and chosen == at
      expect changed == if has_gone { [] } else { [names[chosen]] }
    }
  }
}

test "a block doesn't take in rows that move into it" {
  tab = open_sheet(four_rows())
  tab.click(css("th button", text: "Price each"))
  tab.click(cell_of("Bed", "price"))
  tab.press("shift+down")
  tab.paste(css("[role=grid]"), "5\n900")
  tab.press("delete")
  expect saved(tab).items[2..] == four_rows().items[2..]
}

type Swap = own_sheet | backup | undo

test "an unfinished edit doesn't pass to the row of another sheet that takes its place" {
  swap = each(Swap.all)
  tab = open_sheet(living_room())
  if swap == :own_sheet {
    look_at_the_example(tab)
  } else if swap == :undo {
    restore(tab, json.encode(small_house()))
  }

  tab.click(css("tbody tr:first-of-type td.cell-price"))
  press_each(tab, "12,50")
  tab.press("enter")
  expect tab.count(css("td [aria-invalid=true]")) == 1
  match swap {
    :own_sheet => tab.click("Go to my own sheet")
    :undo => tab.click("Undo")
    :backup => restore(tab, json.encode(small_house()))
  }

  expect column_texts(tab, "price")[0] == if swap == :backup { "$100.00" } else { "$1,000.00" }
}
