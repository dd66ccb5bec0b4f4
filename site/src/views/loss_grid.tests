import random
import test_tabs { BrowserTab, css, open_tab, role }
import ../rules/generators { Draw }
import ../rules/item { Item, Receipt }
import ../rules/policy { Category, Usd }
import ../rules/receipts { add_receipt }
import ../rules/samples { living_room, small_house }
import ../rules/sheet { Sheet }
import ./helpers { column_texts, edit_cell, figures, go_to_room, in_days, open_sheet, store_sheet }

with test_tabs

test "a room shows its rows, and their shares of the estimate" {
  tab = open_sheet(small_house())
  expect figures(tab) == ["$2,060.00", "$0.00", "$540.00", "$3,000.00"]
  expect tab.is_visible("Out of $5,600.00 listed")
  expect tab.attribute(css(".summary .bar .first"), "style") == "width: 36.8%;"
  expect column_texts(tab, "name") == ["Chair", "Laptop"]
  expect column_texts(tab, "wear") == ["40%", "40%"]
  expect column_texts(tab, "first") == ["$289.68", "$965.63"]
  expect column_texts(tab, "recoverable") == ["$240.00", "$300.00"]
  expect tab.texts(css(".room small"))
    == ["3 rows · $5,600.00", "2 rows · $2,600.00", "0 rows · $0.00", "1 row · $3,000.00"]
  go_to_room(tab, "Bedroom")
  expect column_texts(tab, "name") == ["Ring"] and column_texts(tab, "first") == ["$804.69"]
}

test "the whole house has a subtotal for each room, from A to Z" {
  tab = open_sheet(small_house())
  go_to_room(tab, "Whole house")
  expect tab.texts(css(".subtotal"))
    == ["$804.69", "$0.00", "$0.00", "$1,255.31", "$0.00", "$540.00"]
}

test "a typed row is counted once, and is there after a reload" {
  tab = open_sheet(small_house())
  tab.type("What did you lose?", "Pew")
  tab.type("Its category", "Furniture")
  tab.type("How many", "2")
  tab.type("Years old", "2.5")
  tab.type("New price, each", "$1,000")
  tab.press("enter")
  tab.press("enter")
  expect tab.is_focused("What did you lose?") and tab.value("New price, each") == ""
  tab.reload()
  expect column_texts(tab, "name") == ["Chair", "Laptop", "Pew"]
  expect column_texts(tab, "age") == ["4 yr", "2 yr", "2.5 yr"]
  expect figures(tab) == ["$3,560.00", "$0.00", "$1,040.00", "$3,000.00"]
}

test "a row with only a name stays in sight, and says what it lacks" {
  tab = open_sheet(small_house())
  tab.type("What did you lose?", "Whatsit")
  tab.press("enter")
  expect tab.texts(css("td .missing")) == ["Add category", "Add age", "Add price"]
  expect figures(tab)[0] == "$2,060.00"
}

test "a cell takes a new value, and refuses a bad one" {
  tab = open_sheet(small_house())
  edit_cell(tab, "$100.00", "$1,000")
  expect figures(tab)[0] == "$5,300.00"
  edit_cell(tab, "4 yr", "-1")
  expect tab.screen().contains("from 0 to 999")
  tab.press("escape")
  expect column_texts(tab, "age") == ["4 yr", "2 yr"]
}

test "sorting by any column keeps every row and every cent" {
  tab = open_sheet(small_house())
  edit_cell(tab, "$100.00", "300.01")
  tab.type("What did you lose?", "Whatsit")
  tab.press("enter")
  (totals, shares) = (figures(tab), column_texts(tab, "first").sorted())
  for heading in ["Item", "Category", "Qty", "Age", "Wear", "First payment", "Price each"] {
    for _ in 0..2 {
      tab.click(css("th button", text: heading))
      expect figures(tab) == totals and column_texts(tab, "first").sorted() == shares
    }
  }

  expect column_texts(tab, "price") == ["$2,000.00", "$300.01", "Add price"]
}

test "wear and payments are sorted as numbers" {
  var sheet = small_house()
  sheet.policy.deductible = 0
  sheet.add(Item { room: "Living room", name: "Pew", category: "Furniture", age: 0.5, price: 100 })
  tab = open_sheet(sheet)
  tab.click(css("th button", text: "First payment"))
  expect column_texts(tab, "first") == ["$95.00", "$360.00", "$1,200.00"]
  tab.click(css("th button", text: "Wear"))
  expect column_texts(tab, "wear") == ["5%", "40%", "40%"]
}

test "two tabs that edit one row at the same time keep both changes" {
  tab = open_sheet(small_house())
  other = open_tab("/")
  tab.double_click(css("td", text: "$100.00"))
  tab.type(css("td input:focus"), "200")
  edit_cell(other, "4 yr", "1")
  tab.press("enter")
  expect figures(tab)[0] == "$2,780.00" and figures(other) == figures(tab)
}

test "a press on a grid that runs off the window stays on its row" {
  tab = open_tab("/")
  tab.resize(1000, 860)
  tab.click("Look at an example")
  go_to_room(tab, "Whole house")
  tab.click("Select Dresser")
  tab.click("Copy Dresser")
  expect tab.is_visible("1 row ticked") and tab.count(css("td", text: "Dresser")) == 2
}

test "a block from a spreadsheet is pasted as one step, and Delete leaves a row in sight" {
  tab = open_sheet(small_house())
  tab.click(css("td", text: "4 yr"))
  tab.paste(css("[role=grid]"), "1\t$50\n1\t$1,000.00")
  expect figures(tab)[0] == "$1,570.00"
  tab.click("Undo")
  tab.click(css("td", text: "$2,000.00"))
  tab.press("delete")
  expect column_texts(tab, "price") == ["$100.00", "Add price"] and figures(tab)[0] == "$860.00"
}

test "a row's name, category and quantity are edited in place" {
  tab = open_sheet(small_house())
  edit_cell(tab, "Chair", "Radio")
  edit_cell(tab, "Furniture", "Electronics")
  edit_cell(tab, "6", "3")
  expect column_texts(tab, "name") == ["Radio", "Laptop"] and figures(tab)[0] == "$1,760.00"
}

test "a phone's card counts what's claimable as well as what's recoverable" {
  var sheet = small_house()
  add_receipt(edit sheet, 1, Receipt { date: in_days(-1), amount: 170, quantity: 2 })
  tab = open_sheet(sheet)
  tab.resize(360, 740)
  expect tab.is_visible("$289.68 first, $210.00 later")
}

test "copied cells have dollars and percents, as the grid shows them" {
  tab = open_sheet(small_house())
  tab.click(css("td", text: "$100.00"))
  for _ in 0..4 { tab.press("shift+right") }

  tab.press("ctrl+c")
  expect tab.copied() == "100\t40.0\t289.68\t0.00\t240.00\r\n"
}

// This is none for a cell that has no number yet.
fn number_in(cell: Str) -> Usd? {
  Usd.read(cell.replace("$", "").replace(",", "").replace("%", "").replace(" yr", ""))
}

test "every number that's copied from a drawn sheet is the one that its cell shows" {
  set_time_limit(5m)
  tab = open_sheet(small_house())
  fields = ["quantity", "age", "price", "wear", "first", "claimable", "recoverable"]
  for seed in 0..6 {
    var draw = Draw(seed)
    var sheet = draw.sheet()
    for item in copy sheet.items { sheet.update(Item { ..item, room: "Living room" }) }

    store_sheet(tab, sheet)
    tab.press_in(css("[role=grid]"), "ctrl+a")
    tab.press("ctrl+c")
    copied = tab.copied() else ""
    rows = copied.lines().map(row => row.split('\t').list().map(number_in))
    expect rows.size == sheet.items.size
    for at, field in fields {
      expect rows.map(row => row[at + 2]) == column_texts(tab, field).map(number_in)
    }
  }
}

fn filter_counts(tab: BrowserTab) -> List<Text> { tab.texts(css("[popover] label")) }

// These are the names in the grid, or on a phone's cards.
fn names_shown(tab: BrowserTab) -> List<Text> {
  tab.texts(css(".loss-grid td.cell-name, .row-card strong"))
}

test "No category finds a piano that has none, in a room, in the whole house and on a phone" {
  var sheet = living_room()
  sheet.add(Item { room: "Living room", name: "Piano", price: 6000 })
  tab = open_sheet(sheet)
  place = each("room", "house", "phone")
  if place == "house" { go_to_room(tab, "Whole house") }
  if place == "phone" { tab.resize(390, 800) }
  tab.click("Filter by Category")
  expect filter_counts(tab) == ["No category 1", "Furniture 2", "Electronics 1", "Jewelry 0"]
  tab.click(role(:checkbox, "No category"))
  expect names_shown(tab) == ["Piano"]
  tab.click(role(:checkbox, "Electronics"))
  expect names_shown(tab) == ["Television", "Piano"] and figures(tab)[0] == "$1,400.00"

  tab.press("escape")
  tab.click("Details of Piano")
  tab.type(css("#details-category"), "Furniture")
  tab.click("Done")
  tab.click(css(".grid-tools button", showing: "Category"))
  expect filter_counts(tab)[..2] == ["No category 0", "Furniture 3"]
  expect names_shown(tab) == ["Television"]
}

// A saved sheet can have any of these, and a row can name one that its policy doesn't have.
const odd_names: List<Text> = ["", "No category", "none", "Art", "art", " Art ", "a,b:c 100%"]

test "every row is found under exactly one of the filter's choices, which counts it" {
  set_time_limit(5m)
  tab = open_sheet(small_house())
  tab.click("Filter by Category")
  var rng = random.new(1)
  for _ in 0..5 {
    var sheet = Sheet()
    for category in odd_names {
      sheet.add(Item { room: "Living room", name: "Box {sheet.items.size}", category })
    }

    drawn = List.filled_by(5, _ => copy odd_names[rng.below(odd_names.size)])
    sheet.policy.categories = drawn.map(name => Category { name })
    store_sheet(tab, sheet)

    var expected: List<List<Item>> = [sheet.items.filter(item => not drawn.has(item.category))]
    for name in drawn {
      expected.push_unique(sheet.items.filter(item => item.category == name))
    }

    counts = filter_counts(tab).map(text => text.words().list().last()?.to_int() else -1)
    expect counts == expected.map(rows => Int(rows.size))
    for at, rows in expected {
      choice = css("[popover] label:nth-of-type({at + 1}) input")
      tab.click(choice)
      expect names_shown(tab) == rows.map(item => item.name)
      expect tab.count(css("td .missing", text: "Add category"))
        == if at == 0 { rows.size } else { 0 }
      tab.click(choice)
    }
  }
}
