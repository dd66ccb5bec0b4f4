import ./estimate { estimate }
import ./generators { Draw }
import ./item { Item, Tenths }
import ./lines { by_room, lines_of }
import ./model { plain_paid }
import ./samples { capped_policy, chairs, sheet_of, today }
import ./sheet { Sheet }

// The columns are found by their headings, as a reader would find them.
data Exported {
  room: Text,
  name: Text,
  category: Text,
  quantity: Int,
  age: Tenths?,
  price: Usd?,
  cost: Usd?,
  wear: Tenths?,
  first: Usd?,
  claimable: Usd?,
  recoverable: Usd?,
  replaced: Int,
}

Exported is csv.Csv {
  room as "Room"
  name as "Item"
  category as "Category"
  quantity as "Quantity"
  age as "Age in years"
  price as "Price each"
  cost as "Cost new"
  wear as "Wear %"
  first as "First payment"
  claimable as "Claimable"
  recoverable as "Recoverable"
  replaced as "Replaced"
}

fn read_back(sheet: Sheet) -> List<Exported> {
  lines = lines_of(sheet, estimate(sheet.items, sheet.policy, today).rows())
  csv.decode<Exported>(to_csv(by_room(lines, sheet.rooms)), ',')
}

test "the file has every row as it was typed, and its columns add up to a plain model" (seed: Int) {
  var draw = Draw(seed)
  sheet = draw.sheet()
  rows = read_back(sheet)
  items = sheet.rooms.flat_map(room => sheet.items.filter(item => item.room == room))
  expect rows.size == items.size
  for at, item in items {
    row = rows[at]
    expect (row.room, row.name, row.category) == (item.room, item.name, item.category)
    expect row.quantity == item.quantity and row.age == item.age and row.price == item.price
    expect row.cost == item.price.map(price => Usd.units(price.units * item.quantity))
  }

  paid = plain_paid(sheet.items, sheet.policy, today)
  expect rows.sum(row => row.first?.units else 0) == paid.first
  expect rows.sum(row => row.claimable?.units else 0) == paid.claimable
  expect rows.sum(row => row.recoverable?.units else 0) == paid.recoverable
}

test "an odd name stays in its cell, and can't run as a formula" {
  names: List<Text> = ["TV, 65\"", "Crêpe\npan", "=1+1"]
  rows = read_back(sheet_of(capped_policy, names.map(name => Item { ..chairs, name })))
  expect rows.map(row => row.name) == ["TV, 65\"", "Crêpe\npan", "'=1+1"]
}

expect to_csv([]).starts_with("\u{feff}")
