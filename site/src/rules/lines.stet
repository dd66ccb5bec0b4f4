// A row with its figures, flattened into the columns of a grid.
import fields
import ./amounts { Amounts }
import ./estimate { Row }
import ./item { Item, Quantity, Years }
import ./policy { Policy }
import ./sheet { Sheet }
import ./typed_sum { TypedSum, as_typed }
import ./valuation { wear_of }

// The computed sums are in cents, and are none while the row lacks what they need.
pub data Line {
  id: Int,
  name: Text,
  room: Text,
  category: Text,
  quantity: Quantity?,
  age: Years?,
  price: TypedSum?,
  wear: Int?,
  cost: Int?,
  first: Int?,
  claimable: Int?,
  recoverable: Int?,
  replaced: Int,
}

pub Line is fields.Fields { writes_null = true }

// `rows` has to be from this sheet's estimate.
pub fn lines_of(sheet: Sheet, rows: Map<Int, Row>) -> List<Line> {
  // Incomplete rows stay visible: every item has a line.
  claim result.map(line => line.id) == sheet.items.map(item => item.id)

  sheet.items.map(item => {
    row = rows.get(item.id) else panic("an estimate has every row")
    line_of(item, row.paid, sheet.policy)
  })
}

fn line_of(item: Item, paid: Amounts, policy: Policy) -> Line {
  wear = wear_of(item, policy)
  is_counted = wear is not none and item.price is not none
  Line {
    id: item.id,
    name: item.name,
    room: item.room,
    category: item.category,
    quantity: item.quantity,
    age: item.age,
    price: as_typed(item.price),
    wear,
    cost: only_if(item.price is not none, item.cost()),
    first: only_if(is_counted, paid.first),
    claimable: only_if(is_counted, paid.claimable),
    recoverable: only_if(is_counted, paid.recoverable),
    replaced: item.quantity - item.count_without_receipt(),
  }
}

fn only_if(is_known: Bool, cents: Int) -> Int? {
  if is_known { cents } else { none }
}

// Keeps only the `edited` fields of a line, since another tab may have changed the others.
pub fn store_line(edit sheet: Sheet, line: Line, edited: [Text]) {
  var item = sheet.item(line.id) else return
  if edited.has("name") { item.name = line.name.trim() }
  if edited.has("category") { item.category = line.category }
  if edited.has("quantity") { item.quantity = line.quantity else 1 }
  if edited.has("age") { item.age = line.age }
  if edited.has("price") { item.price = line.price?.dollars }
  sheet.update(item)
}
