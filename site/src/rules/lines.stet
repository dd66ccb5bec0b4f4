// A row with its figures, flattened into the columns of a grid.
import fields
import time { Date }
import ./amounts { Amounts, Stage }
import ./estimate {
  Estimate, Row, counts_each_row_once, estimate, finds_every_row, share_of, shares_add_up,
}
import ./item { Item, Quantity, Tenths, Years }
import ./policy { Policy, Usd }
import ./sheet { Sheet }
import ./typed_sum { TypedSum, as_typed }
import ./valuation { wear_of }
import ./wording

part proofs/lines

// The grid copies these fields as they are, so each is in the units that its cell shows. The
// computed ones are none while the row lacks what they need.
pub data Line {
  id: Int,
  name: Text,
  room: Text,
  category: Text,     // It's as the row names it, even if the policy has no such category.
  filed_under: Text,  // This is the `filter_value` of the category that it counts under.
  quantity: Quantity?,
  age: Years?,
  price: TypedSum?,
  wear: Tenths?,
  cost: Usd?,
  first: Usd?,
  claimable: Usd?,
  recoverable: Usd?,
  replaced: Int,
}

pub Line is fields.Fields { writes_null = true }

pub fn Line.has_category(self) -> Bool { @filed_under != filter_value(none) }

// What the Category filter knows a category by, or the lack of one. The filter can't match a blank,
// so the lack is "none". A name gets brackets, so that even "none" or "" is told apart from that.
pub fn filter_value(category: Text?) -> Text {
  claim not result.is_empty()

  "[{category else return "none"}]"
}

// No row is under two of the filter's choices, whatever the categories are called.
pub proof fn filter_values_differ(one: Text?, other: Text?) {
  claim (filter_value(one) == filter_value(other)) == (one == other)
}

// True if the line has just what was typed for `item`, and `paid` unless it can't be counted yet.
pub spec fn Line.shows(self, item: Item, paid: Amounts, policy: Policy) -> Bool {
  is_placed = policy.find_category(item.category) is not none
  is_counted = is_placed and item.price is not none
  @id == item.id
    and @name == item.name
    and @room == item.room
    and @category == item.category
    and @has_category() == is_placed
    and @filed_under == filter_value(if is_placed { item.category } else { none })
    and @quantity == item.quantity
    and @age == item.age
    and @price?.dollars == item.price
    and @wear?.units == wear_of(item, policy)
    and @replaced == min(wording.bought_since_fire(item, policy), item.quantity)
    and (if item.price is some(price) {
      @cost?.units == price.units * item.quantity
    } else {
      @cost is none
    })
    and if is_counted {
      @first?.units == paid.first
        and @claimable?.units == paid.claimable
        and @recoverable?.units == paid.recoverable
    } else {
      @first is none and @claimable is none and @recoverable is none
    }
}

pub spec fn are_lines_of(lines: [Line], sheet: Sheet, rows: Map<Int, Row>) -> Bool {
  lines.size == sheet.items.size and every at, item in sheet.items {
    rows.get(item.id) is some(row) and lines[at].shows(item, row.paid, sheet.policy)
  }
}

// `rows` has to be from this sheet's estimate.
pub fn lines_of(sheet: Sheet, rows: Map<Int, Row>) -> List<Line> {
  // Incomplete rows stay visible: every item has a line.
  claim result.map(line => line.id) == sheet.items.map(item => item.id)
  claim are_lines_of(result, sheet, rows)

  sheet.items.map(item => {
    row = rows.get(item.id) else panic("an estimate has every row")
    line_of(item, row.paid, sheet.policy)
  })
}

// A sheet's estimate has figures for every one of its rows, and they're that row's own.
pub proof fn every_row_has_figures(sheet: Sheet, today: Date) {
  claim if estimate(sheet.items, sheet.policy, today) returns found and found.rows() returns rows {
    found.is_indexed_by(rows) and every item in sheet.items {
      rows.get(item.id) is some(row)
        and row.item == item
        and wording.is_due(row.owed, item, sheet.policy, today)
    }
  }

  if estimate(sheet.items, sheet.policy, today) returns found and found.rows() returns rows {
    counts_each_row_once(found, sheet.items, sheet.policy, today)
    prove every item in sheet.items {
      rows.get(item.id) is some(row)
        and row.item == item
        and wording.is_due(row.owed, item, sheet.policy, today)
    } by {
      finds_every_row(found, rows, item, sheet.items, sheet.policy, today)
    }
  }
}

// Each column of the grid and the spreadsheet adds up to its total at the top of the page.
pub proof fn the_grid_adds_up(sheet: Sheet, today: Date) {
  claim if estimate(sheet.items, sheet.policy, today) returns found
      and found.rows() returns rows
      and lines_of(sheet, rows) returns lines {
    lines.sum(line => line.first?.units else 0) == found.paid.first
      and lines.sum(line => line.claimable?.units else 0) == found.paid.claimable
      and lines.sum(line => line.recoverable?.units else 0) == found.paid.recoverable
  }

  if estimate(sheet.items, sheet.policy, today) returns found
      and found.rows() returns rows
      and lines_of(sheet, rows) returns lines {
    columns_add_up(lines, sheet, found, rows, today)
  }
}

// None stands for the whole house.
pub fn in_room(lines: [Line], room: Text?) -> List<Line> {
  claim if room is some(name) {
    result == lines.filter(line => line.room == name)
  } else {
    result == lines
  }

  lines.filter(line => room is none or room == line.room)
}

// The order of the spreadsheet and the printed list.
pub fn by_room(lines: [Line], rooms: [Text]) -> List<Line> {
  claim is_permutation(result, lines)

  lines.sorted_by(line => rooms.find(line.room) else 0)
}

fn line_of(item: Item, paid: Amounts, policy: Policy) -> Line {
  claim result.shows(item, paid, policy)

  has_category = policy.find_category(item.category) is not none
  is_counted = has_category and item.price is not none
  Line {
    id: item.id,
    name: item.name,
    room: item.room,
    category: item.category,
    filed_under: filter_value(if has_category { item.category } else { none }),
    quantity: item.quantity,
    age: item.age,
    price: as_typed(item.price),
    wear: wear_of(item, policy).map(tenths => Tenths.units(tenths)),
    cost: only_if(item.price is not none, item.cost()),
    first: only_if(is_counted, paid.first),
    claimable: only_if(is_counted, paid.claimable),
    recoverable: only_if(is_counted, paid.recoverable),
    replaced: item.quantity - item.count_to_replace(policy),
  }
}

fn only_if(is_known: Bool, cents: Int) -> Usd? {
  if is_known { Usd.units(cents) } else { none }
}

// Keeps only the `edited` fields of a line, since another tab may have changed the others.
pub fn store_line(edit sheet: Sheet, line: Line, edited: [Text]) {
  // An edit in the grid can't touch another row, or this one's receipts and agreements.
  claim sheet.items.size == old sheet.items.size and sheet.policy == old sheet.policy
  claim sheet.ledger == old sheet.ledger
  claim every at, item in old sheet.items {
    sheet.items[at]
      == if item.id != line.id {
        item
      } else {
        Item {
          ..item,
          name: if edited.has("name") { line.name.trim() } else { item.name },
          category: if edited.has("category") { line.category } else { item.category },
          quantity: if edited.has("quantity") { line.quantity else 1 } else { item.quantity },
          age: if edited.has("age") { line.age } else { item.age },
          price: if edited.has("price") { line.price?.dollars } else { item.price },
        }
      }
  }

  var item = sheet.item(line.id) else return
  if edited.has("name") { item.name = line.name.trim() }
  if edited.has("category") { item.category = line.category }
  if edited.has("quantity") { item.quantity = line.quantity else 1 }
  if edited.has("age") { item.age = line.age }
  if edited.has("price") { item.price = line.price?.dollars }
  sheet.update(item)
}
