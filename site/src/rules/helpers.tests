import time { Date }
import ./item { Item, Receipt, Tenths }
import ./ledger { PaidSum, Payment }
import ./policy { Category, Policy, Usd }
import ./receipts { add_receipt }
import ./requests { send_request }
import ./sheet { Sheet }

pub fn day(text: Str) -> Date { Date.parse(text) else panic("a test has a bad date") }

pub const today = day("2027-03-01")

pub const terms = Policy {
  deductible: 500,
  categories: [
    Category { name: "Furniture", yearly_wear: 10 },
    Category { name: "Electronics", yearly_wear: 20, limit: 1500 },
    Category { name: "Jewelry", yearly_wear: 0, limit: 1000 },
  ],
  fire_date: day("2027-01-01"),
  list_due: day("2027-03-11"),
  replace_by: day("2027-06-30"),
}

// Each is worth $60, and has $40 withheld.
pub const chairs = Item {
  id: 1,
  name: "Chair",
  category: "Furniture",
  quantity: 6,
  age: 4,
  price: 100,
}

// It's worth $1,200, and has $800 withheld, of which its category's limit leaves $300.
pub const television = Item { id: 2, name: "TV", category: "Electronics", age: 2, price: 2000 }
pub const ring = Item { id: 3, name: "Ring", category: "Jewelry", age: 9, price: 3000 }

// A row for a test to generate. Its small numbers keep it near the limits in `terms`.
pub data Drawn { category: u8, quantity: u8, tenths: u8?, cents: u16?, spent: u16? }

pub fn items_from(drawn: [Drawn]) -> List<Item> {
  List.filled_by(drawn.size, id => {
    row = drawn[id]
    var item = Item { id, name: "Thing", quantity: row.quantity % 5 + 1 }
    if terms.categories.get(row.category % 4) is some(category) { item.category = category.name }
    if row.tenths is some(tenths) { item.age = Tenths.units(tenths) }
    if row.cents is some(cents) { item.price = Usd.units(cents) }
    if row.spent is some(spent) {
      item.receipts.push(Receipt { date: today, amount: Usd.units(spent) })
    }

    item
  })
}

pub fn sheet_of(items: [Item]) -> Sheet {
  var sheet = Sheet()
  sheet.policy = terms
  for item in items { sheet.add(item) }

  sheet
}

// Nothing here is blank or due soon, and nothing holds a payment back but wear.
pub const easy_terms = Policy {
  deductible: 0,
  overall_limit: 50_000,
  categories: [
    Category { name: "Furniture", yearly_wear: 10 },
    Category { name: "Electronics", yearly_wear: 20 },
    Category { name: "Jewelry", yearly_wear: 0 },
  ],
  fire_date: day("2026-06-01"),
  is_list_sent: true,
  replace_by: day("2027-09-01"),
}

pub fn on_easy_terms(items: [Item]) -> Sheet {
  var sheet = Sheet()
  sheet.policy = easy_terms
  for item in items { sheet.add(Item { ..item, room: "Bedroom" }) }

  sheet
}

// The dresser's price is guessed as $1,000, of which $200 would be in the first payment.
pub const furniture: List<Item> = [
  Item { name: "Sofa", category: "Furniture", age: 9, price: 1000 },
  Item { name: "Bed", category: "Furniture", age: 2, price: 1200 },
  Item { name: "Desk", category: "Furniture", price: 400 },
  Item { name: "Dresser", category: "Furniture", age: 9 },
]

// The policy's deadline was 90 days ago. The television has $400 withheld, and had until yesterday.
pub fn overdue_with(other: Item) -> Sheet {
  var sheet =
    on_easy_terms([other, Item { ..television, price: 1000, extended_to: day("2027-02-28") }])
  sheet.policy.replace_by = day("2026-12-01")
  sheet
}

pub const tv_row = 1
pub const sofa_row = 2
pub const chair_row = 3

// The first payment is $1,400. The television has $400 withheld, the sofa $1,000, and a chair $50.
pub fn sent_claim() -> Sheet {
  var sheet = on_easy_terms([
    Item { name: "Television", category: "Electronics", age: 2, price: 1000 },
    Item { name: "Sofa", category: "Furniture", age: 5, price: 2000 },
    Item { ..chairs, age: 5 },
  ])

  (sheet.policy.deductible, sheet.policy.list_sent_on) = (500, day("2027-01-10"))
  sheet
}

pub fn receive(edit sheet: Sheet, amount: PaidSum) {
  sheet.ledger.add_payment(Payment { date: day("2027-02-01"), amount }, today)
}

// Adds a receipt for one of the row's things, at its listed price.
pub fn buy(edit sheet: Sheet, id: Int, on: Str = "2027-01-20") {
  amount = sheet.item(id)?.price else panic("the row has a price")
  add_receipt(edit sheet, id, Receipt { date: day(on), amount })
}

pub fn send(edit sheet: Sheet, on: Str = "2027-03-01") { send_request(edit sheet, day(on), today) }

// It has $450 not yet asked for, if at most $1,400 has been received.
pub fn with_two_receipts(received: PaidSum) -> Sheet {
  var sheet = sent_claim()
  receive(edit sheet, received)
  buy(edit sheet, tv_row)
  buy(edit sheet, chair_row)
  sheet
}
