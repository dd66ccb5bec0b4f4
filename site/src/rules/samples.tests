// The tests share two households. In the small house, category limits hold money back. In the
// living room, only wear and the deductible do. Tests that need other rows use `sheet_of`.
import time { Date }
import ./item { Item, Receipt }
import ./ledger { PaidSum, Payment }
import ./policy { Category, Policy }
import ./receipts { add_receipt }
import ./requests { send_request }
import ./sheet { Sheet }

pub fn day(text: Str) -> Date { Date.parse(text) else panic("a test has a bad date") }

// A page test's clock starts on this day too.
pub const today = day("2027-03-01")

// A row that names no room goes in the living room, which is the one that the page opens on.
pub fn sheet_of(policy: Policy, items: [Item]) -> Sheet {
  var sheet = Sheet()
  sheet.policy = policy
  for item in items {
    sheet.add(Item { ..item, room: if item.room.is_empty() { "Living room" } else { item.room } })
  }

  sheet
}

// Two of its categories have limits, and its list is due in 10 days.
pub const capped_policy = Policy {
  deductible: 500,
  overall_limit: 50_000,
  categories: [
    Category { name: "Furniture", yearly_wear: 10 },
    Category { name: "Electronics", yearly_wear: 20, limit: 1500 },
    Category { name: "Jewelry", yearly_wear: 0, limit: 1000 },
  ],
  fire_date: day("2027-01-01"),
  list_due: day("2027-03-11"),
  replace_by: day("2027-06-30"),
}

// Each is worth $60, and has $40 withheld.
pub const chairs = Item {
  id: 1,
  name: "Chair",
  category: "Furniture",
  quantity: 6,
  age: 4,
  price: 100,
}

// It's worth $1,200, and has $800 withheld, of which the limit on electronics leaves $300.
pub const laptop = Item { id: 2, name: "Laptop", category: "Electronics", age: 2, price: 2000 }
pub const ring = Item { id: 3, name: "Ring", category: "Jewelry", age: 9, price: 3000 }

// The first payment is $2,060, and $540 is recoverable, out of $5,600.
pub fn small_house() -> Sheet {
  sheet_of(capped_policy, [chairs, laptop, Item { ..ring, room: "Bedroom" }])
}

// Nothing here is due soon, and nothing holds a payment back but wear.
pub const easy_policy = Policy {
  deductible: 0,
  overall_limit: 50_000,
  categories: [
    Category { name: "Furniture", yearly_wear: 10 },
    Category { name: "Electronics", yearly_wear: 20 },
    Category { name: "Jewelry", yearly_wear: 0 },
  ],
  fire_date: day("2026-06-01"),
  is_list_sent: true,
  replace_by: day("2027-09-01"),
}

// It's worth $600, and has $400 withheld.
pub const television = Item { name: "Television", category: "Electronics", age: 2, price: 1000 }

// These are the ids of the living room's rows.
pub const television_id = 1
pub const sofa_id = 2
pub const chairs_id = 3

// The first payment is $1,400, and $1,700 is recoverable: $400 on the television, $1,000 on the
// sofa, and $50 on each chair.
pub fn living_room() -> Sheet {
  sheet_of(Policy { ..easy_policy, deductible: 500, list_sent_on: day("2027-01-10") }, [
    television,
    Item { name: "Sofa", category: "Furniture", age: 5, price: 2000 },
    Item { ..chairs, age: 5 },
  ])
}

pub fn receive(edit sheet: Sheet, amount: PaidSum) {
  sheet.ledger.add_payment(Payment { date: day("2027-02-01"), amount }, today)
}

// Adds a receipt for one of the row's things, at its listed price.
pub fn buy(edit sheet: Sheet, id: Int, on: Str = "2027-01-20") {
  amount = sheet.item(id)?.price else panic("the row has a price")
  add_receipt(edit sheet, id, Receipt { date: day(on), amount })
}

pub fn send(edit sheet: Sheet, on: Str = "2027-03-01") { send_request(edit sheet, day(on), today) }

// This is the living room with $450 not yet asked for, if at most $1,400 has been received.
pub fn with_two_receipts(received: PaidSum) -> Sheet {
  var sheet = living_room()
  receive(edit sheet, received)
  buy(edit sheet, television_id)
  buy(edit sheet, chairs_id)
  sheet
}

// The dresser's price is guessed as $1,000, of which $200 would be in the first payment.
pub const furniture: List<Item> = [
  Item { name: "Sofa", category: "Furniture", age: 9, price: 1000 },
  Item { name: "Bed", category: "Furniture", age: 2, price: 1200 },
  Item { name: "Desk", category: "Furniture", price: 400 },
  Item { name: "Dresser", category: "Furniture", age: 9 },
]

// The policy's deadline was 90 days ago, but the television had until yesterday.
pub fn overdue_with(other: Item) -> Sheet {
  overdue = Policy { ..easy_policy, replace_by: day("2026-12-01") }
  sheet_of(overdue, [other, Item { ..television, extended_to: day("2027-02-28") }])
}
