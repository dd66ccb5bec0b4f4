import time { Date }
import ./item { Item }
import ./policy { Category, Policy }

pub fn day(text: Str) -> Date { Date.parse(text) else panic("a test has a bad date") }

pub const today = day("2027-03-01")

pub const terms = Policy {
  deductible: 500,
  categories: [
    Category { name: "Furniture", yearly_wear: 10 },
    Category { name: "Electronics", yearly_wear: 20, limit: 1500 },
    Category { name: "Jewelry", yearly_wear: 0, limit: 1000 },
  ],
  fire_date: day("2027-01-01"),
  list_due: day("2027-03-11"),
  replace_by: day("2027-06-30"),
}

// Each is worth $60, and has $40 withheld.
pub const chairs = Item {
  id: 1,
  name: "Chair",
  category: "Furniture",
  quantity: 6,
  age: 4,
  price: 100,
}

// It's worth $1,200, and has $800 withheld, of which its category's limit leaves $300.
pub const television = Item { id: 2, name: "TV", category: "Electronics", age: 2, price: 2000 }
pub const ring = Item { id: 3, name: "Ring", category: "Jewelry", age: 9, price: 3000 }
