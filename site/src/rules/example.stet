// A made-up family's sheet, part of the way through their claim. Its dates follow today's.
import time { Date }
import ./item { Item, Quantity, Receipt, Years }
import ./ledger { Payment }
import ./policy { Dollars, Policy }
import ./sheet { Sheet }

pub fn example_sheet(today: Date) -> Sheet {
  var sheet = Sheet()
  sheet.policy = example_policy(today)
  advance = Payment { date: today.plus_days(-44) else today, amount: 5000, note: "Advance" }
  sheet.ledger.add_payment(advance, today)
  for item in belongings {
    sheet.add(Item { ..item, receipts: receipts_for(item.name, today) })
  }

  sheet
}

fn example_policy(today: Date) -> Policy {
  var policy = Policy {
    family: "The Okafor family",
    claim_number: "HF-20418",
    deductible: 1000,
    overall_limit: 75_000,
    fire_date: today.plus_days(-48),
    list_due: today.plus_days(12),
    replace_by: today.plus_days(132),
  }

  for edit category in policy.categories { category.limit = limit_for(category.name) }

  policy
}

table limit_for(category: Str) -> Dollars? {
  "Jewelry"        => 1500
  "Work equipment" => 2500
  "Electronics"    => 5000
  else             => none
}

fn receipts_for(name: Str, today: Date) -> List<Receipt> {
  match name {
    "Queen mattress" => [
      Receipt { date: today.plus_days(-30) else today, amount: 1100, store: "Sleep Shop" },
    ]
    "Winter coat" => [
      Receipt {
        date: today.plus_days(-41) else today,
        amount: 340,
        quantity: 2,
        store: "Northway",
      },
    ]
    "Laptop" => [
      Receipt { date: today.plus_days(-9) else today, amount: 1149, store: "Circuit Barn" },
    ]
    else => []
  }
}

fn row(
  room: Str,
  name: Str,
  category: Str,
  quantity: Quantity,
  age: Years?,
  price: Dollars?,
) -> Item {
  Item { room, name, category, quantity, age, price }
}

const belongings: List<Item> = [
  row("Living room", "Sectional sofa", "Furniture", 1, 5, 2400),
  row("Living room", "Television, 65 inch", "Electronics", 1, 3, 899),
  row("Living room", "Upright piano", "Sports and hobbies", 1, none, 4200),
  row("Living room", "Wool rug, 8 by 10", "Household", 1, 4, 650),
  row("Living room", "Bookcase", "Furniture", 2, 8, 229),
  row("Living room", "Hardcover books", "Books and toys", 60, 5, 24),
  row("Living room", "Coffee table", "Furniture", 1, 5, none),
  row("Kitchen", "Refrigerator", "Appliances", 1, 6, 1850),
  row("Kitchen", "Dining table", "Furniture", 1, 9, 1100),
  row("Kitchen", "Dining chair", "Furniture", 6, 9, 135),
  row("Kitchen", "Pots and pans", "Kitchenware", 1, 4, 380),
  row("Kitchen", "Stand mixer", "Appliances", 1, 2, 429.99),
  row("Kitchen", "Grandma's china", "", 1, 40, 900),
  row("Bedroom", "Queen mattress", "Furniture", 1, 6, 1100),
  row("Bedroom", "Dresser", "Furniture", 2, 12, 640),
  row("Bedroom", "Winter coat", "Clothing", 4, 2, 180),
  row("Bedroom", "Jeans", "Clothing", 12, 1.5, 55),
  row("Bedroom", "Engagement ring", "Jewelry", 1, 14, 3200),
  row("Bedroom", "Sheet set", "Bedding and towels", 3, none, 70),
  row("Ada's room", "Twin bed", "Furniture", 1, 3, 480),
  row("Ada's room", "Building block sets", "Books and toys", 9, 2, 45),
  row("Ada's room", "Tablet", "Electronics", 1, 1, 329),
  row("Office", "Laptop", "Electronics", 1, 2.5, 1299),
  row("Office", "Camera and lenses", "Work equipment", 1, 2, 3100),
  row("Office", "Desk", "Furniture", 1, 4, 520),
  row("Garage", "Bicycle", "Sports and hobbies", 3, 4, 560),
  row("Garage", "Lawn mower", "Tools", 1, 7, 449),
  row("Garage", "Cordless drill", "Tools", 1, 3, 159),
]
