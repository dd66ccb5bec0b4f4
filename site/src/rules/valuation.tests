import ./helpers { chairs, day, ring, terms, today }
import ./item { Quantity }
import ./policy { Dollars }

fn owed(item: Item) -> Amounts { owed_for(item, terms, today) }

fn chairs_replaced(quantity: Quantity, amount: Dollars, date: Str = "2027-02-01") -> Item {
  Item { ..chairs, receipts: [Receipt { date: day(date), amount, quantity }] }
}

test "wear grows with age, up to the policy's most" {
  expect owed(chairs) == Amounts { first: 360_00, recoverable: 240_00 }
  expect owed(Item { ..chairs, age: 0.5 }).first == 570_00
  expect owed(Item { ..chairs, age: 40 }).first == 120_00
  expect owed(Item { ..chairs, agreed_wear: 90 }).first == 60_00
}

expect after_wear(1, 500) == 1 and after_wear(1, 501) == 0

test "a blank counts for as little as it could turn out to be" {
  expect owed(Item { ..chairs, age: none }).first == 120_00
  expect owed(Item { ..ring, age: none }).first == 3000_00
  expect owed(Item { ..chairs, price: none }) == Amounts {}
  expect owed(Item { ..chairs, category: "" }) == Amounts {}
}

test "a receipt releases what was spent over the worn value, up to the listed price" {
  expect owed(chairs_replaced(2, 200))
    == Amounts { first: 360_00, claimable: 80_00, recoverable: 160_00 }
  expect owed(chairs_replaced(2, 150))
    == Amounts { first: 360_00, claimable: 30_00, recoverable: 160_00 }
  expect owed(chairs_replaced(2, 900)).claimable == 80_00
  expect owed(chairs_replaced(6, 100)) == Amounts { first: 360_00 }
}

test "a receipt for more things than the row has counts only in part" {
  expect owed(Item { ..chairs_replaced(4, 320), quantity: 1 })
    == Amounts { first: 60_00, claimable: 20_00 }
}

test "a receipt counts from the day of the fire through the deadline" {
  expect owed(chairs_replaced(1, 100, date: "2026-12-31")).claimable == 0
  expect owed(chairs_replaced(1, 100, date: "2027-01-01")).claimable == 40_00
  expect owed(chairs_replaced(1, 100, date: "2027-06-30")).claimable == 40_00
  expect owed(chairs_replaced(1, 100, date: "2027-07-01")).claimable == 0
}

test "withheld money lapses after the deadline, unless the row has an extension" {
  expect owed_for(chairs, terms, day("2027-06-30")).recoverable == 240_00
  expect owed_for(chairs, terms, day("2027-07-01")).recoverable == 0
  extended = Item { ..chairs, extended_to: day("9999-12-31") }
  expect owed_for(extended, terms, day("2027-07-01")).recoverable == 240_00
  expect owed(Item { ..chairs, extended_to: day("2027-01-02") }).recoverable == 240_00
}

test "a cash value policy withholds nothing" {
  cash_value = Policy { ..terms, pays_replacement: false }
  expect owed_for(chairs_replaced(2, 200), cash_value, today) == Amounts { first: 360_00 }
}
