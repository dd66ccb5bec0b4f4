import ./item { Quantity }
import ./policy { Dollars }
import ./samples { capped_policy, chairs, day, ring, today }

fn owed(item: Item) -> Amounts { owed_for(item, capped_policy, today) }

fn chairs_replaced(quantity: Quantity, amount: Dollars, date: Str = "2027-02-01") -> Item {
  Item { ..chairs, receipts: [Receipt { date: day(date), amount, quantity }] }
}

test "wear grows with age, up to the policy's most" {
  expect owed(chairs) == Amounts { first: 360_00, recoverable: 240_00 }
  expect owed(Item { ..chairs, age: 0.5 }).first == 570_00
  expect owed(Item { ..chairs, age: 40 }).first == 120_00
  expect owed(Item { ..chairs, agreed_wear: 90 }).first == 60_00
}

expect after_wear(1, 500) == 1 and after_wear(1, 501) == 0

test "a blank counts for as little as it could turn out to be" {
  expect owed(Item { ..chairs, age: none }).first == 120_00
  expect owed(Item { ..ring, age: none }).first == 3000_00
  expect owed(Item { ..chairs, price: none }) == Amounts {}
  expect owed(Item { ..chairs, category: "" }) == Amounts {}
}

test "a receipt releases what was spent over the worn value, up to the listed price" {
  expect owed(chairs_replaced(2, 200))
    == Amounts { first: 360_00, claimable: 80_00, recoverable: 160_00 }
  expect owed(chairs_replaced(2, 150))
    == Amounts { first: 360_00, claimable: 30_00, recoverable: 160_00 }
  expect owed(chairs_replaced(2, 900)).claimable == 80_00
  expect owed(chairs_replaced(6, 100)) == Amounts { first: 360_00 }
}

test "a receipt for more things than the row has counts only in part" {
  expect owed(Item { ..chairs_replaced(4, 320), quantity: 1 })
    == Amounts { first: 60_00, claimable: 20_00 }
}

test "a receipt counts from the day of the fire through the deadline" {
  expect owed(chairs_replaced(1, 100, date: "2026-12-31")).claimable == 0
  expect owed(chairs_replaced(1, 100, date: "2027-01-01")).claimable == 40_00
  expect owed(chairs_replaced(1, 100, date: "2027-06-30")).claimable == 40_00
  expect owed(chairs_replaced(1, 100, date: "2027-07-01")).claimable == 0
}

test "withheld money lapses after the deadline, unless the row has an extension" {
  expect owed_for(chairs, capped_policy, day("2027-06-30")).recoverable == 240_00
  expect owed_for(chairs, capped_policy, day("2027-07-01")).recoverable == 0
  extended = Item { ..chairs, extended_to: day("9999-12-31") }
  expect owed_for(extended, capped_policy, day("2027-07-01")).recoverable == 240_00
  expect owed(Item { ..chairs, extended_to: day("2027-01-02") }).recoverable == 240_00
}

test "a cash value policy withholds nothing" {
  cash_value = Policy { ..capped_policy, pays_replacement: false }
  expect owed_for(chairs_replaced(2, 200), cash_value, today) == Amounts { first: 360_00 }
}

fn chairs_valued(value: Dollars, spent: [Dollars] = []) -> Item {
  Item {
    ..chairs,
    agreed_value: value,
    receipts: spent.map(amount => Receipt { date: today, amount }),
  }
}

test "the adjuster's value takes the place of wear, even beyond the policy's most" {
  expect owed(chairs_valued(420)) == Amounts { first: 420_00, recoverable: 180_00 }
  expect owed(chairs_valued(0)) == Amounts { recoverable: 600_00 }
  expect owed(Item { ..chairs_valued(420), category: "" }) == Amounts {}
}

test "the adjuster's value counts only up to the row's cost" {
  expect owed(chairs_valued(each(600, 600.01, 99_999_999), spent: [150]))
    == Amounts { first: 600_00 }
  expect owed(Item { ..chairs_valued(420), price: each(none, some(0)) }) == Amounts {}
}

test "wear is the percent that the adjuster's value comes to, to the nearest tenth" {
  values: List<Dollars> = [0, 340, 200, 599.70, 599.71, 600, 601]
  expect values.map(value => wear_of(chairs_valued(value), capped_policy))
    == [1000, 433, 667, 1, 0, 0, 0]
  expect wear_of(Item { ..chairs_valued(each(0, 420)), price: 0 }, capped_policy) == 0
  expect wear_of(Item { ..chairs_valued(420), price: none }, capped_policy) is none
}

test "a value that doesn't divide among the row's things loses no cent" {
  // Each chair is worth a sixth of $100, so it has $83.33 and a third withheld.
  for bought, claimable in [0, 83_33, 166_67, 250_00, 333_33, 416_67, 500_00] {
    expect owed(chairs_valued(100, spent: List.filled(bought, 100)))
      == Amounts { first: 100_00, claimable, recoverable: 500_00 - claimable }
  }
}

test "the order of a valued row's receipts doesn't move a cent" {
  expect owed(chairs_valued(100, spent: each([10, 100, 50], [100, 50, 10], [50, 10, 100])))
    == Amounts { first: 100_00, claimable: 116_67, recoverable: 250_00 }
}

test "the largest row that can be typed doesn't overflow with a value and receipts" {
  receipts = [9998, 1].map(quantity => Receipt { date: today, amount: 99_999_999, quantity })
  largest = Item { ..chairs_valued(0), quantity: 9999, price: 99_999_999 }
  expect owed(largest) == Amounts { recoverable: 9999 * 99_999_999_00 }
  expect owed(Item { ..largest, receipts }) == Amounts { claimable: 2 * 99_999_999_00 }
  expect owed(Item { ..largest, agreed_value: 99_999_999, receipts })
    == Amounts { first: 99_999_999_00, claimable: 99_999_999_00 }
  expect wear_of(Item { ..largest, agreed_value: 0.01 }, capped_policy) == 1000
}
