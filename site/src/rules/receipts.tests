import ./helpers { chairs, day, ring, sheet_of, television, today }
import ./policy { Dollars }

// Tries a receipt for one of the first row's things.
fn outcome(items: [Item], amount: Dollars, date: Date = today) -> Outcome {
  sheet = sheet_of(items)
  outcome_of(Receipt { date, amount }, sheet.items[0], sheet, today)
}

test "a receipt's worth is measured over the whole claim, and explained" {
  expect outcome([chairs, ring], 100) == Outcome { gain: 40_00, reason: :in_full }
  expect outcome([chairs, ring], 75) == Outcome { gain: 15_00, reason: :spent_less }
  expect outcome([chairs, ring], 500) == Outcome { gain: 40_00, reason: :spent_more }
  expect outcome([television], 2000) == Outcome { gain: 300_00, reason: :limited }
  expect outcome([chairs], 100) == Outcome { gain: 0, reason: :under_deductible }
  expect outcome([ring], 3000) == Outcome { gain: 0, reason: :not_worn }
  expect outcome([television], 2000, date: day("2027-07-01")) == Outcome { gain: 0, reason: :late }
  expect outcome([television], 2000, date: day("2026-07-01")).reason == :before_fire
  expect outcome([Item { ..chairs, price: none }], 100) == Outcome { gain: 0, reason: :not_counted }
}

test "a row takes receipts for no more things than it has" {
  var sheet = sheet_of([chairs])
  receipt = Receipt { date: today, amount: 300, quantity: 3 }
  for _ in 0..3 { add_receipt(edit sheet, 1, receipt) }

  expect sheet.items[0].receipts.size == 2
  remove_receipt(edit sheet, 1, receipt)
  expect sheet.items[0].receipts.size == 1
}
