import ./generators { Draw }
import ./model { last_day, plain_paid }
import ./policy { Dollars, Usd }
import ./samples { capped_policy, chairs, day, laptop, ring, sheet_of, today }

// Tries a receipt for one of the first row's things.
fn outcome(items: [Item], amount: Dollars, date: Date = today) -> Outcome {
  sheet = sheet_of(capped_policy, items)
  outcome_of(Receipt { date, amount }, sheet.items[0], sheet, today)
}

test "a receipt's worth is measured over the whole claim, and explained" {
  expect outcome([chairs, ring], 100) == Outcome { gain: 40_00, reason: :in_full }
  expect outcome([chairs, ring], 75) == Outcome { gain: 15_00, reason: :spent_less }
  expect outcome([chairs, ring], 500) == Outcome { gain: 40_00, reason: :spent_more }
  expect outcome([laptop], 2000) == Outcome { gain: 300_00, reason: :limited }
  expect outcome([chairs], 100) == Outcome { gain: 0, reason: :under_deductible }
  expect outcome([ring], 3000) == Outcome { gain: 0, reason: :not_worn }
  expect outcome([laptop], 2000, date: day("2027-07-01")) == Outcome { gain: 0, reason: :late }
  expect outcome([laptop], 2000, date: day("2026-07-01")).reason == :before_fire
  expect outcome([Item { ..chairs, price: none }], 100) == Outcome { gain: 0, reason: :not_counted }
}

test "a receipt is explained by what a value leaves withheld, even if its wear shows as 0%" {
  expect outcome([Item { ..chairs, agreed_value: 599.76 }], 100)
    == Outcome { gain: 4, reason: :in_full }
  expect outcome([Item { ..chairs, agreed_value: each(600, 700) }], 100)
    == Outcome { gain: 0, reason: :not_worn }
}

test "a row takes receipts for no more things than it has" {
  var sheet = sheet_of(capped_policy, [chairs])
  receipt = Receipt { date: today, amount: 300, quantity: 3 }
  for _ in 0..3 { add_receipt(edit sheet, 1, receipt) }

  expect sheet.items[0].receipts.size == 2
  remove_receipt(edit sheet, 1, receipt)
  expect sheet.items[0].receipts.size == 1
}

test "removing a receipt leaves the row's others" {
  var sheet = sheet_of(capped_policy, [chairs])
  receipts = [70, 80, 90].map(dollars => Receipt { date: today, amount: Usd.units(dollars * 100) })
  for receipt in receipts { add_receipt(edit sheet, 1, receipt) }

  remove_receipt(edit sheet, 1, receipts[1])
  remove_receipt(edit sheet, 1, receipts[1])
  expect sheet.items[0].receipts == [receipts[0], receipts[2]]
}

test "the reason says so when the policy or the row is why nothing is paid" {
  var sheet = sheet_of(capped_policy, [chairs, ring])
  receipt = Receipt { date: today, amount: 200, quantity: 2 }
  expect outcome_of(receipt, sheet.items[0], sheet, today)
    == Outcome { gain: 80_00, reason: :in_full }
  sheet.policy.overall_limit = 900
  expect outcome_of(receipt, sheet.items[0], sheet, today)
    == Outcome { gain: 40_00, reason: :limited }
  sheet.policy.pays_replacement = false
  expect outcome_of(receipt, sheet.items[0], sheet, today)
    == Outcome { gain: 0, reason: :cash_value }
  expect outcome([Item { ..chairs, category: "" }], 100)
    == Outcome { gain: 0, reason: :not_counted }
}

test "a receipt is worth what a plain model gains once it's added" (seed: Int) {
  var draw = Draw(seed)
  sheet = draw.sheet()
  before = plain_paid(sheet.items, sheet.policy, today)
  for item in sheet.items {
    receipt = draw.receipt(item)
    if receipt.quantity > item.count_to_replace(sheet.policy) { continue }
    var added = copy sheet
    add_receipt(edit added, item.id, receipt)
    after = plain_paid(added.items, sheet.policy, today)
    expect outcome_of(receipt, item, sheet, today).gain == after.claimable - before.claimable
    expect after.first == before.first

    // The total rises only when a receipt from before the deadline is entered after it.
    if after.total() > before.total() {
      expect last_day(item, sheet.policy) is some(last) and receipt.date <= last < today
    }
  }
}
