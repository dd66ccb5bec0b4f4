import random
import ./generators { Draw, GeneratedRow, items_from }
import ./item { Receipt }
import ./model { plain_owed, plain_paid }
import ./policy { Usd }
import ./samples { capped_policy, chairs, laptop, ring, today }

test "wear, then limits, then one deductible" {
  found = estimate([chairs, laptop, ring], capped_policy, today)

  // 360 + 1,200 + 1,000 - 500 now, and 240 + 300 later.
  expect found.paid == Amounts { first: 2060_00, recoverable: 540_00 }
  expect found.groups.map(group => group.paid.first) == [289_68, 965_63, 804_69]
}

test "the overall limit comes after the deductible" {
  found = estimate([chairs, laptop, ring], Policy { ..capped_policy, overall_limit: 2100 }, today)
  expect found.paid == Amounts { first: 2060_00, recoverable: 40_00 }
}

test "receipts finish off a deductible that the first payment didn't meet" {
  replaced = Item { ..chairs, receipts: [Receipt { date: today, amount: 500, quantity: 5 }] }
  expect estimate([replaced], capped_policy, today).paid
    == Amounts { claimable: 60_00, recoverable: 40_00 }
}

expect estimate([], capped_policy, today).paid == Amounts {}
expect estimate([chairs], Policy { categories: [] }, today).uncategorized == [chairs]

test "the largest rows that can be typed don't overflow" {
  items = List.filled_by(200, id => Item { ..chairs, id, quantity: 9999, price: 99_999_999 })
  unlimited = Policy { ..capped_policy, overall_limit: none }
  expect estimate(items, unlimited, today).paid.total() == 200 * 9999 * 99_999_999_00 - 500_00
}

// This works the first payment out from the brief, and shares no code with the estimate.
fn plain_first_payment(items: [Item], deductible: Int) -> Int {
  var total = 0
  for category in capped_policy.categories {
    var worth = 0
    for item in items.filter(item => item.category == category.name) {
      wear = min((item.age?.units else 9999) * category.yearly_wear, 800)
      worth += ((item.price?.units else 0) * (1000 - wear) + 500) / 1000 * item.quantity
    }

    total += min(worth, category.limit?.units else worth)
  }

  max(total - deductible, 0)
}

test "the first payment matches a plain model" (generated: List<GeneratedRow>, deductible: u16) {
  items = items_from(generated)
  policy = Policy { ..capped_policy, deductible: Usd.units(deductible), overall_limit: none }
  found = estimate(items, policy, today)
  expect found.paid.first == plain_first_payment(items, deductible)
}

test "every row is kept, with the same cents in any order" (
  generated: List<GeneratedRow>,
  seed: u16,
) {
  items = items_from(generated)
  var shuffled = copy items, rng = random.new(seed)
  rng.shuffle(edit shuffled)
  rows = estimate(shuffled, capped_policy, today).rows()
  expect rows == estimate(items, capped_policy, today).rows()
  expect items.all(item => rows.get(item.id)?.item == item)
}

test "receipts never change a row's first payment" (generated: List<GeneratedRow>) {
  items = items_from(generated)
  before = estimate(items.map(item => Item { ..item, receipts: [] }), capped_policy, today).rows()
  for id, row in estimate(items, capped_policy, today).rows() {
    expect before.get(id)?.paid.first == row.paid.first
  }
}

test "every payment matches a plain model, under any terms" (seed: Int) {
  var draw = Draw(seed)
  sheet = draw.sheet()
  found = estimate(sheet.items, sheet.policy, today)
  expect found.paid == plain_paid(sheet.items, sheet.policy, today)
  for _, row in found.rows() {
    expect [row.owed.first, row.owed.claimable, row.owed.recoverable]
      == plain_owed(row.item, sheet.policy, today)
  }
}

// Otherwise the model could agree only because the term never came into play.
test "each term changes the estimate of many of the drawn sheets" {
  var changed = List.filled(10, 0)
  for seed in 0..200 {
    var draw = Draw(seed)
    sheet = draw.sheet()
    (items, policy) = (sheet.items, sheet.policy)
    unlimited = policy.categories.map(category => Category { ..category, limit: none })
    without = [
      plain_paid(items, Policy { ..policy, deductible: none }, today),
      plain_paid(items, Policy { ..policy, overall_limit: none }, today),
      plain_paid(items, Policy { ..policy, categories: unlimited }, today),
      plain_paid(items, Policy { ..policy, pays_replacement: true }, today),
      plain_paid(items, Policy { ..policy, fire_date: none }, today),
      plain_paid(items, Policy { ..policy, replace_by: none }, today),
      plain_paid(items.map(item => Item { ..item, extended_to: none }), policy, today),
      plain_paid(items.map(item => Item { ..item, agreed_wear: none }), policy, today),
      plain_paid(items.map(item => Item { ..item, agreed_value: none }), policy, today),
      plain_paid(items.map(item => Item { ..item, receipts: [] }), policy, today),
    ]
    for at, paid in without {
      if paid != plain_paid(items, policy, today) { changed[at] += 1 }
    }
  }

  expect changed.filter(count => count < 10) == []
}
