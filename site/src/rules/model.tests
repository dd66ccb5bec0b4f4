// A slow, plain version of the estimate. It goes thing by thing and payment by payment, and shares
// nothing with the code or with wording.stet.
import time { Date }
import ./amounts { Amounts }
import ./item { Item }
import ./policy { Policy }

pub fn last_day(item: Item, policy: Policy) -> Date? {
  [policy.replace_by, item.extended_to].filter_map(day => day).max()
}

// These are the first payment, and what's claimable and recoverable, before any limit.
pub fn plain_owed(item: Item, policy: Policy, today: Date) -> List<Int> {
  category = policy.categories.first_where(it => it.name == item.category) else return [0, 0, 0]
  if item.agreed_value is some(value) { return owed_by_value(value.units, item, policy, today) }
  price = item.price?.units else 0
  by_age = min((item.age?.units else 1_000_000) * category.yearly_wear, policy.max_wear * 10)
  wear = item.agreed_wear.map(percent => percent * 10) else by_age
  worth = price - (price * wear + 499) / 1000
  if not policy.pays_replacement { return [worth * item.quantity, 0, 0] }

  var waiting = List.filled(item.quantity, price - worth), claimable = 0
  for receipt in item.receipts {
    if receipt.date < (policy.fire_date else receipt.date) { continue }
    if receipt.date > (last_day(item, policy) else receipt.date) { continue }
    var things = 0, withheld = 0
    for _ in 0..receipt.quantity {
      withheld += waiting.pop() else break
      things += 1
    }

    spent = receipt.amount.units * things / receipt.quantity
    if spent > worth * things { claimable += min(spent - worth * things, withheld) }
  }

  if today > (last_day(item, policy) else today) { waiting.clear() }
  [worth * item.quantity, claimable, waiting.sum()]
}

// A drawn row has at most six things, so sixtieths of a cent share any value out exactly.
fn owed_by_value(value: Int, item: Item, policy: Policy, today: Date) -> List<Int> {
  if 60 % item.quantity != 0 { panic("the model can't share a value among so many things") }
  price = item.price?.units else 0
  first = if value > price * item.quantity { price * item.quantity } else { value }
  if not policy.pays_replacement { return [first, 0, 0] }

  worth = first * 60 / item.quantity
  var waiting = List.filled(item.quantity, price * 60 - worth), released = 0
  for receipt in item.receipts {
    if receipt.date < (policy.fire_date else receipt.date) { continue }
    if receipt.date > (last_day(item, policy) else receipt.date) { continue }
    var things = 0, withheld = 0
    for _ in 0..receipt.quantity {
      withheld += waiting.pop() else break
      things += 1
    }

    spent = receipt.amount.units * things / receipt.quantity * 60
    if spent > worth * things { released += min(spent - worth * things, withheld) }
  }

  if today > (last_day(item, policy) else today) { waiting.clear() }
  claimable = (released + 30) / 60
  [first, claimable, (released + waiting.sum() + 30) / 60 - claimable]
}

// The insurer takes one row at a time, and keeps count of what's left of each limit.
pub fn plain_paid(items: [Item], policy: Policy, today: Date) -> Amounts {
  no_limit = 1_000_000_000_000
  var room = Map.of(policy.categories, it => (it.name, it.limit?.units else no_limit))
  var unmet = policy.deductible?.units else 0
  var overall = policy.overall_limit?.units else no_limit
  var paid = [0, 0, 0]
  for stage in 0..3 {
    for item in items {
      edit left = room.get_or_insert(item.category, 0)
      allowed = min(plain_owed(item, policy, today)[stage], left)
      left -= allowed
      kept = min(allowed, unmet)
      unmet -= kept
      sent = min(allowed - kept, overall)
      overall -= sent
      paid[stage] += sent
    }
  }

  Amounts { first: paid[0], claimable: paid[1], recoverable: paid[2] }
}
