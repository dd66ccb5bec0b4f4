// Adding a receipt, and what it would be worth.
import time { Date }
import ./estimate { estimate }
import ./item { Item, Receipt }
import ./policy { Policy, cents }
import ./sheet { Sheet }
import ./valuation { owed_for, timing_of, wear_of }

// Each of a row's things can have only one receipt.
pub fn add_receipt(edit sheet: Sheet, id: Int, receipt: Receipt) {
  var item = sheet.item(id) else return
  if receipt.quantity > item.count_without_receipt() { return }
  item.receipts.push(receipt)
  sheet.update(item)
}

pub fn remove_receipt(edit sheet: Sheet, id: Int, receipt: Receipt) {
  var item = sheet.item(id) else return
  at = item.receipts.find(receipt) else return
  _ = item.receipts.remove(at)
  sheet.update(item)
}

// The main reason that a receipt is worth what it is.
pub type Reason =
  | in_full
  | spent_less
  | spent_more
  | limited
  | under_deductible
  | late
  | before_fire
  | not_counted
  | not_worn
  | cash_value

pub data Outcome { gain: Int, reason: Reason }

// How much more the family could claim, over the whole sheet, if `item` had this receipt too.
pub fn outcome_of(receipt: Receipt, item: Item, sheet: Sheet, today: Date) -> Outcome {
  policy = sheet.policy
  replaced = Item { ..item, receipts: item.receipts + [receipt] }
  items_after = sheet.items.map(other => if other.id == item.id { replaced } else { other })
  before = estimate(sheet.items, policy, today)
  after = estimate(items_after, policy, today)

  released = owed_for(replaced, policy, today).claimable - owed_for(item, policy, today).claimable
  covered = after.covered.claimable - before.covered.claimable
  gain = after.paid.claimable - before.paid.claimable
  if gain == released {
    return Outcome { gain, reason: reason_in_row(receipt, item, policy) }
  }

  unmet = (cents(policy.deductible) else 0) - before.covered.first - before.covered.claimable
  Outcome {
    gain,
    reason: if covered == released and unmet > 0 { :under_deductible } else { :limited },
  }
}

fn reason_in_row(receipt: Receipt, item: Item, policy: Policy) -> Reason {
  wear = wear_of(item, policy)
  if not policy.pays_replacement { return :cash_value }
  if item.price is none or wear is none { return :not_counted }
  listed = item.price_each() * receipt.quantity
  match timing_of(receipt, item, policy) {
    :late => :late
    :before_fire => :before_fire
    :in_time if receipt.amount.units > listed => :spent_more
    :in_time if wear == 0 => :not_worn
    :in_time if receipt.amount.units < listed => :spent_less
    :in_time => :in_full
  }
}
