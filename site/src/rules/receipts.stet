// Adding a receipt, and what it would be worth.
import time { Date }
import ./estimate { estimate, totals_follow_the_wording }
import ./item { Item, Receipt }
import ./policy { Policy, cents }
import ./sheet { Sheet }
import ./valuation { owed_for, timing_of, wear_of, worth_of }
import ./wording { with_row }

// Each of a row's things can be replaced only once.
pub fn add_receipt(edit sheet: Sheet, id: Int, receipt: Receipt) {
  claim sheet.policy == old sheet.policy and sheet.ledger == old sheet.ledger
  claim if old sheet.item(id) is some(item)
      and receipt.quantity + wording.bought_since_fire(item, sheet.policy) <= item.quantity {
    sheet.items == with_row(old sheet.items, with_receipt(item, receipt))
  } else {
    identical(sheet, old sheet)
  }

  var item = sheet.item(id) else return
  if receipt.quantity > item.count_to_replace(sheet.policy) { return }
  item.receipts.push(receipt)
  sheet.update(item)
}

// While there's time, a row has room for a receipt for just the things that still have money
// withheld. So nothing is called recoverable that can't be claimed, and nothing is claimed twice.
pub proof fn has_room_for_what_is_withheld(item: Item, policy: Policy, today: Date) {
  require every receipt in item.receipts { receipt.date <= today }
  claim if wording.meets_deadline(today, item.extended_to, policy) {
    item.count_to_replace(policy) == wording.unreplaced(item.receipts, item, policy)
  }
}

pub fn remove_receipt(edit sheet: Sheet, id: Int, receipt: Receipt) {
  claim sheet.ledger == old sheet.ledger

  var item = sheet.item(id) else return
  at = item.receipts.find(receipt) else return
  _ = item.receipts.remove(at)
  sheet.update(item)
}

fn with_receipt(item: Item, receipt: Receipt) -> Item {
  claim result.receipts == item.receipts + [receipt]
    and Item { ..result, receipts: item.receipts } == item

  Item { ..item, receipts: item.receipts + [receipt] }
}

// The main reason that a receipt is worth what it is.
pub type Reason =
  | in_full
  | spent_less
  | spent_more
  | limited
  | under_deductible
  | late
  | before_fire
  | not_counted
  | not_worn
  | cash_value

pub data Outcome { gain: Int, reason: Reason }

// How much more the family could claim, over the whole sheet, if `item` had this receipt too.
pub fn outcome_of(receipt: Receipt, item: Item, sheet: Sheet, today: Date) -> Outcome {
  // It's just what the claim gains when `add_receipt` adds it, all of it at the claimable stage.
  claim if sheet.items.has(item) {
    result.gain
        == wording.gain(:claimable, with_receipt(item, receipt), sheet.items, sheet.policy, today)
      and wording.gain(:first, with_receipt(item, receipt), sheet.items, sheet.policy, today) == 0
  }

  // A receipt never costs the family anything, and is never said to be worth more than they spent.
  claim if sheet.items.has(item) { 0 <= result.gain <= receipt.amount.units }

  // The deductible or a limit is blamed just when something's held back, and only if there is one.
  claim if sheet.items.has(item) {
    (result.reason is :limited | :under_deductible)
      == (result.gain < wording.claimable_by(receipt, item, sheet.policy))
  }

  claim if sheet.items.has(item) and result.reason == :under_deductible {
    sheet.policy.deductible is some(deductible)
      and wording.covered(:claimable, sheet.items, sheet.policy, today) < deductible.units
  }

  claim if sheet.items.has(item) and result.reason == :limited {
    sheet.policy.overall_limit is not none
      or sheet.policy.category(item.category)?.limit is not none
  }

  policy = sheet.policy
  replaced = with_receipt(item, receipt)
  items_after = sheet.items.map(other => if other.id == item.id { replaced } else { other })
  before = estimate(sheet.items, policy, today)
  after = estimate(items_after, policy, today)

  released = owed_for(replaced, policy, today).claimable - owed_for(item, policy, today).claimable
  covered = after.covered.claimable - before.covered.claimable
  gain = after.paid.claimable - before.paid.claimable
  proof if sheet.items.has(item) {
    wording.one_more_receipt(receipt, item, replaced, policy)
    wording.one_row_changes(:first, item, replaced, sheet.items, policy, today)
    wording.one_row_changes(:claimable, item, replaced, sheet.items, policy, today)
    totals_follow_the_wording(before, :claimable, sheet.items, policy, today)
    totals_follow_the_wording(after, :claimable, items_after, policy, today)
    totals_follow_the_wording(before, :first, sheet.items, policy, today)
    totals_follow_the_wording(after, :first, items_after, policy, today)
    prove identical(items_after, with_row(sheet.items, replaced))
  }

  if gain == released {
    return Outcome { gain, reason: reason_in_row(receipt, item, policy) }
  }

  unmet = (cents(policy.deductible) else 0) - before.covered.first - before.covered.claimable
  Outcome {
    gain,
    reason: if covered == released and unmet > 0 { :under_deductible } else { :limited },
  }
}

fn reason_in_row(receipt: Receipt, item: Item, policy: Policy) -> Reason {
  wear = wear_of(item, policy)
  if not policy.pays_replacement { return :cash_value }
  if item.price is none or wear is none { return :not_counted }
  listed = item.price_each() * receipt.quantity
  match timing_of(receipt, item, policy) {
    :late => :late
    :before_fire => :before_fire
    :in_time if receipt.amount.units > listed => :spent_more
    // An adjuster's value may leave a little withheld, though its wear rounds to nothing.
    :in_time if wear == 0 and worth_of(item, policy) == item.cost() => :not_worn
    :in_time if receipt.amount.units < listed => :spent_less
    :in_time => :in_full
  }
}
