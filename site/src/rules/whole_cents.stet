// What a row was owed before there were adjuster's values, when each thing was worth whole cents.
// None of this ever runs. It's kept to prove that a sheet with no value has the estimate it had.
import time { Date }
import ./amounts { Amounts }
import ./estimate { estimate }
import ./item { Item, Receipt }
import ./policy { Policy }
import ./wording { counts, meets_deadline, unreplaced, wear_by_rule }

spec fn worth_each(item: Item, policy: Policy) -> Int {
  at = policy.find_category(item.category) else return 0
  wear = wear_by_rule(item, policy.categories[at].yearly_wear, policy)
  ((item.price?.units else 0) * (1000 - wear) + 500) / 1000
}

spec fn withheld_each(item: Item, policy: Policy) -> Int {
  if not policy.pays_replacement or policy.find_category(item.category) is none { return 0 }
  (item.price?.units else 0) - worth_each(item, policy)
}

spec fn release(receipt: Receipt, earlier: [Receipt], item: Item, policy: Policy) -> Int {
  if not counts(receipt, item.extended_to, policy) { return 0 }
  things = min(receipt.quantity, unreplaced(earlier, item, policy))
  beyond = receipt.amount.units * things / receipt.quantity - worth_each(item, policy) * things
  min(max(beyond, 0), withheld_each(item, policy) * things)
}

spec fn released(receipts: [Receipt], item: Item, policy: Policy) -> Int {
  claim result >= 0

  last = receipts.last() else return 0
  earlier = receipts[..receipts.size - 1]
  released(earlier, item, policy) + release(last, earlier, item, policy)
}

spec fn was_due(owed: Amounts, item: Item, policy: Policy, today: Date) -> Bool {
  is_in_time = meets_deadline(today, item.extended_to, policy)
  left = if is_in_time { unreplaced(item.receipts, item, policy) } else { 0 }
  owed.first == worth_each(item, policy) * item.quantity
    and owed.claimable == released(item.receipts, item, policy)
    and owed.recoverable == withheld_each(item, policy) * left
}

// The limits, the deductible and the shares go by what the rows are owed, and by nothing else that
// a value could change.
pub proof fn a_row_with_no_value_is_owed_as_before(items: [Item], policy: Policy, today: Date) {
  claim if estimate(items, policy, today) returns found {
    every group in found.groups {
      every row in group.rows {
        row.item.agreed_value is not none or was_due(row.owed, row.item, policy, today)
      }
    }
  }

  if estimate(items, policy, today) returns found {
    prove every group in found.groups {
      every row in group.rows {
        row.item.agreed_value is not none or was_due(row.owed, row.item, policy, today)
      }
    } by {
      if row.item.agreed_value is none { nothing_is_rounded(row.owed, row.item, policy, today) }
    }
  }
}

proof fn nothing_is_rounded(owed: Amounts, item: Item, policy: Policy, today: Date) {
  require item.agreed_value is none, wording.is_due(owed, item, policy, today)
  claim was_due(owed, item, policy, today)

  spec claimed = released(item.receipts, item, policy)
  spec rest = withheld_each(item, policy) * unreplaced(item.receipts, item, policy)
  parts_make_whole_cents(item.receipts, item, policy)
  prove wording.nearest_cent(claimed * item.quantity, item) == claimed
  prove wording.nearest_cent((claimed + rest) * item.quantity, item) == claimed + rest
}

proof fn parts_make_whole_cents(receipts: [Receipt], item: Item, policy: Policy) {
  require item.agreed_value is none
  claim wording.released(receipts, item, policy) == released(receipts, item, policy) * item.quantity

  if receipts.last() is some(last) {
    spec earlier = receipts[..receipts.size - 1]
    parts_make_whole_cents(earlier, item, policy)
    prove wording.first_due(item, policy) == worth_each(item, policy) * item.quantity
    prove wording.withheld(item, policy) == withheld_each(item, policy) * item.quantity

    // So the last receipt releases what it did before, counted in parts.
    prove wording.release(last, earlier, item, policy)
      == release(last, earlier, item, policy) * item.quantity
  }
}
