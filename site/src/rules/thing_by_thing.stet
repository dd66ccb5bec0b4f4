// A row with no adjuster's value is worked out thing by thing, in whole cents. wording.stet counts
// in parts of a cent, and this shows that such a row never has any left to round. It never runs.
import time { Date }
import ./amounts { Amounts }
import ./item { Item, Receipt }
import ./policy { Policy }
import ./wording { counts, meets_deadline, unreplaced, wear_by_rule }

spec fn worth_each(item: Item, policy: Policy) -> Int {
  at = policy.find_category(item.category) else return 0
  wear = wear_by_rule(item, policy.categories[at].yearly_wear, policy)
  ((item.price?.units else 0) * (1000 - wear) + 500) / 1000
}

spec fn withheld_each(item: Item, policy: Policy) -> Int {
  if not policy.pays_replacement or policy.find_category(item.category) is none { return 0 }
  (item.price?.units else 0) - worth_each(item, policy)
}

spec fn cents_released_by(receipt: Receipt, earlier: [Receipt], item: Item, policy: Policy) -> Int {
  if not counts(receipt, item.extended_to, policy) { return 0 }
  things = min(receipt.quantity, unreplaced(earlier, item, policy))
  beyond = receipt.amount.units * things / receipt.quantity - worth_each(item, policy) * things
  min(max(beyond, 0), withheld_each(item, policy) * things)
}

spec fn cents_released(receipts: [Receipt], item: Item, policy: Policy) -> Int {
  claim result >= 0

  last = receipts.last() else return 0
  earlier = receipts[..receipts.size - 1]
  cents_released(earlier, item, policy) + cents_released_by(last, earlier, item, policy)
}

// True if each thing was worn to a whole cent, and the row is owed just the sum of its things.
pub spec fn adds_up_its_things(owed: Amounts, item: Item, policy: Policy, today: Date) -> Bool {
  is_in_time = meets_deadline(today, item.extended_to, policy)
  left = if is_in_time { unreplaced(item.receipts, item, policy) } else { 0 }
  owed.first == worth_each(item, policy) * item.quantity
    and owed.claimable == cents_released(item.receipts, item, policy)
    and owed.recoverable == withheld_each(item, policy) * left
}

pub proof fn nothing_is_rounded(owed: Amounts, item: Item, policy: Policy, today: Date) {
  require item.agreed_value is none, wording.is_due(owed, item, policy, today)
  claim adds_up_its_things(owed, item, policy, today)

  spec claimed = cents_released(item.receipts, item, policy)
  spec rest = withheld_each(item, policy) * unreplaced(item.receipts, item, policy)
  parts_make_whole_cents(item.receipts, item, policy)
  prove wording.nearest_cent(claimed * item.quantity, item) == claimed
  prove wording.nearest_cent((claimed + rest) * item.quantity, item) == claimed + rest
}

proof fn parts_make_whole_cents(receipts: [Receipt], item: Item, policy: Policy) {
  require item.agreed_value is none
  claim wording.parts_released(receipts, item, policy)
    == cents_released(receipts, item, policy) * item.quantity

  if receipts.last() is some(last) {
    spec earlier = receipts[..receipts.size - 1]
    parts_make_whole_cents(earlier, item, policy)
    prove wording.first_due(item, policy) == worth_each(item, policy) * item.quantity
    prove wording.withheld(item, policy) == withheld_each(item, policy) * item.quantity

    // So the last receipt releases whole cents too.
    prove wording.parts_released_by(last, earlier, item, policy)
      == cents_released_by(last, earlier, item, policy) * item.quantity
  }
}
