part of valuation

// True if the tally is the wording's for `receipts`, which are the first of the row's.
spec fn Tally.is_for(self, receipts: [Receipt], item: Item, policy: Policy) -> Bool {
  parts = Int(@released)
  parts_withheld = wording.withheld(item, policy) * (item.quantity - @left)
  parts_spent = receipts.sum(it => it.amount.units) * item.quantity
  is_at_full_price = every it in item.receipts {
    it.amount.units >= item.price_each() * it.quantity
  }

  @left == wording.unreplaced(receipts, item, policy)
    and parts == wording.parts_released(receipts, item, policy)
    and 0 <= @left <= item.quantity
    and 0 <= parts <= parts_withheld
    and parts <= parts_spent
    and (parts == parts_withheld or not is_at_full_price)
}
