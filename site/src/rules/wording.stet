// What README.md says that a policy pays, written for the claims to name. None of this ever runs.
// It's kept apart from the code that it judges, so that one slip can't change both.
import time { Date }
import ./amounts { Amounts, Stage }
import ./item { Item, Receipt }
import ./ledger { KeptRequest, Ledger, RequestLine }
import ./policy { Dollars, Policy }
import ./sheet { Sheet }

part proofs/wording

pub spec fn cost(item: Item) -> Int {
  claim result >= 0

  (item.price?.units else 0) * item.quantity
}

// In tenths of a percent. A blank age is the oldest that there could be.
pub spec fn wear_by_rule(item: Item, yearly_wear: Int, policy: Policy) -> Int {
  if item.agreed_wear is some(percent) { return percent * 10 }
  min((item.age?.units else 9990) * yearly_wear, policy.max_wear * 10)
}

// What the whole row was worth. The adjuster's value counts up to the row's cost. Without one, each
// thing is worn to the nearest cent.
pub spec fn first_due(item: Item, policy: Policy) -> Int {
  at = policy.find_category(item.category) else return 0
  if item.agreed_value is some(value) { return min(value.units, cost(item)) }
  wear = wear_by_rule(item, policy.categories[at].yearly_wear, policy)
  ((item.price?.units else 0) * (1000 - wear) + 500) / 1000 * item.quantity
}

// The wear on the whole row, if replacing it would get that back.
pub spec fn withheld(item: Item, policy: Policy) -> Int {
  if not policy.pays_replacement or policy.find_category(item.category) is none { return 0 }
  cost(item) - first_due(item, policy)
}

// True if `wear` is the share of `whole` that `worth` leaves out, to the nearest tenth of a
// percent.
pub spec fn comes_to(wear: Int, worth: Int, whole: Int) -> Bool {
  if whole == 0 { return wear == 0 }
  (2 * wear - 1) * whole <= 2000 * (whole - worth) < (2 * wear + 1) * whole
}

// A cent has as many parts as the row has things, so one thing's equal share of a sum is that many
// parts. They're plain Ints here, as a proof's numbers may not fit in `CentParts`. Half a cent goes
// to the family.
pub spec fn nearest_cent(parts: Int, item: Item) -> Int {
  (2 * parts + item.quantity) / (2 * item.quantity)
}

// A day is in time if it meets the policy's deadline or the row's extension, or if there's neither.
pub spec fn meets_deadline(day: Date, extended_to: Date?, policy: Policy) -> Bool {
  (policy.replace_by is some(usual) and day <= usual)
    or (extended_to is some(extended) and day <= extended)
    or (policy.replace_by is none and extended_to is none)
}

pub spec fn counts(receipt: Receipt, extended_to: Date?, policy: Policy) -> Bool {
  (policy.fire_date else receipt.date) <= receipt.date
    and meets_deadline(receipt.date, extended_to, policy)
}

// How many new things the row has receipts for, whether or not they were in time.
pub spec fn bought_since_fire(item: Item, policy: Policy) -> Int {
  item.receipts.sum(it => if (policy.fire_date else it.date) <= it.date { it.quantity } else { 0 })
}

// How many of the row's things still need a receipt that counts, once it has `receipts`.
pub spec fn unreplaced(receipts: [Receipt], item: Item, policy: Policy) -> Int {
  bought = receipts.sum(it => if counts(it, item.extended_to, policy) { it.quantity } else { 0 })
  max(item.quantity - bought, 0)
}

// What was spent beyond the worn value, up to what was withheld, on the things that the `earlier`
// receipts left to be replaced.
pub spec fn parts_released_by(
  receipt: Receipt,
  earlier: [Receipt],
  item: Item,
  policy: Policy,
) -> Int {
  if not counts(receipt, item.extended_to, policy) { return 0 }
  things = min(receipt.quantity, unreplaced(earlier, item, policy))
  spent = receipt.amount.units * things / receipt.quantity
  beyond = spent * item.quantity - first_due(item, policy) * things
  min(max(beyond, 0), withheld(item, policy) * things)
}

pub spec fn parts_released(receipts: [Receipt], item: Item, policy: Policy) -> Int {
  claim result >= 0
  claim if withheld(item, policy) == 0 { result == 0 }

  last = receipts.last() else return 0
  earlier = receipts[..receipts.size - 1]
  parts_released(earlier, item, policy) + parts_released_by(last, earlier, item, policy)
}

pub spec fn claimable_due(item: Item, policy: Policy) -> Int {
  nearest_cent(parts_released(item.receipts, item, policy), item)
}

// How many more cents the row could claim, taken alone, if it had `receipt` too.
pub spec fn claimable_by(receipt: Receipt, item: Item, policy: Policy) -> Int {
  parts = parts_released(item.receipts, item, policy)
    + parts_released_by(receipt, item.receipts, item, policy)
  nearest_cent(parts, item) - claimable_due(item, policy)
}

// How much more would be claimable once the rest of the row's things were replaced in full.
pub spec fn recoverable_due(item: Item, policy: Policy, today: Date) -> Int {
  if not meets_deadline(today, item.extended_to, policy) { return 0 }
  rest = withheld(item, policy) * unreplaced(item.receipts, item, policy)
  nearest_cent(parts_released(item.receipts, item, policy) + rest, item)
    - claimable_due(item, policy)
}

// What the row is owed by the end of `stage`, taken alone.
pub spec fn due(stage: Stage, item: Item, policy: Policy, today: Date) -> Int {
  match stage {
    :first => first_due(item, policy)
    :claimable => first_due(item, policy) + claimable_due(item, policy)
    :recoverable =>
      first_due(item, policy) + claimable_due(item, policy) + recoverable_due(item, policy, today)
  }
}

pub spec fn is_due(owed: Amounts, item: Item, policy: Policy, today: Date) -> Bool {
  owed.first == first_due(item, policy)
    and owed.claimable == claimable_due(item, policy)
    and owed.recoverable == recoverable_due(item, policy, today)
}

// The rows of the policy's category number `at`, or else those that have no category.
pub spec fn placed(at: Size?, items: [Item], policy: Policy) -> [Item] {
  items.filter(item => policy.find_category(item.category) == at)
}

pub spec fn has_distinct_ids(items: [Item]) -> Bool { items.all_distinct(item => item.id) }

pub spec fn capped(cents: Int, limit: Dollars?) -> Int { min(cents, limit?.units else cents) }

// What the rows of the policy's category number `at` are owed, before its limit.
pub spec fn due_in(at: Int, stage: Stage, items: [Item], policy: Policy, today: Date) -> Int {
  items.sum(item => if policy.find_category(item.category) == at {
    due(stage, item, policy, today)
  } else {
    0
  })
}

// What all the categories' limits leave.
pub spec fn covered(stage: Stage, items: [Item], policy: Policy, today: Date) -> Int {
  range_list(0, policy.categories.size)
    .sum(at => capped(due_in(at, stage, items, policy, today), policy.categories[at].limit))
}

// The deductible comes off once, and then the overall limit applies.
pub spec fn net_of(cents: Int, policy: Policy) -> Int {
  capped(max(cents - (policy.deductible?.units else 0), 0), policy.overall_limit)
}

// All that the policy has paid by the end of `stage`.
pub spec fn paid(stage: Stage, items: [Item], policy: Policy, today: Date) -> Int {
  net_of(covered(stage, items, policy, today), policy)
}

// The rows, with `item` in the place of the one that has its id.
pub spec fn with_row(items: [Item], item: Item) -> [Item] {
  items.map(other => if other.id == item.id { item } else { other })
}

// How much more the whole claim is paid by the end of `stage`, once a row has become `changed`.
pub spec fn gain(stage: Stage, changed: Item, items: [Item], policy: Policy, today: Date) -> Int {
  paid(stage, with_row(items, changed), policy, today) - paid(stage, items, policy, today)
}

pub spec fn received(ledger: Ledger) -> Int { ledger.payments.sum(payment => payment.amount.units) }

// The first payment and what's claimable, together.
pub spec fn due_so_far(sheet: Sheet, today: Date) -> Int {
  paid(:claimable, sheet.items, sheet.policy, today)
}

// True if `day` was at least `days` ago. With no `days`, any day will do.
pub spec fn is_long_ago(day: Date, days: Int?, today: Date) -> Bool {
  if days is some(least) { time.days_between(day, today) >= least }
}

// The rows, with just the receipts that are in a kept request that was sent at least `days` ago.
pub spec fn as_sent(days: Int?, items: [Item], ledger: Ledger, today: Date) -> [Item] {
  items.map(item => Item {
    ..item,
    receipts: item.receipts.filter(receipt => {
      ledger.sent_on(receipt) is some(day) and is_long_ago(day, days, today)
    }),
  })
}

// What's waiting on the insurer, if nothing has been sent but what was at least `days` ago.
pub spec fn waiting(days: Int?, sheet: Sheet, today: Date) -> Int {
  policy = sheet.policy
  if not policy.is_list_sent { return 0 }
  if policy.list_sent_on is some(day) and not is_long_ago(day, days, today) { return 0 }
  asked = paid(:claimable, as_sent(days, sheet.items, sheet.ledger, today), policy, today)
  max(min(asked, due_so_far(sheet, today)) - received(sheet.ledger), 0)
}

pub spec fn unasked(sheet: Sheet, today: Date) -> Int {
  max(due_so_far(sheet, today) - received(sheet.ledger) - waiting(none, sheet, today), 0)
}

// True if the receipt is in no kept request, and is dated in time to count.
pub spec fn is_to_send(receipt: Receipt, item: Item, sheet: Sheet) -> Bool {
  sheet.ledger.sent_on(receipt) is none and counts(receipt, item.extended_to, sheet.policy)
}

pub spec fn lines_to_send(sheet: Sheet) -> [RequestLine] {
  sheet.items.flat_map(item => {
    item.receipts.filter(it => is_to_send(it, item, sheet)).map(it => RequestLine {
      name: item.name,
      room: item.room,
      quantity: it.quantity,
      date: it.date,
      store: it.store,
      amount: it.amount,
    })
  })
}

// The sheet's rows, once each receipt that was to be sent is in request number `id`.
pub spec fn marked(id: Int, sheet: Sheet) -> [Item] {
  sheet.items.map(item => marked_row(id, item, sheet))
}

pub spec fn marked_row(id: Int, item: Item, sheet: Sheet) -> Item {
  Item {
    ..item,
    receipts: item.receipts.map(it => {
      if is_to_send(it, item, sheet) { Receipt { ..it, request: id } } else { it }
    }),
  }
}

// The row, as it would be if none of its receipts had ever been in a request.
pub spec fn unmarked(item: Item) -> Item {
  Item { ..item, receipts: item.receipts.map(it => Receipt { ..it, request: none }) }
}
