// A slow, plain version of the estimate, and sheets to try it on. It goes thing by thing and
// payment by payment, and shares nothing with the code or with wording.stet.
import random
import time { Date }
import ./amounts { Amounts }
import ./item { Item, Receipt, Tenths }
import ./policy { Category, Dollars, Policy, Usd }
import ./sheet { Sheet }

pub fn last_day(item: Item, policy: Policy) -> Date? {
  [policy.replace_by, item.extended_to].filter_map(day => day).max()
}

// These are the first payment, and what's claimable and recoverable, before any limit.
pub fn plain_owed(item: Item, policy: Policy, today: Date) -> List<Int> {
  category = policy.categories.first_where(it => it.name == item.category) else return [0, 0, 0]
  if item.agreed_value is some(value) { return owed_by_value(value.units, item, policy, today) }
  price = item.price?.units else 0
  by_age = min((item.age?.units else 1_000_000) * category.yearly_wear, policy.max_wear * 10)
  wear = item.agreed_wear.map(percent => percent * 10) else by_age
  worth = price - (price * wear + 499) / 1000
  if not policy.pays_replacement { return [worth * item.quantity, 0, 0] }

  var waiting = List.filled(item.quantity, price - worth), claimable = 0
  for receipt in item.receipts {
    if receipt.date < (policy.fire_date else receipt.date) { continue }
    if receipt.date > (last_day(item, policy) else receipt.date) { continue }
    var things = 0, withheld = 0
    for _ in 0..receipt.quantity {
      withheld += waiting.pop() else break
      things += 1
    }

    spent = receipt.amount.units * things / receipt.quantity
    if spent > worth * things { claimable += min(spent - worth * things, withheld) }
  }

  if today > (last_day(item, policy) else today) { waiting.clear() }
  [worth * item.quantity, claimable, waiting.sum()]
}

// A drawn row has at most six things, so sixtieths of a cent share any value out exactly.
fn owed_by_value(value: Int, item: Item, policy: Policy, today: Date) -> List<Int> {
  if 60 % item.quantity != 0 { panic("the model can't share a value among so many things") }
  price = item.price?.units else 0
  first = if value > price * item.quantity { price * item.quantity } else { value }
  if not policy.pays_replacement { return [first, 0, 0] }

  worth = first * 60 / item.quantity
  var waiting = List.filled(item.quantity, price * 60 - worth), released = 0
  for receipt in item.receipts {
    if receipt.date < (policy.fire_date else receipt.date) { continue }
    if receipt.date > (last_day(item, policy) else receipt.date) { continue }
    var things = 0, withheld = 0
    for _ in 0..receipt.quantity {
      withheld += waiting.pop() else break
      things += 1
    }

    spent = receipt.amount.units * things / receipt.quantity * 60
    if spent > worth * things { released += min(spent - worth * things, withheld) }
  }

  if today > (last_day(item, policy) else today) { waiting.clear() }
  claimable = (released + 30) / 60
  [first, claimable, (released + waiting.sum() + 30) / 60 - claimable]
}

// The insurer takes one row at a time, and keeps count of what's left of each limit.
pub fn plain_paid(items: [Item], policy: Policy, today: Date) -> Amounts {
  no_limit = 1_000_000_000_000
  var room = Map.of(policy.categories, it => (it.name, it.limit?.units else no_limit))
  var unmet = policy.deductible?.units else 0
  var overall = policy.overall_limit?.units else no_limit
  var paid = [0, 0, 0]
  for stage in 0..3 {
    for item in items {
      edit left = room.get_or_insert(item.category, 0)
      allowed = min(plain_owed(item, policy, today)[stage], left)
      left -= allowed
      kept = min(allowed, unmet)
      unmet -= kept
      sent = min(allowed - kept, overall)
      overall -= sent
      paid[stage] += sent
    }
  }

  Amounts { first: paid[0], claimable: paid[1], recoverable: paid[2] }
}

// Generated values lean toward zero, where no limit is ever met, so these are drawn from a seed.
pub type Draw { rng: random.Rng, today: Date }

pub fn Draw.new(seed: Int, today: Date) -> Draw { Draw { rng: random.new(seed), today } }

fn Draw.one_in(edit self, times: Int) -> Bool { @rng.below(times) == 0 }

fn Draw.sum(edit self, dollars: Int) -> Dollars { Usd.units(@rng.below(dollars * 100)) }

// Every date is within a few days of the others, so that they often tie.
fn Draw.day(edit self, from: Int, to: Int) -> Date {
  @today.plus_days(from + @rng.below(to - from + 1)) else panic("today is in range")
}

// Some values are more than the row costs.
pub fn Draw.value(edit self, item: Item) -> Dollars {
  if @one_in(8) {
    0
  } else {
    @sum((item.price?.units else 200_00) * item.quantity / 80 + 1)
  }
}

pub fn Draw.receipt(edit self, item: Item) -> Receipt {
  quantity = @rng.below(3) + 1
  listed = (item.price else 50) * quantity
  amount = if @one_in(3) { listed } else { @sum(listed.units / 70 + 1) }
  Receipt { date: @day(-4, 0), amount, quantity }
}

fn Draw.item(edit self, number: Int) -> Item {
  var item = Item {
    room: ["Living room", "Kitchen", "Bedroom"][@rng.below(3)],
    name: if @one_in(12) { "" } else { "Thing {number}" },
    category: ["A", "A", "A", "B", "B", "C", "", "Gone"][@rng.below(8)],
    quantity: @rng.below(4) + 1,
  }

  if not @one_in(5) { item.age = Tenths.units(@rng.below(90)) }
  if not @one_in(6) { item.price = @sum(400) }
  if @one_in(5) {
    item.agreed_wear = @rng.below(101)
  } else if @one_in(4) {
    item.agreed_value = @value(item)
  }

  if @one_in(2) { item.extended_to = @day(-3, 3) }
  for _ in 0..@rng.below(3) { item.receipts.push(@receipt(item)) }

  item
}

fn Draw.policy(edit self) -> Policy {
  var policy = Policy { categories: [], max_wear: @rng.below(11) * 10 }
  for name in ["A", "B", "C"] {
    limit: Dollars? = if @one_in(2) { @sum(1500) } else { none }
    policy.categories.push(Category { name, yearly_wear: @rng.below(5) * 7, limit })
  }

  policy.pays_replacement = not @one_in(6)
  policy.is_list_sent = @one_in(3)
  if not @one_in(4) { policy.deductible = @sum(900) }
  if not @one_in(3) { policy.overall_limit = @sum(3000) }
  if not @one_in(4) { policy.fire_date = @day(-4, -2) }
  if not @one_in(4) {
    policy.list_due = if @one_in(2) { @day(-1, 1) } else { @day(59, 62) }
  }

  if not @one_in(5) {
    policy.replace_by = if @one_in(4) { @day(59, 62) } else { @day(-2, 2) }
  }

  policy
}

pub fn Draw.sheet(edit self) -> Sheet {
  var sheet = Sheet()
  sheet.policy = @policy()
  for number in 0..@rng.below(8) + 1 { sheet.add(@item(number)) }

  sheet
}
