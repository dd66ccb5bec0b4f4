// There are two ways to make rows up. A list of `GeneratedRow`s is a test's parameter, so it can be
// long, and is shrunk if it fails. `Draw` makes short sheets with every kind of term, from a seed.
import random
import time { Date }
import ./item { Item, Receipt, Tenths }
import ./policy { Category, Dollars, Policy, Usd }
import ./samples { capped_policy, today }
import ./sheet { Sheet }

// Its small numbers keep it near the limits in `capped_policy`.
pub data GeneratedRow { category: u8, quantity: u8, tenths: u8?, cents: u16?, spent: u16? }

pub fn items_from(rows: [GeneratedRow]) -> List<Item> {
  List.filled_by(rows.size, id => {
    row = rows[id]
    var item = Item { id, name: "Thing", quantity: row.quantity % 5 + 1 }
    if capped_policy.categories.get(row.category % 4) is some(category) {
      item.category = category.name
    }

    if row.tenths is some(tenths) { item.age = Tenths.units(tenths) }
    if row.cents is some(cents) { item.price = Usd.units(cents) }
    if row.spent is some(spent) {
      item.receipts.push(Receipt { date: today, amount: Usd.units(spent) })
    }

    item
  })
}

// Generated values lean toward zero, where no limit is ever met, so these are drawn from a seed.
pub type Draw { rng: random.Rng }

pub fn Draw.new(seed: Int) -> Draw { Draw { rng: random.new(seed) } }

fn Draw.one_in(edit self, times: Int) -> Bool { @rng.below(times) == 0 }

fn Draw.sum(edit self, dollars: Int) -> Dollars { Usd.units(@rng.below(dollars * 100)) }

// Every date is within a few days of the others, so that they often tie.
fn Draw.day(edit self, from: Int, to: Int) -> Date {
  today.plus_days(from + @rng.below(to - from + 1)) else panic("today is in range")
}

// Some values are more than the row costs.
pub fn Draw.value(edit self, item: Item) -> Dollars {
  if @one_in(8) {
    0
  } else {
    @sum((item.price?.units else 200_00) * item.quantity / 80 + 1)
  }
}

pub fn Draw.receipt(edit self, item: Item) -> Receipt {
  quantity = @rng.below(3) + 1
  listed = (item.price else 50) * quantity
  amount = if @one_in(3) { listed } else { @sum(listed.units / 70 + 1) }
  Receipt { date: @day(-4, 0), amount, quantity }
}

fn Draw.item(edit self, number: Int) -> Item {
  var item = Item {
    room: ["Living room", "Kitchen", "Bedroom"][@rng.below(3)],
    name: if @one_in(12) { "" } else { "Thing {number}" },
    category: ["A", "A", "A", "B", "B", "C", "", "Gone"][@rng.below(8)],
    quantity: @rng.below(4) + 1,
  }

  if not @one_in(5) { item.age = Tenths.units(@rng.below(90)) }
  if not @one_in(6) { item.price = @sum(400) }
  if @one_in(5) {
    item.agreed_wear = @rng.below(101)
  } else if @one_in(4) {
    item.agreed_value = @value(item)
  }

  if @one_in(2) { item.extended_to = @day(-3, 3) }
  for _ in 0..@rng.below(3) { item.receipts.push(@receipt(item)) }

  item
}

fn Draw.policy(edit self) -> Policy {
  var policy = Policy { categories: [], max_wear: @rng.below(11) * 10 }
  for name in ["A", "B", "C"] {
    limit: Dollars? = if @one_in(2) { @sum(1500) } else { none }
    policy.categories.push(Category { name, yearly_wear: @rng.below(5) * 7, limit })
  }

  policy.pays_replacement = not @one_in(6)
  policy.is_list_sent = @one_in(3)
  if not @one_in(4) { policy.deductible = @sum(900) }
  if not @one_in(3) { policy.overall_limit = @sum(3000) }
  if not @one_in(4) { policy.fire_date = @day(-4, -2) }
  if not @one_in(4) {
    policy.list_due = if @one_in(2) { @day(-1, 1) } else { @day(59, 62) }
  }

  if not @one_in(5) {
    policy.replace_by = if @one_in(4) { @day(59, 62) } else { @day(-2, 2) }
  }

  policy
}

pub fn Draw.sheet(edit self) -> Sheet {
  var sheet = Sheet()
  sheet.policy = @policy()
  for number in 0..@rng.below(8) + 1 { sheet.add(@item(number)) }

  sheet
}
