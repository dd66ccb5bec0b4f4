// What the policy owes for one row taken alone, before any limit or the deductible.
import time { Date }
import ./amounts { Amounts, CentParts, Cents }
import ./item { Item, Receipt, Years }
import ./policy { Policy }
import ./wording

part proofs/valuation

// Wear is counted in tenths of a percent, which is exact for ages in tenths of a year.
pub type Wear = Int where 0 <= it <= 1000

// A row with no age is taken to be as worn as the policy allows, so that a blank never raises the
// estimate. This is none if the row has no category, or has the adjuster's value and no price.
pub fn wear_of(item: Item, policy: Policy) -> Wear? {
  claim if policy.find_category(item.category) is some(at) {
    if item.agreed_value is none {
      result == wording.wear_by_rule(item, policy.categories[at].yearly_wear, policy)
    } else if result is some(wear) {
      item.price is not none
        and wording.comes_to(wear, wording.first_due(item, policy), wording.cost(item))
    } else {
      item.price is none
    }
  } else {
    result is none
  }

  claim if item.agreed_wear is none and item.agreed_value is none and result is some(wear) {
    wear <= policy.max_wear * 10
  }

  category = try policy.category(item.category)
  if item.agreed_value is some(value) {
    if item.price is none { return none }
    cost = item.cost()
    return if value.units >= cost { 0 } else { rounded((cost - value.units) * 1000, cost) }
  }

  if item.agreed_wear is some(percent) { return percent * 10 }
  if category.yearly_wear == 0 { return 0 }
  most = policy.max_wear * 10
  age = item.age else return most
  min(age.units * category.yearly_wear, most)
}

// Nobody is counting on money that goes once they remember how old the thing was.
pub proof fn a_blank_age_is_cautious(item: Item, age: Years, policy: Policy) {
  claim (wear_of(Item { ..item, age }, policy) else 0)
    <= (wear_of(Item { ..item, age: none }, policy) else 0)
}

// Half a cent goes to the family.
fn after_wear(price: Cents, wear: Wear) -> Cents {
  claim result <= price
  claim result * 1000 - 500 <= price * (1000 - wear) < result * 1000 + 500

  (price * (1000 - wear) + 500) / 1000
}

// The worn value of the whole row. The adjuster's counts only up to the row's cost, since nothing
// is paid more than it would cost to replace. This is none just when `wear_of` is.
pub fn worth_of(item: Item, policy: Policy) -> Cents? {
  claim (result else 0) == wording.first_due(item, policy) <= wording.cost(item)
  claim (result is none) == (wear_of(item, policy) is none)

  wear = try wear_of(item, policy)
  if item.agreed_value is some(value) { return min(value.units, item.cost()) }
  after_wear(item.price_each(), wear) * item.quantity
}

// Divides to the nearest whole number, and a half goes up.
fn rounded(amount: Int, divisor: Int) -> Int {
  require amount >= 0, divisor > 0
  claim result == (2 * amount + divisor) / (2 * divisor)

  (2 * amount + divisor) / (2 * divisor)
}

// The last day for replacing this row. An extension never shortens the time that the policy gives.
pub fn deadline_of(item: Item, policy: Policy) -> Date? {
  claim every day: Date {
    wording.meets_deadline(day, item.extended_to, policy) == (day <= (result else day))
  }

  extended = item.extended_to else return policy.replace_by
  if policy.replace_by is some(usual) and usual > extended { usual } else { extended }
}

pub fn is_in_time(day: Date, item: Item, policy: Policy) -> Bool {
  claim result == wording.meets_deadline(day, item.extended_to, policy)

  deadline = deadline_of(item, policy) else return true
  day <= deadline
}

pub type Timing = in_time | before_fire | late

pub fn timing_of(receipt: Receipt, item: Item, policy: Policy) -> Timing {
  claim (result == :in_time) == wording.counts(receipt, item.extended_to, policy)
  claim (result == :before_fire) == (receipt.date < (policy.fire_date else receipt.date))

  if policy.fire_date is some(fire) and receipt.date < fire { return :before_fire }
  if is_in_time(receipt.date, item, policy) { :in_time } else { :late }
}

// A row with no category is owed nothing yet, since nobody can tell which limit it comes under.
pub fn owed_for(item: Item, policy: Policy, today: Date) -> Amounts {
  claim result.first == wording.first_due(item, policy)
  claim result.claimable == wording.claimable_due(item, policy)
  claim result.recoverable == wording.recoverable_due(item, policy, today)

  // The family is never promised more than the thing costs, or than they've spent.
  claim result.first + result.claimable + result.recoverable <= item.price_each() * item.quantity
  claim result.claimable <= item.receipts.sum(receipt => receipt.amount.units)
  claim if not policy.pays_replacement { result.claimable == 0 and result.recoverable == 0 }
  claim if not is_in_time(today, item, policy) { result.recoverable == 0 }

  // Nor are they short-changed. While there's time, the whole cost is there to be had by a row
  // whose receipts, if it has any, are for no less than the listed price.
  claim if policy.pays_replacement
      and policy.find_category(item.category) is not none
      and is_in_time(today, item, policy)
      and every receipt in item.receipts {
        receipt.amount.units >= item.price_each() * receipt.quantity
      } {
    result.first + result.claimable + result.recoverable == item.price_each() * item.quantity
  }

  // The adjuster's value is kept to the cent, however many things share it.
  claim if item.agreed_value is some(value)
      and value.units <= wording.cost(item)
      and policy.find_category(item.category) is not none {
    result.first == value.units
  }

  worth = worth_of(item, policy) else return Amounts {}
  withheld = if policy.pays_replacement { item.cost() - worth } else { 0 }
  tally = tally_receipts(item, policy, worth, withheld)
  to_come = CentParts(if is_in_time(today, item, policy) { withheld * tally.left } else { 0 })
  spec spent = item.receipts.sum(receipt => receipt.amount.units)
  proof wording.rounding_keeps_the_gap(Int(tally.released), 0, spent, item)

  claimable = nearest_cent(tally.released, item)
  recoverable = nearest_cent(tally.released + to_come, item) - claimable
  Amounts { first: worth, claimable, recoverable }
}

fn nearest_cent(parts: CentParts, item: Item) -> Int { rounded(Int(parts), item.quantity) }

// What a row's receipts release, and how many of its things they leave to be replaced.
data Tally { released: CentParts, left: Int }

// `worth` and `withheld` are for the whole row.
fn tally_receipts(item: Item, policy: Policy, worth: Cents, withheld: Cents) -> Tally {
  proved require worth == wording.first_due(item, policy)
  proved require withheld == wording.withheld(item, policy)
  claim result.is_for(item.receipts, item, policy)

  var tally = Tally { released: 0, left: item.quantity }
  for at, receipt in item.receipts {
    invariant tally.is_for(item.receipts[..at], item, policy)

    if timing_of(receipt, item, policy) != :in_time { continue }
    count = min(receipt.quantity, tally.left)
    tally.released += released_by(receipt, count, item, worth, withheld)
    tally.left -= count
  }

  tally
}

// A receipt releases what was spent beyond the first payment, up to what was withheld. Only `count`
// of its things are on the row, which is fewer than it has if the quantity has since been lowered.
fn released_by(
  receipt: Receipt,
  count: Size,
  item: Item,
  worth: Cents,
  withheld: Cents,
) -> CentParts {
  require count <= receipt.quantity
  claim 0 <= Int(result) <= withheld * count and Int(result) <= receipt.amount.units * item.quantity
  claim if worth + withheld == item.price_each() * item.quantity
      and receipt.amount.units >= item.price_each() * receipt.quantity {
    Int(result) == withheld * count
  }

  spent = receipt.amount.units * count / receipt.quantity
  prove if receipt.amount.units >= item.price_each() * receipt.quantity {
    spent >= item.price_each() * count
  }

  CentParts((spent * item.quantity - worth * count).clamp(0, withheld * count))
}
