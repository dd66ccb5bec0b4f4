// What the policy owes for one row taken alone, before any limit or the deductible.
import time { Date }
import ./amounts { Amounts, Cents }
import ./item { Item, Receipt, Years }
import ./policy { Policy }
import ./wording

// Wear is counted in tenths of a percent, which is exact for ages in tenths of a year.
pub type Wear = Int where 0 <= it <= 1000

// A row with no age is taken to be as worn as the policy allows, so that a blank never raises the
// estimate. This is none if the row has no category.
pub fn wear_of(item: Item, policy: Policy) -> Wear? {
  claim if policy.find_category(item.category) is some(at) {
    result == wording.wear_by_rule(item, policy.categories[at].yearly_wear, policy)
  } else {
    result is none
  }

  claim if item.agreed_wear is none and result is some(wear) { wear <= policy.max_wear * 10 }

  category = try policy.category(item.category)
  if item.agreed_wear is some(percent) { return percent * 10 }
  if category.yearly_wear == 0 { return 0 }
  most = policy.max_wear * 10
  age = item.age else return most
  min(age.units * category.yearly_wear, most)
}

// Nobody is counting on money that goes once they remember how old the thing was.
pub proof fn a_blank_age_is_cautious(item: Item, age: Years, policy: Policy) {
  claim (wear_of(Item { ..item, age }, policy) else 0)
    <= (wear_of(Item { ..item, age: none }, policy) else 0)
}

// Half a cent goes to the family.
fn after_wear(price: Cents, wear: Wear) -> Cents {
  claim result <= price
  claim result * 1000 - 500 <= price * (1000 - wear) < result * 1000 + 500

  (price * (1000 - wear) + 500) / 1000
}

// The last day for replacing this row. An extension never shortens the time that the policy gives.
pub fn deadline_of(item: Item, policy: Policy) -> Date? {
  claim every day: Date {
    wording.meets_deadline(day, item.extended_to, policy) == (day <= (result else day))
  }

  extended = item.extended_to else return policy.replace_by
  if policy.replace_by is some(usual) and usual > extended { usual } else { extended }
}

pub fn is_in_time(day: Date, item: Item, policy: Policy) -> Bool {
  claim result == wording.meets_deadline(day, item.extended_to, policy)

  deadline = deadline_of(item, policy) else return true
  day <= deadline
}

pub type Timing = in_time | before_fire | late

pub fn timing_of(receipt: Receipt, item: Item, policy: Policy) -> Timing {
  claim (result == :in_time) == wording.counts(receipt, item.extended_to, policy)
  claim (result == :before_fire) == (receipt.date < (policy.fire_date else receipt.date))

  if policy.fire_date is some(fire) and receipt.date < fire { return :before_fire }
  if is_in_time(receipt.date, item, policy) { :in_time } else { :late }
}

// A row with no category is owed nothing yet, since nobody can tell which limit it comes under.
pub fn owed_for(item: Item, policy: Policy, today: Date) -> Amounts {
  claim result.first == wording.first_due(item, policy)
  claim result.claimable == wording.claimable_due(item, policy)
  claim result.recoverable == wording.recoverable_due(item, policy, today)

  // The family is never promised more than the thing costs, or than they've spent.
  claim result.first + result.claimable + result.recoverable <= item.price_each() * item.quantity
  claim result.claimable <= item.receipts.sum(receipt => receipt.amount.units)
  claim if not policy.pays_replacement { result.claimable == 0 and result.recoverable == 0 }
  claim if not is_in_time(today, item, policy) { result.recoverable == 0 }

  // Nor are they short-changed. While there's time, the whole cost is there to be had by a row
  // whose receipts, if it has any, are for no less than the listed price.
  claim if policy.pays_replacement
      and policy.find_category(item.category) is not none
      and is_in_time(today, item, policy)
      and every receipt in item.receipts {
        receipt.amount.units >= item.price_each() * receipt.quantity
      } {
    result.first + result.claimable + result.recoverable == item.price_each() * item.quantity
  }

  wear = wear_of(item, policy) else return Amounts {}
  worth = after_wear(item.price_each(), wear)
  withheld = if policy.pays_replacement { item.price_each() - worth } else { 0 }

  var claimable = 0, left: Int = item.quantity
  for at, receipt in item.receipts {
    invariant 0 <= left <= item.quantity and 0 <= claimable <= withheld * (item.quantity - left)
    invariant claimable <= item.receipts[..at].sum(counted => counted.amount.units)
    invariant left == wording.unreplaced(item.receipts[..at], item, policy)
    invariant claimable == wording.released(item.receipts[..at], item, policy)
    invariant if every it in item.receipts { it.amount.units >= item.price_each() * it.quantity } {
      claimable == withheld * (item.quantity - left)
    }

    if timing_of(receipt, item, policy) != :in_time { continue }
    count = min(receipt.quantity, left)
    claimable += released_by(receipt, count, worth, withheld)
    left -= count
  }

  recoverable = if is_in_time(today, item, policy) { withheld * left } else { 0 }
  Amounts { first: worth * item.quantity, claimable, recoverable }
}

// A receipt releases what was spent beyond the first payment, up to what was withheld. Only `count`
// of its things are on the row, which is fewer than it has if the quantity has since been lowered.
fn released_by(receipt: Receipt, count: Size, worth: Cents, withheld: Cents) -> Cents {
  require count <= receipt.quantity
  claim result <= withheld * count and result <= receipt.amount.units

  spent = receipt.amount.units * count / receipt.quantity
  (spent - worth * count).clamp(0, withheld * count)
}
