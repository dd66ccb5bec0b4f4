// One row of the sheet, as the family typed it. Almost any detail may still be blank.
import json { Json }
import time { Date }
import ./amounts { Cents }
import ./policy { Dollars, Percent, Policy, cents }
import ./wording

pub type Tenths = Decimal(1)
pub type Years = Tenths where 0 <= it <= 999, "must be a number of years, from 0 to 999"
pub type Quantity = Int where 1 <= it <= 9999, "must be from 1 to 9,999"

// `amount` is what was spent in all, on `quantity` of the row's things.
pub data Receipt {
  date: Date,
  amount: Dollars,
  quantity: Quantity = 1,
  store: Text = "",
  request: Int? = none,  // It counts as sent for as long as the request with this id is kept.
}

pub Receipt is Json

pub data Item {
  id: Int = 0,
  room: Text = "",
  name: Text = "",
  category: Text = "",
  quantity: Quantity = 1,
  age: Years? = none,
  price: Dollars? = none,         // This is what a new one costs today.
  agreed_wear: Percent? = none,   // An adjuster's figure takes the place of the one from its age.
  agreed_value: Dollars? = none,  // Or they may give the worn value of the whole row.
  extended_to: Date? = none,      // The insurer may allow longer to replace this one.
  receipts: List<Receipt> = [],
} where agreed_wear is none or agreed_value is none

pub Item is Json

pub fn Item.price_each(self) -> Cents { cents(@price) else 0 }

pub fn Item.cost(self) -> Cents {
  claim if @price is some(price) { result == price.units * @quantity } else { result == 0 }

  @price_each() * @quantity
}

// A receipt from before the fire is for the thing that was lost. A late one is still for its
// replacement, and would count if the insurer allowed longer.
pub fn Item.replacements(self, policy: Policy) -> List<Receipt> {
  @receipts.filter(receipt => receipt.date >= (policy.fire_date else receipt.date))
}

pub fn Item.count_to_replace(self, policy: Policy) -> Int {
  claim result == max(@quantity - wording.bought_since_fire(self, policy), 0)

  max(@quantity - @replacements(policy).sum(receipt => receipt.quantity), 0)
}
