// What a row lacks, and what filling that in could add to the claim.
import time { Date }
import ./amounts { Amounts, Cents, Stage }
import ./estimate { Estimate, Group, group_follows_the_wording, payable, totals_follow_the_wording }
import ./item { Item, Years }
import ./policy { Dollars, Policy, Usd, cents }
import ./sheet { Sheet }
import ./valuation { owed_for }
import ./wording { capped, due, net_of }

part proofs/gaps

pub type Gap = name | category | age | price

pub fn gaps_of(item: Item, policy: Policy) -> List<Gap> {
  claim result.has(:name) == item.name.is_blank()
  claim result.has(:category)
    == every category in policy.categories { category.name != item.category }
  claim result.has(:age) == (item.age is none) and result.has(:price) == (item.price is none)

  Gap.all.filter(gap => match gap {
    :name => item.name.is_blank()
    :category => policy.find_category(item.category) is none
    :age => item.age is none
    :price => item.price is none
  })
}

// The middle one of the prices that have been given.
pub fn middle_price(items: [Item]) -> Dollars? {
  spec given = items.filter_map(item => item.price)
  claim (result is none) == given.is_empty()
  claim if result is some(middle) {
    given.count(price => price < middle) * 2
      < given.size
      <= given.count(price => price <= middle) * 2
  }

  prices = items.filter_map(item => item.price).sorted()
  proof if not prices.is_empty() { splits_at(prices, (prices.size - 1) / 2) }
  if prices.is_empty() { none } else { prices[(prices.size - 1) / 2] }
}

pub type Grounds = other_prices | adjusters_value

// What stands in for a missing price, and what that goes by.
pub data Guess { price: Dollars, grounds: Grounds }

// It's the lowest price at which the row costs at least the adjuster's value, unless the sheet's
// `middle` price is higher. This is none if the row has a price, or there's nothing to go by.
pub fn guess_price(item: Item, middle: Dollars?) -> Guess? {
  claim (result is none)
    == (item.price is not none or (item.agreed_value is none and middle is none))
  claim if result is some(guess) and guess.grounds == :adjusters_value {
    item.agreed_value is some(value) and (guess.price.units - 1) * item.quantity < value.units
  }

  // The other prices are credited only if a cent less would still cover any value.
  claim if result is some(guess) and guess.grounds == :other_prices {
    middle == guess.price
      and if item.agreed_value is some(value) {
        (guess.price.units - 1) * item.quantity >= value.units
      }
  }

  // A guess is never below the middle price, and never cuts the adjuster's value short.
  claim if result is some(guess) {
    guess.price >= (middle else 0)
      and guess.price.units * item.quantity >= (item.agreed_value?.units else 0)
  }

  if item.price is not none { return none }
  if item.agreed_value is some(value) {
    lowest = Usd.units(value.units.ceil_div(item.quantity))
    if lowest >= (middle else 0) { return Guess { price: lowest, grounds: :adjusters_value } }
  }

  Guess { price: try middle, grounds: :other_prices }
}

// The row with its blanks filled in, and the details that it already has left alone.
pub spec fn filled_in(
  item: Item,
  category: Text,
  age: Years,
  price: Dollars?,
  policy: Policy,
) -> Item {
  Item {
    ..item,
    category: if policy.find_category(item.category) is none { category } else { item.category },
    age: item.age else age,
    price: item.price else price,
  }
}

// What the whole claim gains once a row has become `filled`, in its first payment or in all its
// payments together, whichever is more.
spec fn larger_gain(filled: Item, sheet: Sheet, today: Date) -> Int {
  max(
    wording.gain(:first, filled, sheet.items, sheet.policy, today),
    wording.gain(:recoverable, filled, sheet.items, sheet.policy, today),
  )
}

// No age or category adds more than `stake`, and one adds just that.
pub spec fn is_most_gained(
  stake: Int,
  item: Item,
  guess: Dollars?,
  sheet: Sheet,
  today: Date,
) -> Bool {
  (every category in sheet.policy.categories {
    every age: Years {
      larger_gain(filled_in(item, category.name, age, guess, sheet.policy), sheet, today) <= stake
    }
  })
    and (stake == 0 or any category in sheet.policy.categories {
      larger_gain(filled_in(item, category.name, 0, guess, sheet.policy), sheet, today) == stake
    })
}

// This supposes that a row with no age was new, and that one with no category belongs in whichever
// pays the most. `found` is the sheet's estimate.
pub fn best_gain(item: Item, guess: Dollars?, sheet: Sheet, found: Estimate, today: Date) -> Cents {
  claim if found.is_for(sheet.items, sheet.policy, today) and sheet.items.has(item) {
    is_most_gained(result, item, guess, sheet, today)
  }

  policy = sheet.policy
  now = owed_for(item, policy, today)
  is_placed = policy.find_category(item.category) is not none
  var filled = Item { ..item, age: item.age else 0, price: item.price else guess }
  var best = 0
  for at, group in found.groups {
    invariant if is_placed { filled.category == item.category }
    invariant best >= 0
      and every done in 0..at { gain_in(done, item, guess, found, policy, today) <= best }

    if not is_placed { filled.category = group.category.name }

    // If a saved sheet has two categories of one name, rows go in the first.
    if policy.find_category(filled.category) != at { continue }
    paid = paid_after(now, owed_for(filled, policy, today), group, found, policy)
    best = max(best, max(paid.first - found.paid.first, paid.total() - found.paid.total()))
  }

  proof if found.is_for(sheet.items, policy, today) and sheet.items.has(item) {
    best_group_gains_most(best, item, guess, sheet, found, today)
  }

  best
}

// The claim's payments if a row of `group` were owed `filled` in place of `now`, found without
// going through every row again.
fn paid_after(
  now: Amounts,
  filled: Amounts,
  group: Group,
  found: Estimate,
  policy: Policy,
) -> Amounts {
  claim every stage: Stage {
    result.through(stage)
      == paid_with(stage, filled.through(stage) - now.through(stage), group, found, policy)
  }

  in_group = swapped(group.owed, now, filled).limited_to(cents(group.category.limit))
  payable(swapped(found.covered, group.covered, in_group), policy)
}

// A sum, with one of its parts changed for another.
fn swapped(whole: Amounts, from: Amounts, to: Amounts) -> Amounts {
  Amounts {
    first: whole.first - from.first + to.first,
    claimable: whole.claimable - from.claimable + to.claimable,
    recoverable: whole.recoverable - from.recoverable + to.recoverable,
  }
}
