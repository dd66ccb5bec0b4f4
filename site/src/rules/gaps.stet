// What a row lacks, and what filling that in could add to the first payment.
import time { Date }
import ./amounts { Amounts, Cents }
import ./estimate { Estimate, Group, payable }
import ./item { Item }
import ./policy { Dollars, Policy, cents }
import ./valuation { owed_for }

pub type Gap = name | category | age | price

pub fn gaps_of(item: Item, policy: Policy) -> List<Gap> {
  Gap.all.filter(gap => match gap {
    :name => item.name.is_blank()
    :category => policy.find_category(item.category) is none
    :age => item.age is none
    :price => item.price is none
  })
}

// The middle one of the prices that have been given, which stands in for one that hasn't.
pub fn typical_price(items: [Item]) -> Dollars? {
  prices = items.filter_map(item => item.price).sorted()
  if prices.is_empty() { none } else { prices[(prices.size - 1) / 2] }
}

// This supposes that a row with no age was new, and that one with no category belongs in whichever
// pays the most.
pub fn best_gain(
  item: Item,
  typical: Dollars?,
  found: Estimate,
  policy: Policy,
  today: Date,
) -> Cents {
  now = owed_for(item, policy, today).first
  is_placed = policy.find_category(item.category) is not none
  var filled = Item { ..item, age: item.age else 0, price: item.price else typical }
  var best = 0
  for group in found.groups {
    category = group.category.name
    if is_placed and category != item.category { continue }
    filled.category = category
    extra = max(owed_for(filled, policy, today).first - now, 0)
    best = max(best, first_payment_with(extra, group, found, policy) - found.paid.first)
  }

  best
}

// The first payment if `group` were owed `extra` more, found without going through every row again.
fn first_payment_with(extra: Cents, group: Group, found: Estimate, policy: Policy) -> Cents {
  in_group = Amounts { first: group.owed.first + extra }.limited_to(cents(group.category.limit))
  payable(
    Amounts { first: found.covered.first - group.covered.first + in_group.first },
    policy,
  ).first
}
