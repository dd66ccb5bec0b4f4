part of gaps

spec fn paid_with(extra: Int, group: Group, found: Estimate, policy: Policy) -> Int {
  net_of(
    found.covered.first
      - group.covered.first
      + capped(group.owed.first + extra, group.category.limit),
    policy,
  )
}

// What `best_gain` finds in group number `at`.
spec fn gain_in(at: Int, item: Item, typical: Dollars?, found: Estimate, policy: Policy) -> Int {
  group = found.groups.get(at) else return 0
  filled = filled_in(item, group.category.name, 0, typical, policy)
  if policy.find_category(filled.category) != at { return 0 }
  paid_with(max(first_due(filled, policy) - first_due(item, policy), 0), group, found, policy)
    - found.paid.first
}

// Filling a blank in never lowers what a row is owed, and calling it new raises that the most.
proof fn new_is_worth_most(
  item: Item,
  category: Text,
  age: Years,
  typical: Dollars?,
  policy: Policy,
) {
  spec aged = filled_in(item, category, age, typical, policy)
  spec new = filled_in(item, category, 0, typical, policy)
  claim first_due(item, policy) <= first_due(aged, policy) <= first_due(new, policy)
}

// Working from one group's sums gives what going through every row again would.
proof fn shortcut_is_exact(
  at: Size,
  item: Item,
  filled: Item,
  sheet: Sheet,
  found: Estimate,
  today: Date,
) {
  require found.is_for(sheet.items, sheet.policy, today),
    sheet.items.has(item),
    filled.id == item.id
  require sheet.policy.find_category(item.category) is none or filled.category == item.category
  require sheet.policy.find_category(filled.category) == at
  claim wording.gain(:first, filled, sheet.items, sheet.policy, today)
    == paid_with(
      first_due(filled, sheet.policy) - first_due(item, sheet.policy),
      found.groups[at],
      found,
      sheet.policy,
    ) - found.paid.first

  wording.one_row_changes(:first, item, filled, sheet.items, sheet.policy, today)
  totals_follow_the_wording(found, :first, sheet.items, sheet.policy, today)
  group_follows_the_wording(found.groups[at], at, :first, sheet.items, sheet.policy, today)
}

proof fn group_gains_at_most(
  at: Size,
  category: Text,
  age: Years,
  item: Item,
  typical: Dollars?,
  sheet: Sheet,
  found: Estimate,
  today: Date,
) {
  spec aged = filled_in(item, category, age, typical, sheet.policy)

  require found.is_for(sheet.items, sheet.policy, today), sheet.items.has(item)
  require sheet.policy.find_category(aged.category) == at

  claim wording.gain(:first, aged, sheet.items, sheet.policy, today)
    <= gain_in(at, item, typical, found, sheet.policy)
  claim if age == 0 {
    wording.gain(:first, aged, sheet.items, sheet.policy, today)
      == gain_in(at, item, typical, found, sheet.policy)
  }

  prove filled_in(item, found.groups[at].category.name, 0, typical, sheet.policy)
    == filled_in(item, category, 0, typical, sheet.policy)
  new_is_worth_most(item, category, age, typical, sheet.policy)
  shortcut_is_exact(at, item, aged, sheet, found, today)
}

proof fn best_group_gains_most(
  best: Int,
  item: Item,
  typical: Dollars?,
  sheet: Sheet,
  found: Estimate,
  today: Date,
) {
  spec policy = sheet.policy

  require found.is_for(sheet.items, policy, today), sheet.items.has(item)
  require every at in 0..found.groups.size { gain_in(at, item, typical, found, policy) <= best }
  require best == 0
    or any at in 0..found.groups.size { gain_in(at, item, typical, found, policy) == best }

  claim is_most_gained(best, item, typical, sheet, today)

  prove every category in policy.categories {
    every age: Years {
      wording.gain(
        :first,
        filled_in(item, category.name, age, typical, policy),
        sheet.items,
        policy,
        today,
      ) <= best
    }
  } by {
    if policy.find_category(filled_in(item, category.name, age, typical, policy).category)
        is some(at) {
      group_gains_at_most(at, category.name, age, item, typical, sheet, found, today)
    }
  }

  prove every at in 0..found.groups.size {
    if gain_in(at, item, typical, found, policy) != 0 {
      wording.gain(
        :first,
        filled_in(item, policy.categories[at].name, 0, typical, policy),
        sheet.items,
        policy,
        today,
      ) == gain_in(at, item, typical, found, policy)
    }
  } by {
    group_gains_at_most(at, policy.categories[at].name, 0, item, typical, sheet, found, today)
  }
}

proof fn splits_at(prices: [Dollars], at: Size) {
  require at < prices.size
  require every later in 0..prices.size {
    every earlier in 0..later { prices[earlier] <= prices[later] }
  }

  claim prices.count(price => price < prices[at]) <= at < prices.count(price => price <= prices[at])
}
