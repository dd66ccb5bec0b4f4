part of gaps

spec fn paid_with(stage: Stage, extra: Int, group: Group, found: Estimate, policy: Policy) -> Int {
  net_of(
    found.covered.through(stage)
      - group.covered.through(stage)
      + capped(group.owed.through(stage) + extra, group.category.limit),
    policy,
  )
}

spec fn gain_with(
  stage: Stage,
  item: Item,
  filled: Item,
  group: Group,
  found: Estimate,
  policy: Policy,
  today: Date,
) -> Int {
  extra = due(stage, filled, policy, today) - due(stage, item, policy, today)
  paid_with(stage, extra, group, found, policy) - found.paid.through(stage)
}

// What `best_gain` finds in group number `at`.
spec fn gain_in(
  at: Int,
  item: Item,
  guess: Dollars?,
  found: Estimate,
  policy: Policy,
  today: Date,
) -> Int {
  group = found.groups.get(at) else return 0
  filled = filled_in(item, group.category.name, 0, guess, policy)
  if policy.find_category(filled.category) != at { return 0 }
  max(
    gain_with(:first, item, filled, group, found, policy, today),
    gain_with(:recoverable, item, filled, group, found, policy, today),
  )
}

// Calling a row new raises what it's owed the most.
proof fn new_is_worth_most(
  stage: Stage,
  item: Item,
  category: Text,
  age: Years,
  guess: Dollars?,
  policy: Policy,
  today: Date,
) {
  spec aged = filled_in(item, category, age, guess, policy)
  spec new = filled_in(item, category, 0, guess, policy)
  claim due(stage, aged, policy, today) <= due(stage, new, policy, today)

  wording.less_wear_is_owed_more(stage, aged, new, policy, today)
}

// Working from one group's sums gives what going through every row again would.
proof fn shortcut_is_exact(
  stage: Stage,
  at: Size,
  item: Item,
  filled: Item,
  sheet: Sheet,
  found: Estimate,
  today: Date,
) {
  require found.is_for(sheet.items, sheet.policy, today),
    sheet.items.has(item),
    filled.id == item.id
  require sheet.policy.find_category(item.category) is none or filled.category == item.category
  require sheet.policy.find_category(filled.category) == at
  claim wording.gain(stage, filled, sheet.items, sheet.policy, today)
    == gain_with(stage, item, filled, found.groups[at], found, sheet.policy, today)

  wording.one_row_changes(stage, item, filled, sheet.items, sheet.policy, today)
  totals_follow_the_wording(found, stage, sheet.items, sheet.policy, today)
  group_follows_the_wording(found.groups[at], at, stage, sheet.items, sheet.policy, today)
}

proof fn group_gains_at_most(
  at: Size,
  category: Text,
  age: Years,
  item: Item,
  guess: Dollars?,
  sheet: Sheet,
  found: Estimate,
  today: Date,
) {
  spec aged = filled_in(item, category, age, guess, sheet.policy)

  require found.is_for(sheet.items, sheet.policy, today), sheet.items.has(item)
  require sheet.policy.find_category(aged.category) == at

  claim larger_gain(aged, sheet, today) <= gain_in(at, item, guess, found, sheet.policy, today)
  claim if age == 0 {
    larger_gain(aged, sheet, today) == gain_in(at, item, guess, found, sheet.policy, today)
  }

  prove filled_in(item, found.groups[at].category.name, 0, guess, sheet.policy)
    == filled_in(item, category, 0, guess, sheet.policy)
  new_is_worth_most(:first, item, category, age, guess, sheet.policy, today)
  new_is_worth_most(:recoverable, item, category, age, guess, sheet.policy, today)
  shortcut_is_exact(:first, at, item, aged, sheet, found, today)
  shortcut_is_exact(:recoverable, at, item, aged, sheet, found, today)
}

proof fn best_group_gains_most(
  best: Int,
  item: Item,
  guess: Dollars?,
  sheet: Sheet,
  found: Estimate,
  today: Date,
) {
  spec policy = sheet.policy

  require found.is_for(sheet.items, policy, today), sheet.items.has(item)
  require every at in 0..found.groups.size {
    gain_in(at, item, guess, found, policy, today) <= best
  }

  require best == 0
    or any at in 0..found.groups.size { gain_in(at, item, guess, found, policy, today) == best }

  claim is_most_gained(best, item, guess, sheet, today)

  prove every category in policy.categories {
    every age: Years {
      larger_gain(filled_in(item, category.name, age, guess, policy), sheet, today) <= best
    }
  } by {
    if policy.find_category(filled_in(item, category.name, age, guess, policy).category)
        is some(at) {
      group_gains_at_most(at, category.name, age, item, guess, sheet, found, today)
    }
  }

  prove every at in 0..found.groups.size {
    if gain_in(at, item, guess, found, policy, today) != 0 {
      larger_gain(filled_in(item, policy.categories[at].name, 0, guess, policy), sheet, today)
        == gain_in(at, item, guess, found, policy, today)
    }
  } by {
    group_gains_at_most(at, policy.categories[at].name, 0, item, guess, sheet, found, today)
  }
}

proof fn splits_at(prices: [Dollars], at: Size) {
  require at < prices.size
  require every later in 0..prices.size {
    every earlier in 0..later { prices[earlier] <= prices[later] }
  }

  claim prices.count(price => price < prices[at]) <= at < prices.count(price => price <= prices[at])
}
