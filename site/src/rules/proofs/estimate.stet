part of estimate

pub proof fn group_follows_the_wording(
  group: Group,
  at: Size,
  stage: Stage,
  items: [Item],
  policy: Policy,
  today: Date,
) {
  require group.is_for(at, items, policy, today)
  claim group.owed.through(stage) == wording.due_in(at, stage, items, policy, today)
  claim group.covered.through(stage)
    == wording.capped(group.owed.through(stage), group.category.limit)

  prove group.owed.through(stage) == group.rows.sum(row => row.owed.through(stage))

  sum_same(
    group.rows,
    row => row.owed.through(stage),
    row => wording.due(stage, row.item, policy, today),
  )
  permutation_sum(
    group.rows.map(row => row.item),
    placed(at, items, policy),
    item => wording.due(stage, item, policy, today),
  )
}

pub proof fn totals_follow_the_wording(
  found: Estimate,
  stage: Stage,
  items: [Item],
  policy: Policy,
  today: Date,
) {
  require found.is_for(items, policy, today)
  claim found.covered.through(stage) == wording.covered(stage, items, policy, today)
  claim found.paid.through(stage) == wording.paid(stage, items, policy, today)

  prove found.covered.through(stage) == found.groups.sum(group => group.covered.through(stage))

  prove every at in 0..found.groups.size {
    found.groups[at].covered.through(stage) == wording.capped(
      wording.due_in(at, stage, items, policy, today),
      policy.categories[at].limit,
    )
  } by {
    group_follows_the_wording(found.groups[at], at, stage, items, policy, today)
  }
}

proof fn filter_keeps_ids_distinct(at: Size?, items: [Item], policy: Policy) {
  require has_distinct_ids(items)
  claim has_distinct_ids(placed(at, items, policy))
}

proof fn rows_are_the_groups_own(
  group: Group,
  at: Size,
  items: [Item],
  policy: Policy,
  today: Date,
) {
  require group.is_for(at, items, policy, today), has_distinct_ids(items)
  claim every row in group.rows {
    items.has(row.item) and policy.find_category(row.item.category) == at
  }

  claim group.rows.all_distinct(row => row.item.id)

  filter_keeps_ids_distinct(at, items, policy)
}

pub proof fn counts_each_row_once(found: Estimate, items: [Item], policy: Policy, today: Date) {
  require found.is_for(items, policy, today), has_distinct_ids(items)
  claim found.has_each_row_once()

  filter_keeps_ids_distinct(none, items, policy)
  permutation_distinct(found.uncategorized, placed(none, items, policy), item => item.id)
  prove every item in found.uncategorized {
    items.has(item) and policy.find_category(item.category) is none
  }

  prove every at, group in found.groups {
    group.rows.all_distinct(row => row.item.id) and every row in group.rows {
      items.has(row.item) and policy.find_category(row.item.category) == at
    }
  } by {
    rows_are_the_groups_own(group, at, items, policy, today)
  }
}

spec fn if_placed(at: Int?, item: Item, policy: Policy, cents: Int) -> Int {
  if policy.find_category(item.category) == at { cents } else { 0 }
}

proof fn is_in_one_place(item: Item, policy: Policy, cents: Int) {
  claim range_list(0, policy.categories.size).sum(at => if_placed(at, item, policy, cents))
    == cents - if_placed(none, item, policy, cents)

  if policy.find_category(item.category) is some(own) {
    sum_differs_at(
      range_list(0, policy.categories.size),
      own,
      at => if_placed(at, item, policy, cents),
      at => 0,
    )
  }
}

// Adding up the categories, and then the rows that have none, counts every row once.
proof fn sum_by_category(items: [Item], policy: Policy, f: fn(Item) -> Int) {
  claim items.sum(f)
    == placed(none, items, policy).sum(f)
      + range_list(0, policy.categories.size).sum(at => placed(at, items, policy).sum(f))

  spec places = range_list(0, policy.categories.size)
  prove every item in items {
    places.sum(at => if_placed(at, item, policy, f(item)))
      == f(item) - if_placed(none, item, policy, f(item))
  } by {
    is_in_one_place(item, policy, f(item))
  }

  prove every at in places {
    placed(at, items, policy).sum(f) == items.sum(item => if_placed(at, item, policy, f(item)))
  } by {
    filter_sum(items, item => policy.find_category(item.category) == at, f)
  }

  sum_by_rows_or_columns(
    items,
    places,
    (item, at) => if_placed(at, item, policy, f(item)),
    item => f(item) - if_placed(none, item, policy, f(item)),
    at => placed(at, items, policy).sum(f),
  )
  prove placed(none, items, policy).sum(f)
    == items.sum(item => if_placed(none, item, policy, f(item)))
  prove items.sum(item => f(item) - if_placed(none, item, policy, f(item)))
    == items.sum(f) - items.sum(item => if_placed(none, item, policy, f(item)))
}

proof fn sum_by_group(
  found: Estimate,
  items: [Item],
  policy: Policy,
  today: Date,
  f: fn(Item) -> Int,
) {
  require found.is_for(items, policy, today)
  claim items.sum(f)
    == found.uncategorized.sum(f) + found.groups.sum(group => group.rows.sum(row => f(row.item)))

  sum_by_category(items, policy, f)
  prove every at in 0..found.groups.size {
    found.groups[at].rows.sum(row => f(row.item)) == placed(at, items, policy).sum(f)
  } by {
    permutation_sum(found.groups[at].rows.map(row => row.item), placed(at, items, policy), f)
  }
}

pub spec fn share_of(item: Item, stage: Stage, rows: Map<Int, Row>) -> Int {
  row = rows.get(item.id) else return 0
  row.paid.through(stage)
}

pub proof fn shares_add_up(
  found: Estimate,
  rows: Map<Int, Row>,
  stage: Stage,
  items: [Item],
  policy: Policy,
  today: Date,
) {
  require found.is_for(items, policy, today), found.is_indexed_by(rows)
  claim items.sum(item => share_of(item, stage, rows)) == found.paid.through(stage)

  sum_by_group(found, items, policy, today, item => share_of(item, stage, rows))
  prove found.uncategorized.sum(item => share_of(item, stage, rows)) == 0
  prove every group in found.groups {
    group.rows.sum(row => share_of(row.item, stage, rows)) == group.paid.through(stage)
  } by {
    sum_same(group.rows, row => share_of(row.item, stage, rows), row => row.paid.through(stage))
    prove group.rows.sum(row => row.paid.through(stage)) == group.paid.through(stage) by {
      cases stage
    }
  }

  prove found.groups.sum(group => group.paid.through(stage)) == found.paid.through(stage) by {
    cases stage
  }
}

pub proof fn finds_every_row(
  found: Estimate,
  rows: Map<Int, Row>,
  item: Item,
  items: [Item],
  policy: Policy,
  today: Date,
) {
  require found.is_for(items, policy, today), found.is_indexed_by(rows), items.has(item)
  claim rows.get(item.id) is some(row)
    and row.item == item
    and is_due(row.owed, item, policy, today)

  if policy.find_category(item.category) is some(at) {
    prove found.groups[at].rows.map(row => row.item).has(item)
  }
}

proof fn waiting_adds_up(groups: [Group]) {
  claim groups
      .flat_map(group => group.rows.filter(row => row.paid.recoverable > 0))
      .sum(row => row.paid.recoverable)
    == groups.sum(group => group.paid.recoverable)

  if groups.last() is some(last) {
    waiting_adds_up(groups[..groups.size - 1])
    prove last.rows.filter(row => row.paid.recoverable > 0).sum(row => row.paid.recoverable)
      == last.paid.recoverable
  }
}
