part of estimate

pub proof fn group_follows_the_wording(
  group: Group,
  at: Size,
  stage: Stage,
  items: [Item],
  policy: Policy,
  today: Date,
) {
  require group.is_for(at, items, policy, today)
  claim group.owed.through(stage) == wording.due_in(at, stage, items, policy, today)
  claim group.covered.through(stage)
    == wording.capped(group.owed.through(stage), group.category.limit)

  prove group.owed.through(stage) == group.rows.sum(row => row.owed.through(stage))

  sum_same(
    group.rows,
    row => row.owed.through(stage),
    row => wording.due(stage, row.item, policy, today),
  )
  permutation_sum(
    group.rows.map(row => row.item),
    placed(at, items, policy),
    item => wording.due(stage, item, policy, today),
  )
}

pub proof fn totals_follow_the_wording(
  found: Estimate,
  stage: Stage,
  items: [Item],
  policy: Policy,
  today: Date,
) {
  require found.is_for(items, policy, today)
  claim found.covered.through(stage) == wording.covered(stage, items, policy, today)
  claim found.paid.through(stage) == wording.paid(stage, items, policy, today)

  prove found.covered.through(stage) == found.groups.sum(group => group.covered.through(stage))

  prove every at in 0..found.groups.size {
    found.groups[at].covered.through(stage) == wording.capped(
      wording.due_in(at, stage, items, policy, today),
      policy.categories[at].limit,
    )
  } by {
    group_follows_the_wording(found.groups[at], at, stage, items, policy, today)
  }
}

proof fn filter_keeps_ids_distinct(at: Size?, items: [Item], policy: Policy) {
  require has_distinct_ids(items)
  claim has_distinct_ids(placed(at, items, policy))
}

proof fn rows_are_the_groups_own(
  group: Group,
  at: Size,
  items: [Item],
  policy: Policy,
  today: Date,
) {
  require group.is_for(at, items, policy, today), has_distinct_ids(items)
  claim every row in group.rows {
    items.has(row.item) and policy.find_category(row.item.category) == at
  }

  claim group.rows.all_distinct(row => row.item.id)

  filter_keeps_ids_distinct(at, items, policy)
}

pub proof fn counts_each_row_once(found: Estimate, items: [Item], policy: Policy, today: Date) {
  require found.is_for(items, policy, today), has_distinct_ids(items)
  claim found.has_each_row_once()

  filter_keeps_ids_distinct(none, items, policy)
  permutation_distinct(found.uncategorized, placed(none, items, policy), item => item.id)
  prove every item in found.uncategorized {
    items.has(item) and policy.find_category(item.category) is none
  }

  prove every at, group in found.groups {
    group.rows.all_distinct(row => row.item.id) and every row in group.rows {
      items.has(row.item) and policy.find_category(row.item.category) == at
    }
  } by {
    rows_are_the_groups_own(group, at, items, policy, today)
  }
}

spec fn if_placed(at: Int?, item: Item, policy: Policy, cents: Int) -> Int {
  if policy.find_category(item.category) == at { cents } else { 0 }
}

proof fn is_in_one_place(item: Item, policy: Policy, cents: Int) {
  claim range_list(0, policy.categories.size).sum(at => if_placed(at, item, policy, cents))
    == cents - if_placed(none, item, policy, cents)

  if policy.find_category(item.category) is some(own) {
    sum_differs_at(
      range_list(0, policy.categories.size),
      own,
      at => if_placed(at, item, policy, cents),
      at => 0,
    )
  }
}

// Adding up the categories, and then the rows that have none, counts every row once.
proof fn sum_by_category(items: [Item], policy: Policy, f: fn(Item) -> Int) {
  claim items.sum(f)
    == placed(none, items, policy).sum(f)
      + range_list(0, policy.categories.size).sum(at => placed(at, items, policy).sum(f))

  spec places = range_list(0, policy.categories.size)
  prove every item in items {
    places.sum(at => if_placed(at, item, policy, f(item)))
      == f(item) - if_placed(none, item, policy, f(item))
  } by {
    is_in_one_place(item, policy, f(item))
  }

  prove every at in places {
    placed(at, items, policy).sum(f) == items.sum(item => if_placed(at, item, policy, f(item)))
  } by {
    filter_sum(items, item => policy.find_category(item.category) == at, f)
  }

  sum_by_rows_or_columns(
    items,
    places,
    (item, at) => if_placed(at, item, policy, f(item)),
    item => f(item) - if_placed(none, item, policy, f(item)),
    at => placed(at, items, policy).sum(f),
  )
  prove placed(none, items, policy).sum(f)
    == items.sum(item => if_placed(none, item, policy, f(item)))
  prove items.sum(item => f(item) - if_placed(none, item, policy, f(item)))
    == items.sum(f) - items.sum(item => if_placed(none, item, policy, f(item)))
}

proof fn sum_by_group(
  found: Estimate,
  items: [Item],
  policy: Policy,
  today: Date,
  f: fn(Item) -> Int,
) {
  require found.is_for(items, policy, today)
  claim items.sum(f)
    == found.uncategorized.sum(f) + found.groups.sum(group => group.rows.sum(row => f(row.item)))

  sum_by_category(items, policy, f)
  prove every at in 0..found.groups.size {
    found.groups[at].rows.sum(row => f(row.item)) == placed(at, items, policy).sum(f)
  } by {
    permutation_sum(found.groups[at].rows.map(row => row.item), placed(at, items, policy), f)
  }
}

pub spec fn share_of(item: Item, stage: Stage, rows: Map<Int, Row>) -> Int {
  row = rows.get(item.id) else return 0
  row.paid.through(stage)
}

pub proof fn shares_add_up(
  found: Estimate,
  rows: Map<Int, Row>,
  stage: Stage,
  items: [Item],
  policy: Policy,
  today: Date,
) {
  require found.is_for(items, policy, today), found.is_indexed_by(rows)
  claim items.sum(item => share_of(item, stage, rows)) == found.paid.through(stage)

  sum_by_group(found, items, policy, today, item => share_of(item, stage, rows))
  prove found.uncategorized.sum(item => share_of(item, stage, rows)) == 0
  prove every group in found.groups {
    group.rows.sum(row => share_of(row.item, stage, rows)) == group.paid.through(stage)
  } by {
    sum_same(group.rows, row => share_of(row.item, stage, rows), row => row.paid.through(stage))
    prove group.rows.sum(row => row.paid.through(stage)) == group.paid.through(stage) by {
      cases stage
    }
  }

  prove found.groups.sum(group => group.paid.through(stage)) == found.paid.through(stage) by {
    cases stage
  }
}

pub proof fn finds_every_row(
  found: Estimate,
  rows: Map<Int, Row>,
  item: Item,
  items: [Item],
  policy: Policy,
  today: Date,
) {
  require found.is_for(items, policy, today), found.is_indexed_by(rows), items.has(item)
  claim rows.get(item.id) is some(row)
    and row.item == item
    and is_due(row.owed, item, policy, today)

  if policy.find_category(item.category) is some(at) {
    prove found.groups[at].rows.map(row => row.item).has(item)
  }
}

proof fn recoverable_adds_up(groups: [Group]) {
  claim groups
      .flat_map(group => group.rows.filter(row => row.paid.recoverable > 0))
      .sum(row => row.paid.recoverable)
    == groups.sum(group => group.paid.recoverable)

  if groups.last() is some(last) {
    recoverable_adds_up(groups[..groups.size - 1])
    prove last.rows.filter(row => row.paid.recoverable > 0).sum(row => row.paid.recoverable)
      == last.paid.recoverable
  }
}

spec fn Group.is_shared_out(self) -> Bool {
  @rows.map(row => row.paid) == share_out(@paid, @rows.map(row => row.owed))
}

spec fn Estimate.is_shared_out(self) -> Bool {
  @groups.map(group => group.paid) == share_out(@paid, @groups.map(group => group.covered))
    and every group in @groups { group.is_shared_out() }
}

proof fn marks_keep_the_order(items: [Item], marked: [Item]) {
  require has_distinct_ids(items),
    identical(marked.map(wording.unmarked), items.map(wording.unmarked))
  claim identical(
    in_id_order(marked).map(wording.unmarked),
    in_id_order(items).map(wording.unmarked),
  )

  permutation_map(in_id_order(marked), marked, wording.unmarked)
  permutation_map(in_id_order(items), items, wording.unmarked)
  permutation_distinct(in_id_order(items), items, item => item.id)
  permutation_sorted(
    in_id_order(marked).map(wording.unmarked),
    in_id_order(items).map(wording.unmarked),
    (a, b) => a.id < b.id,
  )
}

proof fn marks_leave_a_group_alike(a: Group, b: Group, policy: Policy, today: Date) {
  require identical(
    a.rows.map(row => row.item).map(wording.unmarked),
    b.rows.map(row => row.item).map(wording.unmarked),
  )
  require every row in a.rows { is_due(row.owed, row.item, policy, today) }
  require every row in b.rows { is_due(row.owed, row.item, policy, today) }
  claim a.rows.map(row => row.item.id) == b.rows.map(row => row.item.id)
  claim a.rows.map(row => row.owed) == b.rows.map(row => row.owed)
  claim a.owed == b.owed

  prove a.rows.size == b.rows.size
  prove every at in 0..a.rows.size {
    a.rows[at].owed == b.rows[at].owed and a.rows[at].item.id == b.rows[at].item.id
  } by {
    prove identical(wording.unmarked(a.rows[at].item), wording.unmarked(b.rows[at].item))
    wording.marks_are_owed_nothing(a.rows[at].item, policy, today)
    wording.marks_are_owed_nothing(b.rows[at].item, policy, today)
  }
}

proof fn marks_keep_the_places(at: Size, items: [Item], policy: Policy) {
  claim identical(
    placed(at, items, policy).map(wording.unmarked),
    placed(at, items.map(wording.unmarked), policy),
  )
}

proof fn marks_settle_alike(
  items: [Item],
  marked: [Item],
  before: Estimate,
  after: Estimate,
  policy: Policy,
  today: Date,
) {
  require identical(marked.map(wording.unmarked), items.map(wording.unmarked))
  require before.is_for(items, policy, today), after.is_for(marked, policy, today)
  require before.is_shared_out(), after.is_shared_out()
  require every at, group in before.groups {
    group.rows.map(row => row.item) == placed(at, items, policy)
  }

  require every at, group in after.groups {
    group.rows.map(row => row.item) == placed(at, marked, policy)
  }

  claim after.pays_as(before)

  prove every at in 0..after.groups.size {
    after.groups[at].rows.map(row => row.item.id) == before.groups[at].rows.map(row => row.item.id)
      and after.groups[at].rows.map(row => row.owed) == before.groups[at].rows.map(row => row.owed)
      and after.groups[at].covered == before.groups[at].covered
  } by {
    marks_keep_the_places(at, items, policy)
    marks_keep_the_places(at, marked, policy)
    marks_leave_a_group_alike(after.groups[at], before.groups[at], policy, today)
  }

  // The same sums are covered, so the same is paid.
  prove after.covered == before.covered
  prove after.paid.through(:first) == before.paid.through(:first)
  prove after.paid.through(:claimable) == before.paid.through(:claimable)
  prove after.paid.through(:recoverable) == before.paid.through(:recoverable)

  // The sharing goes by those sums alone, among the categories and then among their rows.
  prove after.groups.map(group => group.paid) == before.groups.map(group => group.paid)
}
