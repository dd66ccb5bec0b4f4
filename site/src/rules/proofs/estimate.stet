part of estimate

proof fn in_any_order(found: Estimate, sorted: [Item], items: [Item], policy: Policy, today: Date) {
  require found.is_for(sorted, policy, today), is_permutation(sorted, items)
  claim found.is_for(items, policy, today)

  permutation_filter(sorted, items, item => policy.find_category(item.category) == none)
  prove every at in 0..found.groups.size { found.groups[at].is_for(at, items, policy, today) } by {
    permutation_filter(sorted, items, item => policy.find_category(item.category) == at)
    permutation_transitive(
      found.groups[at].rows.map(row => row.item),
      placed(at, sorted, policy),
      placed(at, items, policy),
    )
  }
}

pub proof fn group_follows_the_wording(
  group: Group,
  at: Size,
  stage: Stage,
  items: [Item],
  policy: Policy,
  today: Date,
) {
  require group.is_for(at, items, policy, today)
  claim group.owed.through(stage) == wording.due_in(at, stage, items, policy, today)
  claim group.covered.through(stage)
    == wording.capped(group.owed.through(stage), group.category.limit)

  prove group.owed.through(stage) == group.rows.sum(row => row.owed.through(stage)) by {
    cases stage
  }

  sum_same(
    group.rows,
    row => row.owed.through(stage),
    row => wording.due(stage, row.item, policy, today),
  )
  permutation_sum(
    group.rows.map(row => row.item),
    placed(at, items, policy),
    item => wording.due(stage, item, policy, today),
  )
  filter_sum(
    items,
    item => policy.find_category(item.category) == at,
    item => wording.due(stage, item, policy, today),
  )
}

pub proof fn totals_follow_the_wording(
  found: Estimate,
  stage: Stage,
  items: [Item],
  policy: Policy,
  today: Date,
) {
  require found.is_for(items, policy, today)
  claim found.covered.through(stage) == wording.covered(stage, items, policy, today)
  claim found.paid.through(stage) == wording.paid(stage, items, policy, today)

  prove found.covered.through(stage) == found.groups.sum(group => group.covered.through(stage)) by {
    cases stage
  }

  prove every at in 0..found.groups.size {
    found.groups[at].covered.through(stage) == wording.capped(
      wording.due_in(at, stage, items, policy, today),
      policy.categories[at].limit,
    )
  } by {
    group_follows_the_wording(found.groups[at], at, stage, items, policy, today)
  }
}
