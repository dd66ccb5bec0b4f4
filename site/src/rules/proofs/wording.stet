part of wording

proof fn one_row_changes_a_sum(item: Item, changed: Item, items: [Item], f: fn(Item) -> Int) {
  require has_distinct_ids(items), items.has(item), changed.id == item.id
  claim with_row(items, changed).sum(f) == items.sum(f) + f(changed) - f(item)

  if items.find(item) is some(place) {
    sum_differs_at(
      items,
      place,
      other => f(if other.id == changed.id { changed } else { other }),
      f,
    )
  }
}

// A row that's changed within one category, or first given one, moves only that category's sum.
pub proof fn one_row_changes(
  stage: Stage,
  item: Item,
  changed: Item,
  items: [Item],
  policy: Policy,
  today: Date,
) {
  require has_distinct_ids(items), items.has(item), changed.id == item.id
  require policy.find_category(item.category) is none or changed.category == item.category
  claim covered(stage, with_row(items, changed), policy, today)
      - covered(stage, items, policy, today)
    == if policy.find_category(changed.category) is some(at) {
      capped(
        due_in(at, stage, items, policy, today)
          + due(stage, changed, policy, today)
          - due(stage, item, policy, today),
        policy.categories[at].limit,
      ) - capped(due_in(at, stage, items, policy, today), policy.categories[at].limit)
    } else {
      0
    }

  spec after = with_row(items, changed)
  spec places = range_list(0, policy.categories.size)
  spec extra = due(stage, changed, policy, today) - due(stage, item, policy, today)
  prove every at in places {
    due_in(at, stage, after, policy, today)
      == due_in(at, stage, items, policy, today)
        + if policy.find_category(changed.category) == at { extra } else { 0 }
  } by {
    one_row_changes_a_sum(item, changed, items, row => if policy.find_category(row.category) == at {
      due(stage, row, policy, today)
    } else {
      0
    })
  }

  if policy.find_category(changed.category) is some(own) {
    sum_differs_at(
      places,
      own,
      at => capped(due_in(at, stage, after, policy, today), policy.categories[at].limit),
      at => capped(due_in(at, stage, items, policy, today), policy.categories[at].limit),
    )
  }
}

proof fn released_ignores_the_rows_receipts(
  receipts: [Receipt],
  item: Item,
  other: Item,
  policy: Policy,
) {
  require other == Item { ..item, receipts: other.receipts }
  claim released(receipts, other, policy) == released(receipts, item, policy)

  if receipts.size > 0 {
    released_ignores_the_rows_receipts(receipts[..receipts.size - 1], item, other, policy)
  }
}

pub proof fn one_more_receipt(receipt: Receipt, item: Item, replaced: Item, policy: Policy) {
  require replaced == Item { ..item, receipts: replaced.receipts },
    replaced.receipts == item.receipts + [receipt]
  claim first_due(replaced, policy) == first_due(item, policy)
  claim claimable_due(replaced, policy)
    == claimable_due(item, policy) + release(receipt, item.receipts, item, policy)
  claim 0 <= release(receipt, item.receipts, item, policy) <= receipt.amount.units

  released_ignores_the_rows_receipts(replaced.receipts, item, replaced, policy)
}

// What the things that `receipts` replace are owed in all never falls as their worn value rises.
proof fn less_wear_releases_enough(receipts: [Receipt], older: Item, newer: Item, policy: Policy) {
  require newer == Item { ..older, age: newer.age },
    worth_each(older, policy) <= worth_each(newer, policy)

  spec replaced = older.quantity - unreplaced(receipts, older, policy)
  claim worth_each(older, policy) * replaced + released(receipts, older, policy)
    <= worth_each(newer, policy) * replaced + released(receipts, newer, policy)

  if receipts.last() is some(last) {
    spec earlier = receipts[..receipts.size - 1]
    spec things = unreplaced(earlier, older, policy) - unreplaced(receipts, older, policy)
    less_wear_releases_enough(earlier, older, newer, policy)
    prove things
      == if counts(last, older.extended_to, policy) {
        min(last.quantity, unreplaced(earlier, older, policy))
      } else {
        0
      }

    prove worth_each(older, policy) * things + release(last, earlier, older, policy)
      <= worth_each(newer, policy) * things + release(last, earlier, newer, policy)
  }
}

pub proof fn less_wear_is_owed_more(
  stage: Stage,
  older: Item,
  newer: Item,
  policy: Policy,
  today: Date,
) {
  require newer == Item { ..older, age: newer.age },
    worth_each(older, policy) <= worth_each(newer, policy)
  claim due(stage, older, policy, today) <= due(stage, newer, policy, today)

  less_wear_releases_enough(older.receipts, older, newer, policy)
}

pub proof fn more_time_pays_no_less(from: Date, to: Date, items: [Item], policy: Policy) {
  require every item in items {
    if meets_deadline(from, item.extended_to, policy) {
      meets_deadline(to, item.extended_to, policy)
    }
  }

  claim paid(:recoverable, items, policy, from) <= paid(:recoverable, items, policy, to)

  spec places = range_list(0, policy.categories.size)
  prove every at in places {
    due_in(at, :recoverable, items, policy, from) <= due_in(at, :recoverable, items, policy, to)
  } by {
    sum_le(
      items,
      item => if policy.find_category(item.category) == at {
        due(:recoverable, item, policy, from)
      } else {
        0
      },
      item => if policy.find_category(item.category) == at {
        due(:recoverable, item, policy, to)
      } else {
        0
      },
    )
  }
}

proof fn marks_release_nothing(receipts: [Receipt], item: Item, policy: Policy) {
  spec bare = receipts.map(it => Receipt { ..it, request: none })
  claim unreplaced(bare, unmarked(item), policy) == unreplaced(receipts, item, policy)
  claim released(bare, unmarked(item), policy) == released(receipts, item, policy)

  if receipts.size > 0 {
    spec earlier = receipts[..receipts.size - 1]
    marks_release_nothing(earlier, item, policy)
    prove identical(bare[..bare.size - 1], earlier.map(it => Receipt { ..it, request: none }))
  }
}

pub proof fn marks_are_owed_nothing(item: Item, policy: Policy, today: Date) {
  claim first_due(unmarked(item), policy) == first_due(item, policy)
  claim claimable_due(unmarked(item), policy) == claimable_due(item, policy)
  claim recoverable_due(unmarked(item), policy, today) == recoverable_due(item, policy, today)

  marks_release_nothing(item.receipts, item, policy)
}
