part of wording

proof fn one_row_changes_a_sum(item: Item, changed: Item, items: [Item], f: fn(Item) -> Int) {
  require has_distinct_ids(items), items.has(item), changed.id == item.id
  claim with_row(items, changed).sum(f) == items.sum(f) + f(changed) - f(item)

  if items.find(item) is some(place) {
    sum_differs_at(
      items,
      place,
      other => f(if other.id == changed.id { changed } else { other }),
      f,
    )
  }
}

// A row that's changed within one category, or first given one, moves only that category's sum.
pub proof fn one_row_changes(
  stage: Stage,
  item: Item,
  changed: Item,
  items: [Item],
  policy: Policy,
  today: Date,
) {
  require has_distinct_ids(items), items.has(item), changed.id == item.id
  require policy.find_category(item.category) is none or changed.category == item.category
  claim covered(stage, with_row(items, changed), policy, today)
      - covered(stage, items, policy, today)
    == if policy.find_category(changed.category) is some(at) {
      capped(
        due_in(at, stage, items, policy, today)
          + due(stage, changed, policy, today)
          - due(stage, item, policy, today),
        policy.categories[at].limit,
      ) - capped(due_in(at, stage, items, policy, today), policy.categories[at].limit)
    } else {
      0
    }

  spec after = with_row(items, changed)
  spec places = range_list(0, policy.categories.size)
  spec extra = due(stage, changed, policy, today) - due(stage, item, policy, today)
  prove every at in places {
    due_in(at, stage, after, policy, today)
      == due_in(at, stage, items, policy, today)
        + if policy.find_category(changed.category) == at { extra } else { 0 }
  } by {
    one_row_changes_a_sum(item, changed, items, row => if policy.find_category(row.category) == at {
      due(stage, row, policy, today)
    } else {
      0
    })
  }

  if policy.find_category(changed.category) is some(own) {
    sum_differs_at(
      places,
      own,
      at => capped(due_in(at, stage, after, policy, today), policy.categories[at].limit),
      at => capped(due_in(at, stage, items, policy, today), policy.categories[at].limit),
    )
  }
}

proof fn released_ignores_the_rows_receipts(
  receipts: [Receipt],
  item: Item,
  other: Item,
  policy: Policy,
) {
  require other == Item { ..item, receipts: other.receipts }
  claim parts_released(receipts, other, policy) == parts_released(receipts, item, policy)

  if receipts.size > 0 {
    released_ignores_the_rows_receipts(receipts[..receipts.size - 1], item, other, policy)
  }
}

// If `parts` is at most so many `cents` above `other`, it still is once they're rounded.
pub proof fn rounding_keeps_the_gap(parts: Int, other: Int, cents: Int, item: Item) {
  require parts >= 0, other >= 0, parts <= other + cents * item.quantity
  claim nearest_cent(parts, item) <= nearest_cent(other, item) + cents
}

pub proof fn one_more_receipt(receipt: Receipt, item: Item, replaced: Item, policy: Policy) {
  require replaced == Item { ..item, receipts: replaced.receipts },
    replaced.receipts == item.receipts + [receipt]
  claim first_due(replaced, policy) == first_due(item, policy)
  claim claimable_due(replaced, policy)
    == claimable_due(item, policy) + claimable_by(receipt, item, policy)
  claim 0 <= claimable_by(receipt, item, policy) <= receipt.amount.units

  spec before = parts_released(item.receipts, item, policy)
  spec after = before + parts_released_by(receipt, item.receipts, item, policy)
  released_ignores_the_rows_receipts(replaced.receipts, item, replaced, policy)
  prove 0
    <= parts_released_by(receipt, item.receipts, item, policy)
    <= receipt.amount.units * item.quantity
  rounding_keeps_the_gap(after, before, receipt.amount.units, item)
}

// What the things that `receipts` replace are owed in all never falls as their worn value rises.
proof fn less_wear_releases_enough(receipts: [Receipt], older: Item, newer: Item, policy: Policy) {
  require newer == Item { ..older, age: newer.age },
    first_due(older, policy) <= first_due(newer, policy)

  spec replaced = older.quantity - unreplaced(receipts, older, policy)
  claim first_due(older, policy) * replaced + parts_released(receipts, older, policy)
    <= first_due(newer, policy) * replaced + parts_released(receipts, newer, policy)

  if receipts.last() is some(last) {
    spec earlier = receipts[..receipts.size - 1]
    spec things = unreplaced(earlier, older, policy) - unreplaced(receipts, older, policy)
    less_wear_releases_enough(earlier, older, newer, policy)
    prove things
      == if counts(last, older.extended_to, policy) {
        min(last.quantity, unreplaced(earlier, older, policy))
      } else {
        0
      }

    prove first_due(older, policy) * things + parts_released_by(last, earlier, older, policy)
      <= first_due(newer, policy) * things + parts_released_by(last, earlier, newer, policy)
  }
}

pub proof fn less_wear_is_owed_more(
  stage: Stage,
  older: Item,
  newer: Item,
  policy: Policy,
  today: Date,
) {
  require newer == Item { ..older, age: newer.age },
    first_due(older, policy) <= first_due(newer, policy)
  claim due(stage, older, policy, today) <= due(stage, newer, policy, today)

  spec left = unreplaced(older.receipts, older, policy)
  spec gained = first_due(newer, policy) - first_due(older, policy)
  spec was = parts_released(older.receipts, older, policy)
  spec now = parts_released(older.receipts, newer, policy)
  less_wear_releases_enough(older.receipts, older, newer, policy)
  prove 0 <= left <= older.quantity
  rounding_keeps_the_gap(was, now, gained, older)
  prove withheld(older, policy) <= withheld(newer, policy) + gained
  prove withheld(older, policy) * left <= withheld(newer, policy) * left + gained * left
  rounding_keeps_the_gap(
    was + withheld(older, policy) * left,
    now + withheld(newer, policy) * left,
    gained,
    older,
  )
}

pub proof fn more_time_pays_no_less(from: Date, to: Date, items: [Item], policy: Policy) {
  require every item in items {
    if meets_deadline(from, item.extended_to, policy) {
      meets_deadline(to, item.extended_to, policy)
    }
  }

  claim paid(:recoverable, items, policy, from) <= paid(:recoverable, items, policy, to)

  spec places = range_list(0, policy.categories.size)
  prove every at in places {
    due_in(at, :recoverable, items, policy, from) <= due_in(at, :recoverable, items, policy, to)
  } by {
    sum_le(
      items,
      item => if policy.find_category(item.category) == at {
        due(:recoverable, item, policy, from)
      } else {
        0
      },
      item => if policy.find_category(item.category) == at {
        due(:recoverable, item, policy, to)
      } else {
        0
      },
    )
  }
}

proof fn marks_release_nothing(receipts: [Receipt], item: Item, policy: Policy) {
  spec bare = receipts.map(it => Receipt { ..it, request: none })
  claim unreplaced(bare, unmarked(item), policy) == unreplaced(receipts, item, policy)
  claim parts_released(bare, unmarked(item), policy) == parts_released(receipts, item, policy)

  if receipts.size > 0 {
    spec earlier = receipts[..receipts.size - 1]
    marks_release_nothing(earlier, item, policy)
    prove identical(bare[..bare.size - 1], earlier.map(it => Receipt { ..it, request: none }))
  }
}

pub proof fn marks_are_owed_nothing(item: Item, policy: Policy, today: Date) {
  claim first_due(unmarked(item), policy) == first_due(item, policy)
  claim claimable_due(unmarked(item), policy) == claimable_due(item, policy)
  claim recoverable_due(unmarked(item), policy, today) == recoverable_due(item, policy, today)

  marks_release_nothing(item.receipts, item, policy)
}

proof fn only_what_counts_is_released(
  receipts: [Receipt],
  is_kept: fn(Receipt) -> Bool,
  item: Item,
  policy: Policy,
) {
  require every it in receipts { is_kept(it) or not counts(it, item.extended_to, policy) }
  claim unreplaced(receipts.filter(is_kept), item, policy) == unreplaced(receipts, item, policy)
  claim parts_released(receipts.filter(is_kept), item, policy)
    == parts_released(receipts, item, policy)

  if receipts.last() is some(last) {
    spec earlier = receipts[..receipts.size - 1]
    only_what_counts_is_released(earlier, is_kept, item, policy)
    if is_kept(last) {
      prove identical(receipts.filter(is_kept), earlier.filter(is_kept) + [last])
    } else {
      prove identical(receipts.filter(is_kept), earlier.filter(is_kept))
    }
  }
}

proof fn a_sent_row_is_due_it_all(item: Item, sent: Item, sheet: Sheet, today: Date) {
  require every it in item.receipts { not is_to_send(it, item, sheet) }
  require sent == Item { ..item, receipts: sent.receipts }
  require identical(sent.receipts, item.receipts.filter(it => sheet.ledger.sent_on(it) is not none))
  claim due(:claimable, sent, sheet.policy, today) == due(:claimable, item, sheet.policy, today)

  only_what_counts_is_released(
    item.receipts,
    it => sheet.ledger.sent_on(it) is not none,
    item,
    sheet.policy,
  )
}

proof fn rows_due_alike_are_paid_alike(
  stage: Stage,
  a: [Item],
  b: [Item],
  policy: Policy,
  today: Date,
) {
  require a.size == b.size
  require every i in 0..a.size {
    a[i].category == b[i].category
      and due(stage, a[i], policy, today) == due(stage, b[i], policy, today)
  }

  claim paid(stage, a, policy, today) == paid(stage, b, policy, today)
}

// Once the list is sent, no money is left unasked for unless there's a receipt to send.
pub proof fn sending_everything_asks_for_it_all(sheet: Sheet, today: Date) {
  require sheet.policy.is_list_sent, lines_to_send(sheet).is_empty()
  claim unasked(sheet, today) == 0

  spec sent = as_sent(none, sheet.items, sheet.ledger, today)
  prove every item in sheet.items {
    every it in item.receipts { not is_to_send(it, item, sheet) }
  }

  prove every i in 0..sent.size {
    due(:claimable, sent[i], sheet.policy, today)
      == due(:claimable, sheet.items[i], sheet.policy, today)
  } by {
    a_sent_row_is_due_it_all(sheet.items[i], sent[i], sheet, today)
  }

  rows_due_alike_are_paid_alike(:claimable, sent, sheet.items, sheet.policy, today)
}

pub proof fn marking_changes_just_the_marks(id: Int, sheet: Sheet) {
  claim identical(marked(id, sheet).map(unmarked), sheet.items.map(unmarked))
}

pub proof fn marking_leaves_nothing_to_send(kept: KeptRequest, before: Sheet, after: Sheet) {
  require after.ledger.requests == before.ledger.requests + [kept], after.policy == before.policy
  require after.items == marked(kept.id, before)
  claim lines_to_send(after).is_empty()
}
