// The whole claim: wear, then each category's limit, then the deductible, then the overall limit.
// What's left is shared back among the rows, so that every column adds up to the cent.
import time { Date }
import ./amounts { Amounts, Cents, Stage, add_up, adds_up, share_out }
import ./item { Item }
import ./policy { Category, Policy, cents }
import ./thing_by_thing { adds_up_its_things, nothing_is_rounded }
import ./valuation { owed_for }
import ./wording { has_distinct_ids, is_due, net_of, placed }

part proofs/estimate

// `owed` is for the row taken alone, and `paid` is its share after the limits and the deductible.
pub type Row { pub readonly item: Item, pub readonly owed: Amounts, pub readonly paid: Amounts }
  claim @owed.first + @owed.claimable + @owed.recoverable <= @item.price_each() * @item.quantity
  // An item's payments never add up to more than its replacement cost.
  claim @paid.first + @paid.claimable + @paid.recoverable <= @item.price_each() * @item.quantity
  claim @paid.fits_in(@owed)

// The rows of one category. `covered` is what its limit leaves of `owed`.
pub type Group {
  pub readonly category: Category,
  pub readonly rows: List<Row>,
  pub readonly owed: Amounts,
  pub readonly covered: Amounts,
  pub readonly paid: Amounts,
}
  claim adds_up(@rows.map(row => row.owed), @owed) and adds_up(@rows.map(row => row.paid), @paid)
  claim @covered == @owed.limited_to(cents(@category.limit)) and @paid.fits_in(@covered)
  claim every row in @rows { row.paid.is_fair_share(row.owed, @paid, @owed) }
  // No category exceeds its limit, however many payments there are.
  claim if @category.limit is some(limit) {
    @paid.first + @paid.claimable + @paid.recoverable <= limit.units
  }

pub type Estimate {
  pub readonly groups: List<Group>,
  pub readonly uncategorized: List<Item>,
  pub readonly covered: Amounts,
  pub readonly paid: Amounts,
}
  claim adds_up(@groups.map(group => group.covered), @covered)
  claim adds_up(@groups.map(group => group.paid), @paid)
  claim every group in @groups { group.paid.is_fair_share(group.covered, @paid, @covered) }

// True if these groups, rows and totals are the ones for `items` under `policy`.
pub spec fn Estimate.is_for(self, items: [Item], policy: Policy, today: Date) -> Bool {
  @groups.size == policy.categories.size
    and (every at in 0..@groups.size { @groups[at].is_for(at, items, policy, today) })
    and is_permutation(@uncategorized, placed(none, items, policy))
    and every stage: Stage {
      @paid.through(stage) == net_of(@covered.through(stage), policy)
    }
}

// A group has the policy's own limit, each of its category's rows once, and what each is owed.
pub spec fn Group.is_for(self, at: Size, items: [Item], policy: Policy, today: Date) -> Bool {
  policy.categories.get(at) == @category
    and is_permutation(@rows.map(row => row.item), placed(at, items, policy))
    and every row in @rows { is_due(row.owed, row.item, policy, today) }
}

// A spare cent goes by the rows' ids, so the order that they come in makes no difference.
pub fn estimate(items: [Item], policy: Policy, today: Date) -> Estimate {
  claim result.is_for(items, policy, today)

  // The totals are what the policy's wording gives for these rows, with one deductible.
  claim every stage: Stage {
    result.paid.through(stage) == wording.paid(stage, items, policy, today)
  }

  // No row is left out, however incomplete it is.
  claim every item in items {
    if policy.find_category(item.category) is some(at) {
      at < result.groups.size and result.groups[at].rows.map(row => row.item).has(item)
    } else {
      result.uncategorized.has(item)
    }
  }

  found = settle(in_id_order(items), policy, today)
  prove every stage: Stage {
    found.paid.through(stage) == wording.paid(stage, items, policy, today)
  } by {
    totals_follow_the_wording(found, stage, items, policy, today)
  }

  found
}

fn in_id_order(items: [Item]) -> List<Item> { items.sorted_by(item => item.id) }

// Sorting never changes the estimate by a cent, in any total or in any row.
pub proof fn order_makes_no_difference(items: [Item], sorted: [Item], policy: Policy, today: Date) {
  require is_permutation(sorted, items)
  require every a in items {
    every b in items { a.id != b.id or identical(a, b) }
  }

  claim identical(estimate(sorted, policy, today), estimate(items, policy, today))

  permutation_sorted(in_id_order(sorted), in_id_order(items), (a, b) => a.id < b.id)
}

// A row with no adjuster's value is worked out thing by thing, in whole cents.
pub proof fn rows_with_no_value_go_thing_by_thing(items: [Item], policy: Policy, today: Date) {
  claim if estimate(items, policy, today) returns found {
    every group in found.groups {
      every row in group.rows {
        row.item.agreed_value is not none or adds_up_its_things(row.owed, row.item, policy, today)
      }
    }
  }

  if estimate(items, policy, today) returns found {
    prove every group in found.groups {
      every row in group.rows {
        row.item.agreed_value is not none or adds_up_its_things(row.owed, row.item, policy, today)
      }
    } by {
      if row.item.agreed_value is none { nothing_is_rounded(row.owed, row.item, policy, today) }
    }
  }
}

// True if the totals are the same, and so is each row's share.
pub spec fn Estimate.pays_as(self, other: Estimate) -> Bool {
  @paid == other.paid
    and @groups.size == other.groups.size
    and every at, group in @groups { group.pays_as(other.groups[at]) }
}

pub spec fn Group.pays_as(self, other: Group) -> Bool {
  @rows.map(row => row.item.id) == other.rows.map(row => row.item.id)
    and @rows.map(row => row.owed) == other.rows.map(row => row.owed)
    and @rows.map(row => row.paid) == other.rows.map(row => row.paid)
}

// Which requests the receipts are in never changes the estimate by a cent, in any total or row.
pub proof fn marks_make_no_difference(items: [Item], marked: [Item], policy: Policy, today: Date) {
  require has_distinct_ids(items),
    identical(marked.map(wording.unmarked), items.map(wording.unmarked))
  claim if estimate(items, policy, today) returns before
      and estimate(marked, policy, today) returns after {
    after.pays_as(before)
  }

  marks_keep_the_order(items, marked)
  if settle(in_id_order(items), policy, today) returns before
      and settle(in_id_order(marked), policy, today) returns after {
    marks_settle_alike(in_id_order(items), in_id_order(marked), before, after, policy, today)
  }
}

// The whole claim is never paid more than its rows with a category would cost new.
pub proof fn never_pays_more_than_cost(
  found: Estimate,
  stage: Stage,
  items: [Item],
  policy: Policy,
  today: Date,
) {
  require found.is_for(items, policy, today)
  claim found.paid.through(stage)
    <= found.covered.through(stage)
    <= found.groups.sum(group => group.owed.through(stage))
    <= items.sum(item => wording.cost(item)) - found.uncategorized.sum(item => wording.cost(item))

  sum_by_group(found, items, policy, today, item => wording.cost(item))
  prove every group in found.groups {
    group.owed.through(stage) <= group.rows.sum(row => wording.cost(row.item))
  } by {
    prove group.owed.through(stage) == group.rows.sum(row => row.owed.through(stage)) by {
      cases stage
    }

    sum_le(group.rows, row => row.owed.through(stage), row => wording.cost(row.item))
  }

  sum_le(
    found.groups,
    group => group.owed.through(stage),
    group => group.rows.sum(row => wording.cost(row.item)),
  )
  prove found.covered.through(stage) == found.groups.sum(group => group.covered.through(stage)) by {
    cases stage
  }

  sum_le(found.groups, group => group.covered.through(stage), group => group.owed.through(stage))
}

fn settle(items: [Item], policy: Policy, today: Date) -> Estimate {
  claim result.is_for(items, policy, today)
  claim result.paid == payable(result.covered, policy)

  // Each category has one group, which has just that category's rows.
  claim result.groups.size == policy.categories.size
  claim every at in 0..result.groups.size {
    result.groups[at].category == policy.categories[at]
      and result.groups[at].rows.map(row => row.item) == items_in(at, items, policy)
  }

  claim result.is_shared_out()
  claim result.uncategorized == items_in(none, items, policy)
  claim every group in result.groups {
    every row in group.rows { is_due(row.owed, row.item, policy, today) }
  }

  unpaid = List.filled_by(policy.categories.size, at => {
    gather(policy.categories[at], items_in(at, items, policy), policy, today)
  })

  asks = unpaid.map(group => group.covered)
  covered = add_up(asks)
  paid = payable(covered, policy)
  shares = share_out(paid, asks)
  groups = List.filled_by(unpaid.size, at => unpaid[at].paying(shares[at]))
  prove every at in 0..groups.size { groups[at].is_for(at, items, policy, today) }
  Estimate { groups, uncategorized: items_in(none, items, policy), covered, paid }
}

// What the policy pays when the categories' limits have left `covered`.
pub fn payable(covered: Amounts, policy: Policy) -> Amounts {
  // The deductible is taken once, across all the rows and all the payments.
  claim result.first == net_of(covered.first, policy)
  claim result.first + result.claimable == net_of(covered.first + covered.claimable, policy)
  claim result.first + result.claimable + result.recoverable
    == net_of(covered.first + covered.claimable + covered.recoverable, policy)
  claim result.fits_in(covered)

  covered.less(cents(policy.deductible) else 0).limited_to(cents(policy.overall_limit))
}

fn items_in(category: Size?, items: [Item], policy: Policy) -> List<Item> {
  claim identical(result, placed(category, items, policy))

  items.filter(item => policy.find_category(item.category) == category)
}

// Returns a group that hasn't been paid anything yet.
fn gather(category: Category, items: [Item], policy: Policy, today: Date) -> Group {
  claim result.category == category and result.rows.map(row => row.item) == items
  claim every row in result.rows { is_due(row.owed, row.item, policy, today) }

  rows = items.map(item => Row { item, owed: owed_for(item, policy, today), paid: Amounts {} })
  owed = add_up(rows.map(row => row.owed))
  Group { category, rows, owed, covered: owed.limited_to(cents(category.limit)), paid: Amounts {} }
}

fn Group.paying(self, paid: Amounts) -> Group {
  proved require paid.fits_in(@covered)
  claim result.paid == paid and result.covered == @covered and result.category == @category
  claim result.rows.map(row => row.item) == @rows.map(row => row.item)
  claim result.rows.map(row => row.owed) == @rows.map(row => row.owed)
  claim result.is_shared_out()

  shares = share_out(paid, @rows.map(row => row.owed))
  rows = List.filled_by(@rows.size, at => Row { ..@rows[at], paid: shares[at] })
  Group { ..self, rows, paid }
}

// True if no id is in two places. A sheet's estimate is like that, as `counts_each_row_once` shows.
pub spec fn Estimate.has_each_row_once(self) -> Bool {
  has_distinct_ids(@uncategorized) and every at, group in @groups {
    every place, row in group.rows {
      (every item in @uncategorized { item.id != row.item.id })
        and every other_at, other_group in @groups {
          every other_place, other in other_group.rows {
            other.item.id != row.item.id or (other_at == at and other_place == place)
          }
        }
    }
  }
}

// The rows that have money still to recover, once there's a receipt for it.
pub fn Estimate.rows_to_recover(self) -> List<Row> {
  claim every row in result {
    row.paid.recoverable > 0 and any group in @groups { group.rows.has(row) }
  }

  claim every group in @groups {
    every row in group.rows { row.paid.recoverable == 0 or result.has(row) }
  }

  claim result.sum(row => row.paid.recoverable) == @paid.recoverable

  proof recoverable_adds_up(@groups)
  @groups.flat_map(group => group.rows.filter(row => row.paid.recoverable > 0))
}

spec fn has_rows(index: Map<Int, Row>, rows: [Row]) -> Bool {
  every row in rows { index.get(row.item.id) == row }
}

spec fn has_unpaid(index: Map<Int, Row>, items: [Item]) -> Bool {
  every item in items {
    index.get(item.id) is some(row) and row.item == item and row.owed == Amounts {}
  }
}

// True if each id leads to that row's own figures, which are zero if it has no category.
pub spec fn Estimate.is_indexed_by(self, rows: Map<Int, Row>) -> Bool {
  has_unpaid(rows, @uncategorized) and every group in @groups { has_rows(rows, group.rows) }
}

// Every row, by its item's id.
pub fn Estimate.rows(self) -> Map<Int, Row> {
  claim if @has_each_row_once() { @is_indexed_by(result) }

  var rows = Map<Int, Row>()
  for at, item in @uncategorized {
    invariant if @has_each_row_once() { has_unpaid(rows, @uncategorized[..at]) }

    rows[item.id] = Row { item, owed: Amounts {}, paid: Amounts {} }
  }

  for at, group in @groups {
    invariant if @has_each_row_once() {
      has_unpaid(rows, @uncategorized)
        and every done in 0..at { has_rows(rows, @groups[done].rows) }
    }

    for place, row in group.rows {
      invariant if @has_each_row_once() {
        has_unpaid(rows, @uncategorized)
          and has_rows(rows, group.rows[..place])
          and every done in 0..at { has_rows(rows, @groups[done].rows) }
      }

      rows[row.item.id] = row
    }
  }

  rows
}
