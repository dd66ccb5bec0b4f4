// Where each cent between the cost of replacing everything and the payment goes.
import time { Date }
import ./amounts { Amounts, Stage }
import ./estimate { Estimate, never_pays_more_than_cost }
import ./policy { cents }
import ./sheet { Sheet }
import ./wording

pub type Horizon = first_payment | all_payments
pub type Cut = uncategorized | wear | category_limits | deductible | overall_limit

// `left` is what remains once `amount` has been taken off.
pub data Step { key cut: Cut, amount: Int, left: Int }

// `found` is the sheet's estimate. The last step leaves what's paid.
pub fn steps_of(sheet: Sheet, found: Estimate, horizon: Horizon) -> List<Step> {
  spec stage = stage_of(horizon)
  claim result.map(it => it.cut)
    == [Cut.uncategorized, :wear, :category_limits, :deductible, :overall_limit]

  // The steps lead from the whole cost to the payment, with no cent unexplained.
  claim result[0].amount + result[0].left == sheet.items.sum(item => wording.cost(item))
  claim every at in 1..5 { result[at].amount + result[at].left == result[at - 1].left }
  claim result[4].left == found.paid.through(stage)

  claim result[0].amount == found.uncategorized.sum(item => wording.cost(item))
  claim result[1].left == found.groups.sum(group => group.owed.through(stage))
  claim result[2].left == found.covered.through(stage)
  claim result[3].amount == min(result[2].left, sheet.policy.deductible?.units else 0)

  cost = sheet.cost()
  counted = cost - found.uncategorized.sum(item => item.cost())
  owed = found.groups.sum(group => through(horizon, group.owed))
  covered = through(horizon, found.covered)
  due = max(covered - (cents(sheet.policy.deductible) else 0), 0)
  [
    step(:uncategorized, cost, counted),
    step(:wear, counted, owed),
    step(:category_limits, owed, covered),
    step(:deductible, covered, due),
    step(:overall_limit, due, through(horizon, found.paid)),
  ]
}

spec fn stage_of(horizon: Horizon) -> Stage {
  if horizon == :first_payment { :first } else { :recoverable }
}

// No step adds money, and the last takes nothing unless the overall limit is reached.
pub proof fn every_step_takes_away(sheet: Sheet, found: Estimate, horizon: Horizon, today: Date) {
  require found.is_for(sheet.items, sheet.policy, today)
  claim if steps_of(sheet, found, horizon) returns steps {
    (every at in 0..5 { steps[at].amount >= 0 })
      and (steps[4].amount == 0 or steps[4].left == sheet.policy.overall_limit?.units)
  }

  never_pays_more_than_cost(found, stage_of(horizon), sheet.items, sheet.policy, today)
}

fn step(cut: Cut, from: Int, left: Int) -> Step { Step { cut, amount: from - left, left } }

fn through(horizon: Horizon, amounts: Amounts) -> Int {
  if horizon == :first_payment { amounts.first } else { amounts.total() }
}
