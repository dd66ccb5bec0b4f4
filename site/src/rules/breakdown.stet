// Where each cent between the cost of replacing everything and the payment goes.
import ./amounts { Amounts }
import ./estimate { Estimate }
import ./policy { cents }
import ./sheet { Sheet }

pub type Horizon = first_payment | all_payments
pub type Cut = uncategorized | wear | category_limits | deductible | overall_limit

// `left` is what remains once `amount` has been taken off.
pub data Step { key cut: Cut, amount: Int, left: Int }

// `found` is the sheet's estimate. The last step leaves what's paid.
pub fn steps_of(sheet: Sheet, found: Estimate, horizon: Horizon) -> List<Step> {
  cost = sheet.cost()
  counted = cost - found.uncategorized.sum(item => item.cost())
  owed = found.groups.sum(group => through(horizon, group.owed))
  covered = through(horizon, found.covered)
  due = max(covered - (cents(sheet.policy.deductible) else 0), 0)
  [
    step(:uncategorized, cost, counted),
    step(:wear, counted, owed),
    step(:category_limits, owed, covered),
    step(:deductible, covered, due),
    step(:overall_limit, due, through(horizon, found.paid)),
  ]
}

fn step(cut: Cut, from: Int, left: Int) -> Step { Step { cut, amount: from - left, left } }

fn through(horizon: Horizon, amounts: Amounts) -> Int {
  if horizon == :first_payment { amounts.first } else { amounts.total() }
}
