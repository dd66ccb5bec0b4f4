// The risks of the deadlines for sending the list, and for replacing things.
import time { Date }
import ../amounts { Cents }
import ../estimate { Estimate, Row, estimate }
import ../policy { Policy }
import ../sheet { Sheet }
import ../valuation { deadline_of }
import ../wording
import ./risk { Risk }
import ./stakes { due_on, lost_after }

pub fn list_deadline_risks(policy: Policy, found: Estimate) -> List<Risk> {
  by = policy.list_due else return []
  if policy.is_list_sent {
    []
  } else {
    [Risk { concern: :send_list(by), stake: found.paid.total() }]
  }
}

// Rows may have extensions, so there's a risk for each different last day.
pub fn replacement_deadline_risks(sheet: Sheet, rows: [Row]) -> List<Risk> {
  claim every risk in result {
    risk.concern is :replace(by, count)
      and count > 0
      and count == due_on(by, rows, sheet.policy).size
      and risk.stake == lost_after(by, sheet)
  }

  claim every row in rows {
    if deadline_of(row.item, sheet.policy) is some(by) {
      any risk in result { risk.concern is :replace(day, _) and day == by }
    }
  }

  var counts = Map<Date, Int>()
  for at, row in rows {
    invariant every day: Date {
      if counts.get(day) is some(count) {
        count > 0 and count == due_on(day, rows[..at], sheet.policy).size
      } else {
        due_on(day, rows[..at], sheet.policy).size == 0
      }
    }

    if deadline_of(row.item, sheet.policy) is some(by) { counts.get_or_insert(by, 0) += 1 }
  }

  var risks = List<Risk>()
  for by, count in counts {
    risks.push(Risk { concern: :replace(by, count), stake: stake_of(by, sheet) })
  }

  risks
}

// The rows' shares won't do, since those that have longer would take up the room under a limit, or
// be left to meet the deductible alone.
fn stake_of(deadline: Date, sheet: Sheet) -> Cents {
  claim result == lost_after(deadline, sheet)

  next = deadline.plus_days(1) else return 0
  paid_on(deadline, sheet) - paid_on(next, sheet)
}

// All the payments together, as they would be estimated on `day`.
pub fn paid_on(day: Date, sheet: Sheet) -> Cents {
  claim result == wording.paid(:recoverable, sheet.items, sheet.policy, day)

  estimate(sheet.items, sheet.policy, day).paid.total()
}
