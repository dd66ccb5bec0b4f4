// What README.md says that each risk's stake is, written for the claims to name. None of this ever
// runs. Like wording.stet, it's kept apart from the code that it judges.
import time { Date }
import ../estimate { Row }
import ../gaps { gaps_of, guess_price, is_most_gained, middle_price }
import ../policy { Policy }
import ../sheet { Sheet }
import ../valuation { deadline_of }
import ../wording
import ./risk { Risk, Term }

// True if the risk is one that this sheet has, and its stake is right. `to_recover` is the rows
// with money still to recover.
pub spec fn is_true_of(risk: Risk, sheet: Sheet, to_recover: [Row], today: Date) -> Bool {
  (policy, stake) = (sheet.policy, risk.stake)
  all_payments = wording.paid(:recoverable, sheet.items, policy, today)
  match risk.concern {
    :send_list(by) => policy.list_due == by and not policy.is_list_sent and stake == all_payments
    :replace(by, rows) =>
      rows > 0 and rows == due_on(by, to_recover, policy).size and stake == lost_after(by, sheet)
    :lapsed(since) =>
      dates_the_lapse(since, sheet, today) and stake > 0 and stake == lapsed_sum(sheet, today)
    :send_receipts | :chase => is_true_follow_up(risk, sheet, today)
    :missing_term(:replace_by) => lacks(policy, :replace_by)
      and stake == all_payments - wording.paid(:claimable, sheet.items, policy, today)
    :missing_term(:fire_date) => lacks(policy, :fire_date)
      and stake
        == wording.paid(:claimable, sheet.items, policy, today)
          - wording.paid(:first, sheet.items, policy, today)
    :missing_term(term) => lacks(policy, term) and stake == all_payments
    :incomplete(_, _, _) => is_true_incomplete_row(risk, sheet, today)
  }
}

pub spec fn is_true_follow_up(risk: Risk, sheet: Sheet, today: Date) -> Bool {
  risk.stake > 0 and match risk.concern {
    :send_receipts => sheet.policy.is_list_sent and risk.stake == wording.unasked(sheet, today)
    :chase => risk.stake == wording.waiting(30, sheet, today)
    else => false
  }
}

pub spec fn is_true_incomplete_row(risk: Risk, sheet: Sheet, today: Date) -> Bool {
  :incomplete(item, gaps, guess) = risk.concern else return false
  sheet.items.has(item)
    and gaps == gaps_of(item, sheet.policy)
    and not gaps.is_empty()
    and guess == guess_price(item, middle_price(sheet.items))
    and is_most_gained(risk.stake, item, guess?.price, sheet, today)
}

pub spec fn due_on(day: Date, rows: [Row], policy: Policy) -> [Row] {
  rows.filter(row => deadline_of(row.item, policy) == day)
}

// How much less the claim is paid once `day` has passed, if nothing more has been replaced.
pub spec fn lost_after(day: Date, sheet: Sheet) -> Int {
  wording.paid(:recoverable, sheet.items, sheet.policy, day)
    - wording.paid(:recoverable, sheet.items, sheet.policy, day.plus_days(1) else day)
}

// True if `since` is the first passed deadline that cost the claim something, or the first of them
// all if none did.
pub spec fn dates_the_lapse(since: Date, sheet: Sheet, today: Date) -> Bool {
  since < today
    and (any item in sheet.items { deadline_of(item, sheet.policy) == since })
    and every item in sheet.items {
      if deadline_of(item, sheet.policy) is some(day) and day < today {
        if lost_after(since, sheet) > 0 {
          since <= day or lost_after(day, sheet) <= 0
        } else {
          since <= day and lost_after(day, sheet) <= 0
        }
      }
    }
}

// What the claim would gain if the policy's deadline were moved to today.
pub spec fn lapsed_sum(sheet: Sheet, today: Date) -> Int {
  wording.paid(:recoverable, sheet.items, Policy { ..sheet.policy, replace_by: today }, today)
    - wording.paid(:recoverable, sheet.items, sheet.policy, today)
}

pub spec fn lacks(policy: Policy, term: Term) -> Bool {
  match term {
    :deductible => policy.deductible is none
    :overall_limit => policy.overall_limit is none
    :list_due => policy.list_due is none and not policy.is_list_sent
    :replace_by => policy.replace_by is none and policy.pays_replacement
    :fire_date => policy.fire_date is none
  }
}
