// The risk of money that has lapsed, and the search for the day that it did.
import time { Date }
import ../estimate { Estimate, estimate, totals_follow_the_wording }
import ../policy { Policy }
import ../sheet { Sheet }
import ../valuation { deadline_of }
import ../wording
import ./deadlines { paid_on }
import ./risk { Risk }
import ./stakes { dates_the_lapse, lapsed_sum, lost_after }

part proofs/lapse

// Money that has lapsed stays on the list, since an extension would bring it back.
pub fn lapse_risks(sheet: Sheet, found: Estimate, today: Date) -> List<Risk> {
  spec is_current = found.is_for(sheet.items, sheet.policy, today)
  claim every risk in result {
    risk.concern is :lapsed(since)
      and dates_the_lapse(since, sheet, today)
      and risk.stake > 0
      and (not is_current or risk.stake == lapsed_sum(sheet, today))
  }

  claim if is_current and lapsed_sum(sheet, today) > 0 and result.is_empty() {
    every item in sheet.items {
      wording.meets_deadline(today, item.extended_to, sheet.policy)
    }
  }

  proof if is_current {
    totals_follow_the_wording(found, :recoverable, sheet.items, sheet.policy, today)
  }

  passed = passed_deadlines(sheet, today)
  if passed.is_empty() { return [] }
  extended = Policy { ..sheet.policy, replace_by: today }
  stake = estimate(sheet.items, extended, today).paid.total() - found.paid.total()
  if stake > 0 {
    [Risk { concern: :lapsed(lapse_date(passed, sheet, today)), stake }]
  } else {
    []
  }
}

spec fn are_passed_deadlines(days: [Date], sheet: Sheet, today: Date) -> Bool {
  (every later in 0..days.size {
    every earlier in 0..later { days[earlier] <= days[later] }
  })
    and (every day in days {
      day < today and any item in sheet.items { deadline_of(item, sheet.policy) == day }
    })
    and every item in sheet.items {
      if deadline_of(item, sheet.policy) is some(day) and day < today { days.has(day) }
    }
}

fn passed_deadlines(sheet: Sheet, today: Date) -> List<Date> {
  claim are_passed_deadlines(result, sheet, today)

  deadlines = sheet.items.filter_map(item => deadline_of(item, sheet.policy))
  var passed = deadlines.filter(day => day < today).sorted()
  passed.dedup()
  passed
}

// Each day that's tried takes a whole estimate. But the claim only falls as days pass, so a binary
// search finds its first fall.
fn lapse_date(passed: [Date], sheet: Sheet, today: Date) -> Date {
  proved require not passed.is_empty() and are_passed_deadlines(passed, sheet, today)
  claim dates_the_lapse(result, sheet, today)

  whole = paid_on(passed[0], sheet)
  var low = 0, high: Int = passed.size
  while low < high {
    invariant 0 <= low <= high <= passed.size

    // The claim is still whole after the deadlines before `low`, and has fallen after `high`'s.
    invariant low == 0 or all_paid(day_after(passed[low - 1]), sheet) >= whole
    invariant high == passed.size or all_paid(day_after(passed[high]), sheet) < whole

    middle = (low + high) / 2
    next = passed[middle].plus_days(1) else panic("a day that has passed has a next")
    if paid_on(next, sheet) < whole { high = middle } else { low = middle + 1 }
  }

  proof first_fall_is_first_loss(low, passed, sheet, today)

  // It may never have fallen, if all that an extension would do is let a better receipt count.
  passed.get(low) else passed[0]
}
