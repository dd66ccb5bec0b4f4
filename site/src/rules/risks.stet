// The missing details and the deadlines, ranked by the money that hangs on each.
import time { Date }
import ./amounts { Cents }
import ./estimate { Estimate, Row, estimate, totals_follow_the_wording }
import ./gaps { best_gain, gaps_of, guessed_price, typical_price }
import ./policy { Policy }
import ./sheet { Sheet }
import ./standing { standing_of, waiting_for }
import ./risks/risk { Risk, Term, days_to_pay }
import ./risks/stakes {
  dates_the_lapse, due_on, is_true_follow_up, is_true_incomplete_row, is_true_of, lacks, lapsed_sum,
  lost_after,
}
import ./valuation { deadline_of }
import ./wording

part proofs/risks

// The largest stake comes first, but distant deadlines come last. `found` is the sheet's estimate.
pub fn risks_of(sheet: Sheet, found: Estimate, today: Date) -> List<Risk> {
  claim every later in 0..result.size {
    every earlier in 0..later {
      if result[earlier].is_distant(today) == result[later].is_distant(today) {
        result[earlier].stake >= result[later].stake
      } else {
        result[later].is_distant(today)
      }
    }
  }

  spec is_current = found.is_for(sheet.items, sheet.policy, today)
  claim if is_current {
    every risk in result { is_true_of(risk, sheet, found.waiting(), today) }
  }

  // Nothing that puts money at stake is left off.
  claim every item in sheet.items {
    gaps_of(item, sheet.policy).is_empty() or any risk in result {
      risk.concern == :incomplete(item, gaps_of(item, sheet.policy))
    }
  }

  claim every term: Term {
    if lacks(sheet.policy, term) {
      any risk in result { risk.concern == :missing_term(term) }
    }
  }

  claim if sheet.policy.list_due is some(by) and not sheet.policy.is_list_sent {
    any risk in result { risk.concern == :send_list(by) }
  }

  claim if is_current and sheet.policy.is_list_sent and wording.unasked(sheet, today) > 0 {
    any risk in result { risk.concern == :send_receipts }
  }

  claim if is_current and wording.waiting(30, sheet, today) > 0 {
    any risk in result { risk.concern == :chase }
  }

  claim every row in found.waiting() {
    if deadline_of(row.item, sheet.policy) is some(by) {
      any risk in result { risk.concern is :replace(day, _) and day == by }
    }
  }

  claim if is_current and lapsed_sum(sheet, today) > 0 {
    every item in sheet.items {
      wording.meets_deadline(today, item.extended_to, sheet.policy)
        or any risk in result { risk.concern is :lapsed(_) }
    }
  }

  proof if is_current {
    totals_follow_the_wording(found, :first, sheet.items, sheet.policy, today)
    totals_follow_the_wording(found, :claimable, sheet.items, sheet.policy, today)
    totals_follow_the_wording(found, :recoverable, sheet.items, sheet.policy, today)
  }

  passed = lapsed(sheet, found, today)
  spec lapse = passed.first()
  deadlines = sending(sheet.policy, found) + replacing(sheet, found.waiting()) + passed
  spec dated = deadlines
  details = missing_terms(sheet.policy, found) + incomplete_rows(sheet, found, today)
  owed = following_up(sheet, found, today)
  ranked = (deadlines + details + owed).sorted_by(risk => (risk.is_distant(today), -risk.stake))
  prove every risk in dated { ranked.has(risk) }
  prove if lapse is some(first) { ranked.has(first) and first.concern is :lapsed(_) }
  ranked
}

fn sending(policy: Policy, found: Estimate) -> List<Risk> {
  by = policy.list_due else return []
  if policy.is_list_sent {
    []
  } else {
    [Risk { concern: :send_list(by), stake: found.paid.total() }]
  }
}

fn following_up(sheet: Sheet, found: Estimate, today: Date) -> List<Risk> {
  spec is_current = found.is_for(sheet.items, sheet.policy, today)
  claim if is_current {
    every risk in result { is_true_follow_up(risk, sheet, today) }
  }

  claim if is_current and sheet.policy.is_list_sent and wording.unasked(sheet, today) > 0 {
    any risk in result { risk.concern == :send_receipts }
  }

  claim if is_current and wording.waiting(30, sheet, today) > 0 {
    any risk in result { risk.concern == :chase }
  }

  if not sheet.policy.is_list_sent { return [] }
  risks = [
    Risk { concern: :send_receipts, stake: standing_of(sheet, found, today).unasked },
    Risk { concern: :chase, stake: waiting_for(days_to_pay, sheet, found, today) },
  ]
  risks.filter(risk => risk.stake > 0)
}

// Rows may have extensions, so there's a risk for each different last day.
fn replacing(sheet: Sheet, rows: [Row]) -> List<Risk> {
  claim every risk in result {
    risk.concern is :replace(by, count)
      and count > 0
      and count == due_on(by, rows, sheet.policy).size
      and risk.stake == lost_after(by, sheet)
  }

  claim every row in rows {
    if deadline_of(row.item, sheet.policy) is some(by) {
      any risk in result { risk.concern is :replace(day, _) and day == by }
    }
  }

  var waiting = Map<Date, Int>()
  for at, row in rows {
    invariant every day: Date {
      if waiting.get(day) is some(count) {
        count > 0 and count == due_on(day, rows[..at], sheet.policy).size
      } else {
        due_on(day, rows[..at], sheet.policy).size == 0
      }
    }

    if deadline_of(row.item, sheet.policy) is some(by) { waiting.get_or_insert(by, 0) += 1 }
  }

  waiting.map((by, count) => Risk { concern: :replace(by, count), stake: stake_of(by, sheet) })
}

// The rows' shares won't do, since those that have longer would take up the room under a limit, or
// be left to meet the deductible alone.
fn stake_of(deadline: Date, sheet: Sheet) -> Cents {
  claim result == lost_after(deadline, sheet)

  next = deadline.plus_days(1) else return 0
  estimate(sheet.items, sheet.policy, deadline).paid.total()
    - estimate(sheet.items, sheet.policy, next).paid.total()
}

// Money that has lapsed stays on the list, since an extension would bring it back.
fn lapsed(sheet: Sheet, found: Estimate, today: Date) -> List<Risk> {
  spec is_current = found.is_for(sheet.items, sheet.policy, today)
  claim every risk in result {
    risk.concern is :lapsed(since)
      and dates_the_lapse(since, sheet, today)
      and risk.stake > 0
      and (not is_current or risk.stake == lapsed_sum(sheet, today))
  }

  claim if is_current and lapsed_sum(sheet, today) > 0 and result.is_empty() {
    every item in sheet.items {
      wording.meets_deadline(today, item.extended_to, sheet.policy)
    }
  }

  proof if is_current {
    totals_follow_the_wording(found, :recoverable, sheet.items, sheet.policy, today)
  }

  passed = passed_deadlines(sheet, today)
  if passed.is_empty() { return [] }
  extended = Policy { ..sheet.policy, replace_by: today }
  stake = estimate(sheet.items, extended, today).paid.total() - found.paid.total()
  if stake > 0 {
    [Risk { concern: :lapsed(lapse_date(passed, sheet, today)), stake }]
  } else {
    []
  }
}

spec fn are_passed_deadlines(days: [Date], sheet: Sheet, today: Date) -> Bool {
  (every later in 0..days.size {
    every earlier in 0..later { days[earlier] <= days[later] }
  })
    and (every day in days {
      day < today and any item in sheet.items { deadline_of(item, sheet.policy) == day }
    })
    and every item in sheet.items {
      if deadline_of(item, sheet.policy) is some(day) and day < today { days.has(day) }
    }
}

fn passed_deadlines(sheet: Sheet, today: Date) -> List<Date> {
  claim are_passed_deadlines(result, sheet, today)

  deadlines = sheet.items.filter_map(item => deadline_of(item, sheet.policy))
  var passed = deadlines.filter(day => day < today).sorted()
  passed.dedup()
  passed
}

// Each day that's tried takes a whole estimate. But the claim only falls as days pass, so a binary
// search finds its first fall.
fn lapse_date(passed: [Date], sheet: Sheet, today: Date) -> Date {
  proved require not passed.is_empty() and are_passed_deadlines(passed, sheet, today)
  claim dates_the_lapse(result, sheet, today)

  whole = paid_on(passed[0], sheet)
  var low = 0, high: Int = passed.size
  while low < high {
    invariant 0 <= low <= high <= passed.size

    // The claim is still whole after the deadlines before `low`, and has fallen after `high`'s.
    invariant low == 0 or all_paid(day_after(passed[low - 1]), sheet) >= whole
    invariant high == passed.size or all_paid(day_after(passed[high]), sheet) < whole

    middle = (low + high) / 2
    next = passed[middle].plus_days(1) else panic("a day that has passed has a next")
    if paid_on(next, sheet) < whole { high = middle } else { low = middle + 1 }
  }

  proof first_fall_is_first_loss(low, passed, sheet, today)

  // It may never have fallen, if all that an extension would do is let a better receipt count.
  passed.get(low) else passed[0]
}

fn paid_on(day: Date, sheet: Sheet) -> Cents {
  claim result == wording.paid(:recoverable, sheet.items, sheet.policy, day)

  estimate(sheet.items, sheet.policy, day).paid.total()
}

// A term's stake is the part of the estimate that can't be trusted without it.
fn missing_terms(policy: Policy, found: Estimate) -> List<Risk> {
  claim every risk in result {
    risk.concern is :missing_term(term)
      and lacks(policy, term)
      and risk.stake == match term {
        :replace_by => found.paid.recoverable
        :fire_date => found.paid.claimable
        else => found.paid.through(:recoverable)
      }
  }

  claim every term: Term {
    if lacks(policy, term) {
      any risk in result { risk.concern == :missing_term(term) }
    }
  }

  paid = found.paid
  terms = [
    (Term.deductible, policy.deductible is none, paid.total()),
    (Term.overall_limit, policy.overall_limit is none, paid.total()),
    (Term.list_due, policy.list_due is none and not policy.is_list_sent, paid.total()),
    (Term.replace_by, policy.replace_by is none and policy.pays_replacement, paid.recoverable),
    (Term.fire_date, policy.fire_date is none, paid.claimable),
  ]
  terms
    .filter(((_, is_missing, _)) => is_missing)
    .map(((term, _, stake)) => Risk { concern: :missing_term(term), stake })
}

fn incomplete_rows(sheet: Sheet, found: Estimate, today: Date) -> List<Risk> {
  claim if found.is_for(sheet.items, sheet.policy, today) {
    every risk in result { is_true_incomplete_row(risk, sheet, today) }
  }

  claim every item in sheet.items {
    gaps_of(item, sheet.policy).is_empty() or any risk in result {
      risk.concern == :incomplete(item, gaps_of(item, sheet.policy))
    }
  }

  typical = typical_price(sheet.items)
  sheet.items.filter_map(item => {
    gaps = gaps_of(item, sheet.policy)
    if gaps.is_empty() { return none }
    some(Risk {
      concern: :incomplete(item, gaps),
      stake: best_gain(item, guessed_price(item, typical), sheet, found, today),
    })
  })
}
