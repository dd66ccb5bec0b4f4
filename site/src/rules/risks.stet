// The To do list, ranked by the money that hangs on each entry. risks/ finds each kind of entry.
import time { Date }
import ./estimate { Estimate, totals_follow_the_wording }
import ./gaps { gaps_of }
import ./risks/blanks { incomplete_row_risks, missing_term_risks }
import ./risks/deadlines { list_deadline_risks, replacement_deadline_risks }
import ./risks/follow_ups { follow_up_risks }
import ./risks/lapse { lapse_risks }
import ./risks/risk { Risk, Term }
import ./risks/stakes { is_true_of, lacks, lapsed_sum }
import ./sheet { Sheet }
import ./valuation { deadline_of }
import ./wording

// The largest stake comes first, but distant deadlines come last. `found` is the sheet's estimate.
pub fn risks_of(sheet: Sheet, found: Estimate, today: Date) -> List<Risk> {
  claim every later in 0..result.size {
    every earlier in 0..later {
      if result[earlier].is_distant(today) == result[later].is_distant(today) {
        result[earlier].stake >= result[later].stake
      } else {
        result[later].is_distant(today)
      }
    }
  }

  spec is_current = found.is_for(sheet.items, sheet.policy, today)
  claim if is_current {
    every risk in result { is_true_of(risk, sheet, found.rows_to_recover(), today) }
  }

  // Nothing that puts money at stake is left off.
  claim every item in sheet.items {
    gaps_of(item, sheet.policy).is_empty() or any risk in result {
      risk.concern is :incomplete(row, gaps, _)
        and row == item
        and gaps == gaps_of(item, sheet.policy)
    }
  }

  claim every term: Term {
    if lacks(sheet.policy, term) {
      any risk in result { risk.concern == :missing_term(term) }
    }
  }

  claim if sheet.policy.list_due is some(by) and not sheet.policy.is_list_sent {
    any risk in result { risk.concern == :send_list(by) }
  }

  claim if is_current and sheet.policy.is_list_sent and wording.unasked(sheet, today) > 0 {
    any risk in result { risk.concern == :send_receipts }
  }

  claim if is_current and wording.waiting(30, sheet, today) > 0 {
    any risk in result { risk.concern == :chase }
  }

  claim every row in found.rows_to_recover() {
    if deadline_of(row.item, sheet.policy) is some(by) {
      any risk in result { risk.concern is :replace(day, _) and day == by }
    }
  }

  claim if is_current and lapsed_sum(sheet, today) > 0 {
    every item in sheet.items {
      wording.meets_deadline(today, item.extended_to, sheet.policy)
        or any risk in result { risk.concern is :lapsed(_) }
    }
  }

  proof if is_current {
    totals_follow_the_wording(found, :first, sheet.items, sheet.policy, today)
    totals_follow_the_wording(found, :claimable, sheet.items, sheet.policy, today)
    totals_follow_the_wording(found, :recoverable, sheet.items, sheet.policy, today)
  }

  // Risks that tie stay in this order.
  unranked = list_deadline_risks(sheet.policy, found)
    + replacement_deadline_risks(sheet, found.rows_to_recover())
    + lapse_risks(sheet, found, today)
    + missing_term_risks(sheet.policy, found)
    + incomplete_row_risks(sheet, found, today)
    + follow_up_risks(sheet, found, today)
  unranked.sorted_by(risk => (risk.is_distant(today), -risk.stake))
}
