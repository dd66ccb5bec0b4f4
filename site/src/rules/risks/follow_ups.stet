// The risks that come once the list is sent: receipts to send, and money to chase.
import time { Date }
import ../estimate { Estimate }
import ../sheet { Sheet }
import ../standing { standing_of, waiting_for }
import ../wording
import ./risk { Risk, days_to_pay }
import ./stakes { is_true_follow_up }

pub fn follow_up_risks(sheet: Sheet, found: Estimate, today: Date) -> List<Risk> {
  spec is_current = found.is_for(sheet.items, sheet.policy, today)
  claim if is_current {
    every risk in result { is_true_follow_up(risk, sheet, today) }
  }

  claim if is_current and sheet.policy.is_list_sent and wording.unasked(sheet, today) > 0 {
    any risk in result { risk.concern == :send_receipts }
  }

  claim if is_current and wording.waiting(30, sheet, today) > 0 {
    any risk in result { risk.concern == :chase }
  }

  if not sheet.policy.is_list_sent { return [] }
  risks = [
    Risk { concern: :send_receipts, stake: standing_of(sheet, found, today).unasked },
    Risk { concern: :chase, stake: waiting_for(days_to_pay, sheet, found, today) },
  ]
  risks.filter(risk => risk.stake > 0)
}
