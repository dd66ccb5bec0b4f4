// How much of the first payment and what's claimable has come, has been asked for, or has yet to
// be.
import time { Date }
import ./amounts { Cents }
import ./estimate { Estimate, estimate, totals_follow_the_wording }
import ./item { Item }
import ./sheet { Sheet }
import ./wording

pub data Standing { received: Cents, waiting: Cents, unasked: Cents, ahead: Cents }

pub fn Standing.owed(self) -> Cents { @waiting + @unasked }

// `found` is the sheet's estimate.
pub fn standing_of(sheet: Sheet, found: Estimate, today: Date) -> Standing {
  // Every cent that's due is in just one of the figures.
  claim result.received + result.waiting + result.unasked - result.ahead
    == found.paid.first + found.paid.claimable
  claim result.ahead == 0 or result.waiting + result.unasked == 0

  claim result.received == wording.received(sheet.ledger)
  claim if found.is_for(sheet.items, sheet.policy, today) {
    result.waiting == wording.waiting(none, sheet, today)
      and result.unasked == wording.unasked(sheet, today)
  }

  proof if found.is_for(sheet.items, sheet.policy, today) {
    totals_follow_the_wording(found, :claimable, sheet.items, sheet.policy, today)
  }

  due = due_so_far(found)
  received = sheet.ledger.received()
  waiting = waiting_for(none, sheet, found, today)
  Standing {
    received,
    waiting,
    unasked: max(due - received - waiting, 0),
    ahead: max(received - due, 0),
  }
}

// What's waiting on the insurer, counting only what was sent at least `days` ago if that's given.
pub fn waiting_for(days: Int?, sheet: Sheet, found: Estimate, today: Date) -> Cents {
  claim result <= max(found.paid.first + found.paid.claimable - wording.received(sheet.ledger), 0)
  claim if found.is_for(sheet.items, sheet.policy, today) {
    result == wording.waiting(days, sheet, today)
  }

  proof if found.is_for(sheet.items, sheet.policy, today) {
    totals_follow_the_wording(found, :claimable, sheet.items, sheet.policy, today)
  }

  policy = sheet.policy
  if not policy.is_list_sent { return 0 }
  if policy.list_sent_on is some(day) and not is_old_enough(day, days, today) { return 0 }
  sent = as_sent(days, sheet, today)

  // If a row has more receipts than things, the sent ones alone can be worth more than all of them.
  asked = min(due_so_far(estimate(sent, policy, today)), due_so_far(found))
  max(asked - sheet.ledger.received(), 0)
}

fn due_so_far(found: Estimate) -> Cents { found.paid.first + found.paid.claimable }

fn as_sent(days: Int?, sheet: Sheet, today: Date) -> List<Item> {
  claim identical(result, wording.as_sent(days, sheet.items, sheet.ledger, today))

  sheet.items.map(item => Item {
    ..item,
    receipts: item.receipts.filter(receipt => {
      sheet.ledger.sent_on(receipt) is some(day) and is_old_enough(day, days, today)
    }),
  })
}

fn is_old_enough(day: Date, days: Int?, today: Date) -> Bool {
  claim result == wording.is_long_ago(day, days, today)

  time.days_between(day, today) >= (days else return true)
}
