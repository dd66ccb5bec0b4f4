// How much of the first payment and what's claimable has come, has been asked for, or has yet to
// be.
import time { Date }
import ./amounts { Cents }
import ./estimate { Estimate, estimate }
import ./item { Item }
import ./sheet { Sheet }

pub data Standing { received: Cents, waiting: Cents, unasked: Cents, ahead: Cents }

pub fn Standing.owed(self) -> Cents { @waiting + @unasked }

// `found` is the sheet's estimate.
pub fn standing_of(sheet: Sheet, found: Estimate, today: Date) -> Standing {
  due = due_so_far(found)
  received = sheet.ledger.received()
  waiting = waiting_for(none, sheet, found, today)
  Standing {
    received,
    waiting,
    unasked: max(due - received - waiting, 0),
    ahead: max(received - due, 0),
  }
}

// What's waiting on the insurer, counting only what was sent at least `days` ago if that's given.
pub fn waiting_for(days: Int?, sheet: Sheet, found: Estimate, today: Date) -> Cents {
  policy = sheet.policy
  if not policy.is_list_sent { return 0 }
  if policy.list_sent_on is some(day) and not is_old_enough(day, days, today) { return 0 }
  sent = sheet.items.map(item => Item {
    ..item,
    receipts: item.receipts.filter(receipt => {
      sheet.ledger.sent_on(receipt) is some(day) and is_old_enough(day, days, today)
    }),
  })

  // If a row has more receipts than things, the sent ones alone can be worth more than all of them.
  asked = min(due_so_far(estimate(sent, policy, today)), due_so_far(found))
  max(asked - sheet.ledger.received(), 0)
}

fn due_so_far(found: Estimate) -> Cents { found.paid.first + found.paid.claimable }

fn is_old_enough(day: Date, days: Int?, today: Date) -> Bool {
  time.days_between(day, today) >= (days else return true)
}
