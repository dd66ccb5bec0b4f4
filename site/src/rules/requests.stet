// Asking the insurer for the money that new receipts have released.
import time { Date }
import ./estimate { Estimate, estimate, marks_make_no_difference }
import ./item { Item, Receipt }
import ./ledger { Request, RequestLine }
import ./sheet { Sheet }
import ./standing { standing_of }
import ./wording

spec fn is_next(request: Request, sheet: Sheet, today: Date) -> Bool {
  request.family == sheet.policy.family
    and request.claim_number == sheet.policy.claim_number
    and request.lines == wording.lines_to_send(sheet)
    and request.asked == wording.unasked(sheet, today)
}

// This is none until the list is sent, or if there's nothing to send. `found` is the sheet's
// estimate.
pub fn next_request(sheet: Sheet, found: Estimate, today: Date) -> Request? {
  claim (result is none)
    == (not sheet.policy.is_list_sent or wording.lines_to_send(sheet).is_empty())
  claim if result is some(request) and found.is_for(sheet.items, sheet.policy, today) {
    is_next(request, sheet, today)
  }

  // It never asks for money that has been received or is waiting.
  claim if result is some(request) and found.is_for(sheet.items, sheet.policy, today) {
    request.asked == 0
      or request.asked + wording.received(sheet.ledger) + wording.waiting(none, sheet, today)
        <= wording.due_so_far(sheet, today)
  }

  lines = sheet.items.flat_map(item => {
    item.receipts.filter(it => sheet.is_to_send(it, item)).map(it => line_for(it, item))
  })

  if not sheet.policy.is_list_sent or lines.is_empty() { return none }
  Request {
    family: sheet.policy.family,
    claim_number: sheet.policy.claim_number,
    lines,
    asked: standing_of(sheet, found, today).unasked,
  }
}

fn line_for(receipt: Receipt, item: Item) -> RequestLine {
  RequestLine {
    name: item.name,
    room: item.room,
    quantity: receipt.quantity,
    date: receipt.date,
    store: receipt.store,
    amount: receipt.amount,
  }
}

// Marks the next request as sent, unless there's none or the day is after today.
pub fn send_request(edit sheet: Sheet, sent_on: Date, today: Date) {
  spec before = old sheet
  claim if sent_on <= today
      and before.policy.is_list_sent
      and not wording.lines_to_send(before).is_empty() {
    sheet.ledger.requests.last() is some(kept)
      and sheet.ledger.requests == before.ledger.requests + [kept]
      and kept.sent_on == sent_on
      and is_next(kept.request, before, today)
      and sheet.items == wording.marked(kept.id, before)
      and sheet.policy == before.policy
      and sheet.ledger.payments == before.ledger.payments
  } else {
    identical(sheet, before)
  }

  // What has been sent can't go in a second request.
  claim sheet.ledger.requests == before.ledger.requests or wording.lines_to_send(sheet).is_empty()

  // Once it's sent, nothing is left to ask for, and no figure of the estimate has moved.
  claim sheet.ledger.requests == before.ledger.requests or wording.unasked(sheet, today) == 0
  claim if estimate(before.items, before.policy, today) returns was
      and estimate(sheet.items, sheet.policy, today) returns now {
    now.pays_as(was)
  }

  if sent_on > today { return }
  request = next_request(sheet, estimate(sheet.items, sheet.policy, today), today) else return
  sheet.keep_request(request, sent_on)
  proof if sheet.ledger.requests.last() is some(kept) {
    wording.marking_leaves_nothing_to_send(kept, before, sheet)
    wording.sending_everything_asks_for_it_all(sheet, today)
    wording.marking_changes_just_the_marks(kept.id, before)
    marks_make_no_difference(before.items, sheet.items, sheet.policy, today)
  }
}
