// Asking the insurer for the money that new receipts have released.
import time { Date }
import ./estimate { Estimate, estimate }
import ./item { Item, Receipt }
import ./ledger { Request, RequestLine }
import ./sheet { Sheet }
import ./standing { standing_of }

// This is none until the list is sent, or if there's nothing to send. `found` is the sheet's
// estimate.
pub fn next_request(sheet: Sheet, found: Estimate, today: Date) -> Request? {
  lines = sheet.items.flat_map(item => {
    item.receipts.filter(it => sheet.is_to_send(it, item)).map(it => line_for(it, item))
  })

  if not sheet.policy.is_list_sent or lines.is_empty() { return none }
  Request {
    family: sheet.policy.family,
    claim_number: sheet.policy.claim_number,
    lines,
    asked: standing_of(sheet, found, today).unasked,
  }
}

fn line_for(receipt: Receipt, item: Item) -> RequestLine {
  RequestLine {
    name: item.name,
    room: item.room,
    quantity: receipt.quantity,
    date: receipt.date,
    store: receipt.store,
    amount: receipt.amount,
  }
}

// Marks the next request as sent, unless there's none or the day is after today.
pub fn send_request(edit sheet: Sheet, sent_on: Date, today: Date) {
  if sent_on > today { return }
  request = next_request(sheet, estimate(sheet.items, sheet.policy, today), today) else return
  sheet.keep_request(request, sent_on)
}
