// What has passed between the family and their insurer. The estimate never reads it.
import json { Json }
import time { Date }
import ./amounts { Cents }
import ./item { Quantity, Receipt }
import ./policy { Dollars, Usd }

pub type PaidSum = Usd where 0 < it <= 99_999_999, "must be above $0, and at most $99,999,999"

pub data Payment { id: Int = 0, date: Date, amount: PaidSum, note: Text = "" }
pub Payment is Json

// A request has its own copy of all that it prints, so that it outlasts changes to the rows.
pub data Request { family: Text, claim_number: Text, lines: List<RequestLine>, asked: Cents }
pub Request is Json

pub data RequestLine {
  name: Text,
  room: Text,
  quantity: Quantity,
  date: Date,
  store: Text,
  amount: Dollars,
}

pub RequestLine is Json

pub data KeptRequest { id: Int, sent_on: Date, request: Request }
pub KeptRequest is Json

// No id is ever used again, so a request that's taken back can't be mistaken for a later one.
pub type Ledger {
  pub readonly payments: List<Payment>,
  pub readonly requests: List<KeptRequest>,
  next_id: Int,
}
  // allow(slow-guard): A claim has a few dozen payments.
  claim every later in 0..@payments.size {
    every earlier in 0..later { @payments[earlier].id != @payments[later].id }
  }
  // allow(slow-guard): It has about as many requests.
  claim every later in 0..@requests.size {
    every earlier in 0..later { @requests[earlier].id != @requests[later].id }
  }
  claim every payment in @payments { payment.id < @next_id }
  claim every kept in @requests { kept.id < @next_id }

pub Ledger is Json

pub fn Ledger.new() -> Ledger { Ledger { payments: [], requests: [], next_id: 1 } }

pub fn Ledger.received(self) -> Cents { @payments.sum(payment => payment.amount.units) }

pub fn Ledger.payment(self, id: Int) -> Payment? { @payments.first_where(it => it.id == id) }

// Gives the payment an id. One that's dated after today is refused.
pub fn Ledger.add_payment(edit self, payment: Payment, today: Date) {
  claim @requests == old @requests
  claim if payment.date <= today {
    @payments == old @payments + [Payment { ..payment, id: old @next_id }]
  } else {
    identical(self, old self)
  }

  if payment.date > today { return }
  @payments.push(Payment { ..payment, id: @next_id })
  @next_id += 1
}

// Replaces the payment that has this one's id, unless it has gone.
pub fn Ledger.correct_payment(edit self, payment: Payment, today: Date) {
  claim @requests == old @requests
  claim if payment.date <= today {
    @payments == (old @payments).map(other => if other.id == payment.id { payment } else { other })
  } else {
    identical(self, old self)
  }

  if payment.date > today { return }
  at = @payments.find_where(other => other.id == payment.id) else return
  @payments[at] = payment
}

pub fn Ledger.remove_payment(edit self, id: Int) {
  claim @payments == (old @payments).filter(payment => payment.id != id)
  claim @requests == old @requests

  @payments.retain(payment => payment.id != id)
}

pub fn Ledger.request(self, id: Int) -> read KeptRequest? {
  @requests[try @requests.find_where(kept => kept.id == id)]
}

// This is none if the receipt hasn't been sent.
pub fn Ledger.sent_on(self, receipt: Receipt) -> Date? {
  claim if result is some(day) {
    any kept in @requests { receipt.request == kept.id and kept.sent_on == day }
  } else {
    every kept in @requests { receipt.request != kept.id }
  }

  @request(try receipt.request)?.sent_on
}

// Returns the id for the request's receipts to name.
pub fn Ledger.keep(edit self, request: Request, sent_on: Date) -> Int {
  claim @requests == old @requests + [KeptRequest { id: result, sent_on, request }]
  claim @payments == old @payments and every kept in old @requests { kept.id != result }

  @requests.push(KeptRequest { id: @next_id, sent_on, request })
  @next_id += 1
  @next_id - 1
}

pub fn Ledger.take_back(edit self, id: Int) {
  claim @requests == (old @requests).filter(kept => kept.id != id) and @payments == old @payments

  // Its receipts are unsent again, and every other keeps its day.
  claim every receipt: Receipt {
    @sent_on(receipt) == if receipt.request == id { none } else { old @sent_on(receipt) }
  }

  @requests.retain(kept => kept.id != id)
}
