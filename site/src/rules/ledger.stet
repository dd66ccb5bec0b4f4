// What has passed between the family and their insurer. The estimate never reads it.
import json { Json }
import time { Date }
import ./amounts { Cents }
import ./policy { Usd }

pub type PaidSum = Usd where 0 < it <= 99_999_999, "must be above $0, and at most $99,999,999"

pub data Payment { id: Int = 0, date: Date, amount: PaidSum, note: Text = "" }
pub Payment is Json

pub type Ledger { pub readonly payments: List<Payment>, next_id: Int }
  // allow(slow-guard): A claim has a few dozen payments.
  claim every later in 0..@payments.size {
    every earlier in 0..later { @payments[earlier].id != @payments[later].id }
  }
  claim every payment in @payments { payment.id < @next_id }

pub Ledger is Json

pub fn Ledger.new() -> Ledger { Ledger { payments: [], next_id: 1 } }

pub fn Ledger.received(self) -> Cents { @payments.sum(payment => payment.amount.units) }

pub fn Ledger.payment(self, id: Int) -> Payment? { @payments.first_where(it => it.id == id) }

// Gives the payment an id. One that's dated after today is refused.
pub fn Ledger.add_payment(edit self, payment: Payment, today: Date) {
  claim if payment.date <= today {
    @payments == old @payments + [Payment { ..payment, id: old @next_id }]
  } else {
    identical(self, old self)
  }

  if payment.date > today { return }
  @payments.push(Payment { ..payment, id: @next_id })
  @next_id += 1
}

// Replaces the payment that has this one's id, unless it has gone.
pub fn Ledger.correct_payment(edit self, payment: Payment, today: Date) {
  claim if payment.date <= today {
    @payments == (old @payments).map(other => if other.id == payment.id { payment } else { other })
  } else {
    identical(self, old self)
  }

  if payment.date > today { return }
  at = @payments.find_where(other => other.id == payment.id) else return
  @payments[at] = payment
}

pub fn Ledger.remove_payment(edit self, id: Int) {
  claim @payments == (old @payments).filter(payment => payment.id != id)

  @payments.retain(payment => payment.id != id)
}
