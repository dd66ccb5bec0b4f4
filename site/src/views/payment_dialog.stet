// A form for a new payment, or for correcting one.
import time { Date }
import widgets/dialog
import ../rules/ledger { PaidSum, Payment }
import ../rules/typed_sum { as_typed }
import ../state
import ./entry_fields { PastDayField }

pub view PaymentDialog(payment: Payment?, on.close) {
  var amount = as_typed(payment?.amount)
  var date: Date? = payment?.date else state.today
  var note = Text(payment?.note else "")
  var is_tried = false
  live title = if payment is none { "Record a payment" } else { "Correct a payment" }

  fn typed_payment() -> Payment? {
    typed = Payment {
      id: payment?.id else 0,
      date: try @date,
      amount: try PaidSum.of((try @amount).dollars),
      note: @note.trim(),
    }

    if typed.date > state.today { none } else { typed }
  }

  fn save() {
    @is_tried = true
    (typed, today) = (typed_payment() else return, state.today)
    if payment is none {
      state.change(sheet => sheet.ledger.add_payment(typed, today))
    } else {
      state.change(sheet => sheet.ledger.correct_payment(typed, today))
    }

    on.close()
  }

  <dialog.Dialog aria-label="Payment" class="row-dialog" on.close={on.close()}>
    <form on.submit={save()}>
      <h2>{@title}</h2>
      <div class="pair">
        <label>
          "Sum"
          <input
            aria-label="Sum"
            autofocus
            required
            inputmode="decimal"
            placeholder="$"
            value={edit @amount}
          />
          if @is_tried and @amount?.dollars == 0 {
            <small class="danger" role="alert">"The sum has to be above zero."</small>
          }
        </label>
        <PastDayField label="Paid on" date={edit @date}/>
      </div>
      <label>
        "Note" <input placeholder="Optional, such as a check number" value={edit @note}/>
      </label>
      <footer>
        <button type="button" on.click={on.close()}>"Cancel"</button>
        <button class="primary">"Save payment"</button>
      </footer>
    </form>
  </dialog.Dialog>
}
