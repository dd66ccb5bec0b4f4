// The screen for what the insurer has paid, and what they still owe.
import icons { Icon }
import locale
import ../rules/ledger { Payment }
import ../state
import ./payment_dialog { PaymentDialog }
import ./sending { Sending }
import ./words { money }

pub view Payments() {
  <div class="stack">
    <WhereYouStand/>
    <div class="halves">
      <PaymentList/>
      <Sending/>
    </div>
  </div>
}

view WhereYouStand() {
  <section class="paper standing">
    <h2>"Where you stand"</h2>
    <dl>
      <Part label="Received" cents={state.standing.received}>"All the payments below"</Part>
      <Part label="Waiting on the insurer" cents={state.standing.waiting}>
        if state.sheet.policy.is_list_sent {
          "For your list and the receipts you've sent"
        } else {
          "Nothing, until your list is sent"
        }
      </Part>
      <Part label="Not yet asked for" cents={state.standing.unasked}>
        "The rest of the first payment and what's claimable"
      </Part>
      <Part label="Paid ahead" cents={state.standing.ahead}>
        if state.standing.ahead > 0 {
          "This may come off later payments"
        } else {
          "Nothing beyond what's due so far"
        }
      </Part>
    </dl>
  </section>
}

view Part(label: Str, cents: Int, children: view()) {
  <div>
    <dt>{label}</dt>
    <dd class="sum">{money(cents)}</dd>
    <dd class="muted">children()</dd>
  </div>
}

fn remove(id: Int) { state.change(sheet => sheet.ledger.remove_payment(id)) }

view PaymentList() {
  var is_recording = false
  var opened: Int? = none
  live payments = state.sheet.ledger.payments.sorted_by(payment => payment.date)
  live corrected = @payments.first_where(payment => payment.id == @opened)

  // Without this, the dialog of a payment that another tab had removed would come back with it.
  task forget_lost_payment {
    run while @corrected is none

    @opened = none
  }

  <section class="paper payments">
    <h2>"Payments"</h2>
    if @payments.is_empty() {
      <p class="muted">"Record each check or transfer as it comes, including any advance."</p>
    } else {
      <ul class="list">
        for payment in @payments key payment.id {
          <PaymentLine payment={payment} on.correct={@opened = payment.id}/>
        }
      </ul>
    }
    <div class="row">
      <button class="primary" on.click={@is_recording = true}>
        <Icon name={icons.plus}/>"Record a payment"
      </button>
    </div>
  </section>
  if @is_recording {
    <PaymentDialog payment={none} on.close={@is_recording = false}/>
  }
  if @corrected is some(payment) {
    <PaymentDialog payment={payment} on.close={@opened = none}/>
  }
}

view PaymentLine(payment: Payment, on.correct) {
  live what = "the payment of {money(payment.amount.units)} on {locale.date(payment.date)}"

  <li>
    <div>
      <strong>{money(payment.amount.units)}</strong>
      <small>
        {locale.date(payment.date)} if not payment.note.is_empty() { " · {payment.note}" }
      </small>
    </div>
    <button class="ghost icon" aria-label="Correct {@what}" on.click={on.correct()}>
      <Icon name={icons.pencil}/>
    </button>
    <button class="ghost icon" aria-label="Remove {@what}" on.click={remove(payment.id)}>
      <Icon name={icons.trash}/>
    </button>
  </li>
}
