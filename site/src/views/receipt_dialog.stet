// One row's receipts, and a form that says what a new one is worth as it's typed.
import icons { Icon }
import locale
import time { Date }
import widgets/dialog
import widgets/toasts
import ../rules/estimate { Row }
import ../rules/item { Item, Quantity, Receipt }
import ../rules/receipts { Reason, add_receipt, outcome_of, remove_receipt }
import ../rules/typed_sum { TypedSum }
import ../rules/valuation { timing_of }
import ../state
import ./row_figures { RowFigures }
import ./words { money, name_of }

table explain(reason: Reason) -> Str {
  :in_full          => "That's all that was withheld on what you bought."
  :spent_less       => "You spent less than the listed price, and a policy pays back only what you spent beyond the worn value."
  :spent_more       => "You spent more than the listed price, and payments stop there. If the same thing now costs more, update the row's price."
  :limited          => "A limit in your policy stops the rest."
  :under_deductible => "The rest goes toward your deductible, which hasn't been met yet."
  :late             => "It's dated after the deadline. If your insurer allows longer, enter that in the row's details."
  :before_fire      => "It's dated before the fire, so it isn't for a replacement."
  :not_counted      => "It will count once this row has a price and a category."
  :not_worn         => "Nothing was withheld for wear on this row."
  :cash_value       => "Your policy is set to actual cash value, which never pays wear back."
}

pub view ReceiptDialog(row: Row, on.close) {
  live item = row.item

  <dialog.Dialog aria-label="Receipts" class="row-dialog" on.close={on.close()}>
    <div class="stack">
      <h2>"Replacing: {name_of(@item.name)}"</h2>
      <RowFigures row={row}/>
      if not @item.receipts.is_empty() {
        <ul class="list">
          for at, receipt in @item.receipts key at { <ReceiptLine item={@item} receipt={receipt}/> }
        </ul>
      }
      if @item.count_to_replace(state.sheet.policy) > 0 {
        <NewReceipt item={@item} key={@item.receipts.size} on.close={on.close()}/>
      } else {
        <p class="muted">"Everything on this row has a receipt."</p>
        <div class="row"><button class="end" autofocus on.click={on.close()}>"Close"</button></div>
      }
    </div>
  </dialog.Dialog>
}

fn remove(id: Int, receipt: Receipt) {
  state.change(sheet => remove_receipt(edit sheet, id, receipt))
}

// A double click mustn't also remove the receipt that moves up into this one's place.
view ReceiptLine(item: Item, receipt: Receipt) {
  <li>
    <div>
      "{money(receipt.amount.units)} for {receipt.quantity}"
      <small>
        {locale.date(receipt.date)} if not receipt.store.is_empty() { " · {receipt.store}" }
      </small>
      if state.sheet.ledger.sent_on(receipt) is some(day) {
        <small class="sent">"Sent {locale.date(day)}"</small>
      }
    </div>
    match timing_of(receipt, item, state.sheet.policy) {
      :in_time => {}
      :late => <span class="missing">"After the deadline"</span>
      :before_fire => <span class="missing">"Before the fire"</span>
    }
    <button
      class="ghost icon"
      aria-label="Remove the receipt for {money(receipt.amount.units)}"
      on.click={if event.click_count < 2 { remove(item.id, receipt) }}
    >
      <Icon name={icons.trash}/>
    </button>
  </li>
}

view NewReceipt(item: Item, on.close) {
  live left = item.count_to_replace(state.sheet.policy)
  var amount: TypedSum? = none

  // A guess here could spread one thing's price over several, and make the receipt worth nothing.
  var quantity: Quantity? = if @left == 1 { 1 } else { none }
  var date: Date? = state.today
  var store = ""
  live outcome = typed_receipt().map(receipt => outcome_of(receipt, item, state.sheet, state.today))

  fn typed_receipt() -> Receipt? {
    receipt = Receipt {
      date: try @date,
      amount: (try @amount).dollars,
      quantity: try @quantity,
      store: @store.trim(),
    }

    if receipt.quantity > @left or receipt.date > state.today { return none }
    receipt
  }

  fn add() {
    (id, gain) = (item.id, @outcome?.gain else return)
    receipt = typed_receipt() else return
    state.change(sheet => add_receipt(edit sheet, id, receipt))
    toasts.show("Receipt added. You could claim {money(gain)} more.")
    on.close()
  }

  <form on.submit={add()}>
    <div class="pair">
      <label>
        "Total spent"
        <input autofocus required inputmode="decimal" placeholder="$" value={edit @amount}/>
      </label>
      <label>
        "How many it's for"
        <input type="number" required min="1" max={@left} value={edit @quantity}/>
      </label>
      <label>
        "Bought on" <input type="date" required max="{state.today}" value={edit @date}/>
      </label>
      <label>"Store" <input placeholder="Optional" value={edit @store}/></label>
    </div>
    <p class="outcome" role="status">
      if @outcome is some(outcome) {
        <strong>"You could claim {money(outcome.gain)} more."</strong>
        {explain(outcome.reason)}
      } else if @quantity is none {
        "Enter what you've spent and how many it's for, up to {@left}, to see what you could claim."
      } else {
        "Enter what you've spent, on up to {@left} of these, to see what you could claim."
      }
    </p>
    <footer>
      <button type="button" on.click={on.close()}>"Close"</button>
      <button class="primary">"Add receipt"</button>
    </footer>
  </form>
}
