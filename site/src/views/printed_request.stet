// The page that asks the insurer for what a batch of receipts has released.
import fields
import locale
import time { Date }
import extra/data_table { Column, column }
import ../rules/ledger { Request }
import ./printed_page { Facts, PrintedPage }
import ./words { money, name_of }

// Two receipts can be exactly alike, so the table tells them apart by their place.
data PrintedLine {
  at: Int,
  name: Text,
  room: Text,
  quantity: Int,
  date: Text,
  store: Text,
  amount: Text,
}

PrintedLine is fields.Fields

fn printed_lines(request: Request) -> List<PrintedLine> {
  List.filled_by(request.lines.size, at => {
    line = request.lines[at]
    PrintedLine {
      at,
      name: name_of(line.name),
      room: line.room,
      quantity: line.quantity,
      date: locale.date(line.date),
      store: line.store,
      amount: money(line.amount.units),
    }
  })
}

fn columns() -> List<Column> {
  [
    column("name", "Item", sortable: false, cell_class: "wrap"),
    column("room", "Room", sortable: false, cell_class: "wrap"),
    column("quantity", "Qty", sortable: false),
    column("date", "Bought on", sortable: false),
    column("store", "Store", sortable: false, cell_class: "wrap"),
    column("amount", "Spent", sortable: false, numeric: true),
  ]
}

// `children` are any further controls, which aren't printed. They go above the table, since what's
// below a long one moves as its rows are drawn.
pub view PrintedRequest(request: Request, sent_on: Date?, on.close, children: view()) {
  live lines = printed_lines(request)
  live table = data_table.table(@lines, line => "{line.at}", columns(), is_paged: false)

  <PrintedPage
    title="Request for payment"
    aria-label="Request"
    class="printed-request"
    on.close={on.close()}
  >
    <div class="controls">children()</div>
    <Facts family={request.family} claim_number={request.claim_number}>
      if sent_on is some(day) { <span>"Sent on {locale.date(day)}"</span> }
    </Facts>
    <p class="asking">
      "We have replaced the things below, and enclose the receipts. We ask for "
      <strong>{money(request.asked)}</strong>
      ", by our estimate."
    </p>
    <data_table.Table table={@table} label="Receipts enclosed"/>
  </PrintedPage>
}
