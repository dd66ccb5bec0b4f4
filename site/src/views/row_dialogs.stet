// Which row's dialog is open. Any screen can open one.
import ../state
import ./details_dialog { DetailsDialog }
import ./receipt_dialog { ReceiptDialog }

type Opened = details(id: Int) | receipts(id: Int)

var opened: Opened? = none
live row = if @opened is some(:details(id) | :receipts(id)) { state.rows.get(id) } else { none }

pub fn open_details(id: Int) { @opened = :details(id) }

pub fn open_receipts(id: Int) { @opened = :receipts(id) }

// Without this, the dialog of a row that another tab had deleted would come back with the row.
task forget_lost_row {
  run while @row is none

  @opened = none
}

pub view RowDialogs() {
  if @row is some(row) {
    if @opened is some(:details(_)) {
      <DetailsDialog row={row} on.close={@opened = none}/>
    } else {
      <ReceiptDialog row={row} on.close={@opened = none}/>
    }
  }
}
