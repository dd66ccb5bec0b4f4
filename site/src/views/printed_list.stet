// The list to hand to an insurer. It has the facts, and leaves out the family's own guesses at
// wear.
import locale
import extra/data_table { Column, column }
import ../rules/lines { Line }
import ../state
import ./printed_page { Facts, PrintedPage }
import ./words { money, name_of, tenths }

fn columns() -> List<Column> {
  [
    column("room", "Room", sortable: false, cell_class: "wrap"),
    column("name", "Item", sortable: false, cell_class: "wrap"),
    column("category", "Category", sortable: false, cell_class: "wrap"),
    column("quantity", "Qty", sortable: false),
    column("age", "Years old", sortable: false),
    column("price", "Price each", sortable: false, numeric: true),
    column("cost", "Cost new", sortable: false),
  ]
}

pub view PrintedList(on.close) {
  live policy = state.sheet.policy
  live table =
    data_table.table(state.lines_by_room, line => "{line.id}", columns(), is_paged: false)

  <PrintedPage
    title="Personal property lost in a fire"
    aria-label="Printed list"
    class="printed-list"
    on.close={on.close()}
  >
    <Facts family={@policy.family} claim_number={@policy.claim_number}>
      if @policy.fire_date is some(day) { <span>"Fire on {locale.date(day)}"</span> }
      <strong>"Cost to replace: {money(state.sheet.cost())}"</strong>
    </Facts>
    <data_table.Table
      table={@table}
      label="Lost property"
      cards={false}
      empty="Nothing is listed yet."
    >
      view cell(line, field) { {cell_text(line, field) else "to follow"} }
    </data_table.Table>
    <Replacements/>
    <small>"Listed as of {locale.date(state.today)}. More may be added as it's remembered."</small>
  </PrintedPage>
}

view Replacements() {
  live policy = state.sheet.policy
  live replaced = state.sheet.items.filter(item => not item.replacements(@policy).is_empty())

  if @replaced.is_empty() { return }
  <h3>"Replaced so far"</h3>
  <ul>
    for item in @replaced key item.id {
      for at, receipt in item.replacements(@policy) key at {
        <li>
          "{name_of(item.name)} ({item.room}): {receipt.quantity} for {money(receipt.amount.units)}"
          " on {locale.date(receipt.date)}"
          if not receipt.store.is_empty() { " at {receipt.store}" }
        </li>
      }
    }
  </ul>
}

fn cell_text(line: Line, field: Str) -> Text? {
  match field {
    "room" => line.room
    "name" => name_of(line.name)
    "category" => line.category
    "quantity" => "{try line.quantity}"
    "age" => tenths((try line.age).units)
    "price" => money((try line.price).dollars.units)
    else => money((try line.cost).units)
  }
}
