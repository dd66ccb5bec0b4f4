// All of one row's details. Each counts as soon as it's entered, as it does in the grid.
import widgets/dialog
import ../rules/adjuster { enter_value, enter_wear }
import ../rules/estimate { Row }
import ../rules/item { Item }
import ../rules/valuation { wear_of }
import ../state
import ./entry_fields { CategoryOptions, DateField, SumField }
import ./row_actions { delete_rows }
import ./row_figures { RowFigures }
import ./words { money, name_of, tenths }

fn change(id: Int, make_change: pure fn(edit Item)) {
  state.change(sheet => {
    var item = sheet.item(id) else return
    make_change(edit item)
    sheet.update(item)
  })
}

pub view DetailsDialog(row: Row, on.close) {
  // A field that goes while it has the focus would lose what's just been typed in it.
  action close() {
    skip if running

    Window.focus("details-done")
    await next_draw()
    await on.close()
  }

  <dialog.Dialog aria-label="Details" class="row-dialog" on.close={close()}>
    <div class="stack">
      <h2>{name_of(row.item.name)}</h2>
      <Basics item={row.item}/>
      <Agreements item={row.item}/>
      <HowItCounts row={row}/>
      <RowFigures row={row}/>
      <div class="row">
        <button
          class="ghost danger"
          on.click={
            delete_rows([row.item.id])
            on.close()
          }
        >
          "Delete row"
        </button>
        <button id="details-done" class="primary end" on.click={on.close()}>"Done"</button>
      </div>
    </div>
  </dialog.Dialog>
}

view Basics(item: Item) {
  live id = item.id

  <div class="pair">
    <label>
      "Name"
      <input
        id="details-name"
        value={item.name}
        on.change={change(@id, it => it.name = value.trim())}
      />
    </label>
    <label>
      "Category"
      <select
        id="details-category"
        value={item.category}
        on.change={change(@id, it => it.category = copy value)}
      >
        <CategoryOptions/>
      </select>
    </label>
  </div>
  <div class="trio">
    <label>
      "Quantity"
      <input
        inputmode="numeric"
        value={item.quantity}
        on.change={change(@id, it => it.quantity = value)}
      />
    </label>
    <label>
      "Age in years"
      <input
        id="details-age"
        inputmode="decimal"
        value={item.age}
        on.change={change(@id, it => it.age = value)}
      />
    </label>
    <label>
      "Price of one"
      <SumField
        id="details-price"
        aria-label="Price of one"
        amount={item.price}
        on.enter={change(@id, it => it.price = value)}
      />
    </label>
  </div>
}

view Agreements(item: Item) {
  <div class="pair">
    <label>
      "Adjuster's wear, in %"
      <input
        inputmode="numeric"
        placeholder={if item.agreed_value is none { "Go by its age" } else { "Go by its value" }}
        value={item.agreed_wear}
        on.change={state.change(sheet => enter_wear(edit sheet, item.id, value))}
      />
    </label>
    <label>
      "Adjuster's value, in $"
      <SumField
        aria-label="Adjuster's value, in $"
        placeholder="Whole row"
        amount={item.agreed_value}
        on.enter={state.change(sheet => enter_value(edit sheet, item.id, value))}
      />
    </label>
  </div>
  <label>
    "Deadline extended to"
    <DateField date={item.extended_to} on.enter={change(item.id, it => it.extended_to = value)}/>
  </label>
}

view HowItCounts(row: Row) {
  <p class="outcome">
    if row.item.price is not none and wear_of(row.item, state.sheet.policy) is some(wear) {
      if row.item.agreed_value is some(value) and value.units > row.item.cost() {
        "A value counts only up to the cost, {money(row.owed.first)}. "
      } else {
        "After {tenths(wear)}% wear, this row was worth {money(row.owed.first)}. "
      }
      "Its share of the limits and the deductible takes off {money(row.owed.first - row.paid.first)}."
    } else {
      "This row will count once it has a price and a category."
    }
  </p>
}
