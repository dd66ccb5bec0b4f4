import ../rules/item { Item, Quantity, Years }
import ../rules/typed_sum { TypedSum }
import ../state
import ./entry_fields { CategoryOptions }

// A line for typing one thing after another, without leaving the keyboard.
pub view AddRow(room: Text) {
  var name = ""
  var category = ""
  var quantity: Quantity? = none
  var age: Years? = none
  var price: TypedSum? = none

  fn add() {
    item = Item {
      room,
      name: @name.trim(),
      category: @category,
      quantity: @quantity else 1,
      age: @age,
      price: @price?.dollars,
    }

    state.change(sheet => sheet.add(item))
    (@name, @category, @quantity, @age, @price) = ("", "", none, none, none)
    Window.focus("new-name")
  }

  <form on.submit={add()}>
    <label class="name">"What did you lose?" <input id="new-name" value={edit @name}/></label>
    <label class="category">
      "Its category"
      <select value={edit @category}>
        <CategoryOptions/>
      </select>
    </label>
    <label>
      "How many"
      <input id="new-quantity" inputmode="numeric" placeholder="1" value={edit @quantity}/>
    </label>
    <label>"Years old" <input inputmode="decimal" value={edit @age}/></label>
    <label>
      "New price, each" <input inputmode="decimal" placeholder="$" value={edit @price}/>
    </label>
    <button class="primary" disabled={@name.is_blank()}>"Add row"</button>
  </form>
}
