// A line for typing one thing after another, without leaving the keyboard.
import widgets/combobox
import ../rules/catalog { guess_category, not_yet_listed, suggestions }
import ../rules/item { Item, Quantity, Years }
import ../rules/typed_sum { TypedSum }
import ../state
import ./entry_fields { CategoryOptions }

const most_prompts = 7

// These are outside the view, so that a half-typed row outlasts a visit to another screen.
var name = ""
var chosen_category: Text? = none
var quantity: Quantity? = none
var age: Years? = none
var price: TypedSum? = none

// The category follows the name until the person chooses one, and has to be one of the policy's.
live wanted_category = @chosen_category else (guess_category(@name) else "")
live category = state.sheet.policy.category(@wanted_category)?.name else ""

fn add(room: Text) {
  item = Item {
    room,
    name: @name.trim(),
    category: @category,
    quantity: @quantity else 1,
    age: @age,
    price: @price?.dollars,
  }

  state.change(sheet => sheet.add(item))
  (@name, @chosen_category, @quantity, @age, @price) = ("", none, none, none, none)
}

pub view AddRow(room: Text, on.added) {
  <form
    on.submit={
      add(room)
      on.added()
      Window.focus("new-name")
    }
  >
    <label class="name">
      "What did you lose?"
      <div>
        <combobox.Combobox
          id="new-name"
          aria-label="What did you lose?"
          text={@name}
          options={suggestions(@name)}
          no_options=""
          on.input={@name = value}
          on.pick={@name = value.name}
        >
          view row(thing) { {thing.name} }
        </combobox.Combobox>
      </div>
    </label>
    <label class="category">
      "Its category"
      <select value={@category} on.change={@chosen_category = value}><CategoryOptions/></select>
    </label>
    <label>
      "How many"
      <input id="new-quantity" inputmode="numeric" placeholder="1" value={edit @quantity}/>
    </label>
    <label>"Years old" <input inputmode="decimal" value={edit @age}/></label>
    <label>
      "New price, each"
      <input inputmode="decimal" placeholder="$ today" value={edit @price}/>
    </label>
    <button class="primary" disabled={@name.is_blank()}>"Add row"</button>
  </form>
}

pub view Prompts(room: Text) {
  live listed = state.sheet.items.filter(item => item.room == room).map(item => item.name)
  live usual = not_yet_listed(room, @listed)

  if not @usual.is_empty() {
    <div class="row prompts">
      <span class="muted">"Did you also have…"</span>
      for thing in @usual[..min(@usual.size, most_prompts)] {
        <button
          class="small"
          on.click={
            @name = thing.name
            Window.focus("new-quantity")
          }
        >
          {thing.name}
        </button>
      }
    </div>
  }
}
