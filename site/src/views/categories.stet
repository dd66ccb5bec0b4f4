// The table of categories, with each one's rate of wear and its limit.
import icons { Icon }
import extra/data_table { Column, column }
import ../rules/policy { Category }
import ../state
import ./entry_fields { SumField }
import ./name_dialog { NameDialog }

fn columns() -> List<Column> {
  [
    column("name", "Category", sortable: false),
    column("yearly_wear", "Wear a year", sortable: false),
    column("limit", "Limit", sortable: false, numeric: true),
  ]
}

fn change(name: Text, make_change: pure fn(edit Category)) {
  state.change(sheet => {
    if sheet.policy.find_category(name) is some(at) {
      make_change(edit sheet.policy.categories[at])
    }
  })
}

pub view Categories() {
  var is_adding = false
  var edited: Text? = none
  live table = data_table.table(
    state.sheet.policy.categories,
    category => category.name,
    columns(),
    is_paged: false,
  )

  <section class="paper">
    <h2>"Wear and limits by category"</h2>
    <p class="muted">
      "Copy any “special limits” that apply to a fire, since some are only for theft. "
      "These rates of wear are guesses to start from. Ask your adjuster for theirs."
    </p>
    <data_table.Table
      table={@table}
      label="Categories"
      cards={false}
      class="categories"
      empty="Add a category, so that your rows can be counted."
    >
      view cell(category, field) {
        <Cell category={category} field={field} on.edit={@edited = category.name}/>
      }
    </data_table.Table>
    <div>
      <button on.click={@is_adding = true}><Icon name={icons.plus}/>"Add a category"</button>
    </div>
  </section>
  if @is_adding {
    <NameDialog
      title="New category"
      taken={state.sheet.policy.category_names()}
      on.save={state.change(sheet => sheet.add_category(value))}
      on.close={@is_adding = false}
    />
  }
  if @edited is some(name) { <EditCategory name={name} on.close={@edited = none}/> }
}

view Cell(category: Category, field: Str, on.edit) {
  match field {
    "name" => <button class="link" on.click={on.edit()}>{category.name}</button>
    "limit" => <SumField
      aria-label="Limit for {category.name}"
      placeholder="No limit"
      amount={category.limit}
      on.enter={change(category.name, it => it.limit = value)}
    />
    else => <span class="input">
      <input
        aria-label="Yearly wear for {category.name}"
        inputmode="numeric"
        value={category.yearly_wear}
        on.change={change(category.name, it => it.yearly_wear = value)}
      />
      <span>"%"</span>
    </span>
  }
}

fn rename(from: Text, to: Text) { state.change(sheet => sheet.rename_category(from, to)) }

fn remove(name: Text) { state.change(sheet => sheet.remove_category(name)) }

view EditCategory(name: Text, on.close) {
  live count = state.sheet.items.count(item => item.category == name)

  <NameDialog
    title="Edit category"
    current={name}
    taken={state.sheet.policy.category_names()}
    on.save={rename(name, value)}
    on.close={on.close()}
  >
    <button
      type="button"
      class="danger"
      on.click={
        remove(name)
        on.close()
      }
    >
      if @count == 0 { "Remove" } else { "Remove from {@count.with_noun("row", "rows")}" }
    </button>
  </NameDialog>
}
