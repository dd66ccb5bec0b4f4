// A category cell while it's being edited. The grid's own editor is a select, which never sees the
// key that began the edit, and forgets the others after a pause.
import text_search
import extra/data_table { FilterOption }
import extra/data_table/grid
import widgets/combobox
import ../rules/lines { Line }
import ../rules/typed_category { category_named }
import ../state
import ./grid_keys { grid_keys }

pub const no_category = "No category"

// The list marks what Enter would keep, and only the keys move that mark. Typing puts a hint in the
// list's place, or a click that's meant for the row below would pick another category.
pub view CategoryEditor(cursor: grid.cursor<Line>, editing: grid.Editing<Line>, keys: grid_keys) {
  var entered = ""
  live marked = editing.options.find_where(option => option.value == editing.text)
  live label = @marked.map(at => copy editing.options[at].label)
  live offered: List<FilterOption> = if @entered.is_empty() { editing.options } else { [] }
  live list = combobox.choices(@offered, on.pick: pick(value.value))

  task begin {
    @list.open()
    if keys.take_first_key() is some(key) { type_in(key) }
  }

  task follow_the_mark {
    run while @list.is_showing and @marked is some(at)

    Window.scroll_into_view(@list.option_id(at))
  }

  // The grid refuses text that names no category, with a message.
  fn type_in(text: Text) {
    @entered = text
    named = category_named(text, state.sheet.policy.category_names())
    is_none = text.is_blank() or text_search.equals_no_case(text, no_category)
    cursor.set_text(named else if is_none { "" } else { text })
  }

  fn pick(name: Text) {
    cursor.set_text(name)
    _ = cursor.keep()
    Window.focus(cursor.id)
  }

  fn step(by: Int, key: KeyEvent) {
    key.prevent_default()
    option = editing.options.get(@marked.map(at => at + by) else 0) else return
    @entered = ""
    cursor.set_text(option.value)
  }

  <input
    id={cursor.editor_id}
    role="combobox"
    aria-label="Category"
    aria-expanded={@list.is_showing}
    aria-controls={@list.id}
    aria-activedescendant={if @list.is_showing and @marked is some(at) { @list.option_id(at) }}
    aria-invalid={editing.problem is not none}
    autocomplete="off"
    placeholder={@label}
    value={@entered}
    on.input={type_in(value)}
    on.keydown={match event.key {
      "ArrowDown" => step(1, event)
      "ArrowUp" => step(-1, event)
      else => cursor.press_in_editor(event)
    }}
    on.blur={_ = cursor.keep()}
  />
  <combobox.Listbox
    list={@list}
    checked={@offered.filter(option => option.value == editing.text)}
    no_options={@label else "No category starts with that."}
    popup_class={if @offered.is_empty() { "category-hint" } else { none }}
  >
    view row(option) { {option.label} }
  </combobox.Listbox>
}
