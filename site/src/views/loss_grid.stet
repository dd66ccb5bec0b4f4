// The spreadsheet of one room, or of the whole house. On a phone, its rows are cards.
import browser
import extra/data_table { Column, FilterOption, column }
import extra/data_table/cells
import extra/data_table/grid
import widgets/shortcuts
import widgets/toasts
import ../rules/lines { Line, filter_value, in_room, store_line }
import ../state
import ./add_row { AddRow, Prompts }
import ./category_editor { CategoryEditor, no_category }
import ./chosen_cell { chosen_cell }
import ./device
import ./grid_cells { CardCell, Cell, payment }
import ./grid_keys { grid_keys }
import ./row_actions { TickedActions, copy_rows }
import ./row_dialogs { open_details, open_receipts }
import ./words { money }

const nothing_yet = "Nothing is listed here yet. Picture yourself in the doorway, and look around."
const copy_command = shortcuts.Command { id: 0, label: "Copy this row", keys: "mod+d" }

fn columns_for(categories: [Text]) -> List<Column> {
  var choices: List<Text?> = [none]
  for name in categories { choices.push_unique(name) }

  options = choices.map(it => FilterOption { value: it else "", label: it else no_category })
  filters = choices.map(it => FilterOption { value: filter_value(it), label: it else no_category })
  [
    column("name", "Item", width: 190, cell_class: "cell-name"),
    column("room", "Room", hidden: true),
    column("category", "Category", options: options, width: 148, cell_class: "cell-category"),
    column(
      "filed_under",
      "Category",
      sortable: false,
      options: filters,
      hidden: true,
      searchable: false,
    ),
    number_column("quantity", "Qty", 60),
    number_column("age", "Age", 84),
    number_column("price", "Price each", 104),
    number_column("wear", "Wear", 68),
    number_column("first", "First payment", 118),
    number_column("claimable", "Claimable", 100),
    number_column("recoverable", "Recoverable", 112),
    data_table.actions_column("Actions", width: 160),
  ]
}

fn number_column(field: Literal, label: Str, width: data_table.Width) -> Column {
  column(field, label, width: width, numeric: true, cell_class: "cell-{field}", searchable: false)
}

fn is_typed(field: Str) -> Bool { field is "name" | "category" | "quantity" | "age" | "price" }

fn store(edits: [grid.Edit<Line>]) {
  state.change(sheet => {
    for change in edits { store_line(edit sheet, change.after, change.fields) }
  })
}

pub view LossGrid(room: Text?) {
  var rows_added = 0
  live lines = in_room(state.lines, room)
  live columns = columns_for(state.sheet.policy.category_names())
  live table =
    data_table.table(@lines, line => "{line.id}", @columns, is_paged: false, selectable: true)

  // A search mustn't make a new row seem to have vanished.
  fn show_newest() {
    @table.show(@table.shown_query.unfiltered())
    @rows_added += 1
    if device.is_narrow { toasts.show("Added to the list below.", duration: 2s) }
  }

  if room is some(name) { <AddRow room={name} on.added={show_newest()}/> }
  if not @lines.is_empty() { <Toolbar table={@table}/> }
  if device.is_narrow {
    <data_table.Table
      table={@table}
      label="Belongings"
      class="loss-cards"
      empty={nothing_yet}
      cell={CardCell}
    />
  } else {
    <Spreadsheet table={@table} is_grouped={room is none} rows_added={@rows_added}/>
  }
  if room is some(name) { <Prompts room={name}/> }
}

view Toolbar(table: data_table.table<Line>) {
  live ticked = table.selected_rows().map(line => line.id)

  <div class="row grid-tools">
    <data_table.Search table={table}/>
    <data_table.Filter table={table} field="filed_under"/>
    if not @ticked.is_empty() {
      <TickedActions ids={@ticked} on.done={table.clear_selection()}/>
    } else if not device.is_narrow {
      <small class="muted end">
        "Click a cell and type to change it. "
        <shortcuts.KeyCaps keys={copy_command.keys}/>
        " copies its row."
      </small>
    }
  </div>
}

// The cursor goes to the last row whenever `rows_added` grows.
view Spreadsheet(table: data_table.table<Line>, is_grouped: Bool, rows_added: Int) {
  var listener = shortcuts.Listener()
  live chosen = chosen_cell(
    table,
    can_edit: field => is_typed(field),
    group_by: if is_grouped { "room" } else { "" },
    on.edit: store(value),
    on.open: open(value),
  )

  live keys = grid_keys(@chosen)

  task follow_new_rows {
    run while rows_added > 0
    restart on rows_added

    line =
      @chosen.cursor.lines.find_where(it => it.position() == table.records.size - 1) else return
    @chosen.go_to(cells.Cell { line, column: 0 })
  }

  fn open(line: Line) {
    is_on_buttons = @chosen.cursor.cell?.column == table.visible_columns.size - 1
    if is_on_buttons { open_receipts(line.id) } else { open_details(line.id) }
  }

  fn press(key: KeyEvent) {
    if @listener.press(key, [copy_command]) is none or @chosen.cursor.editing is not none { return }
    if @chosen.is_lost { return }
    cell = @chosen.cursor.cell else return
    position = @chosen.cursor.lines[cell.line].position() else return
    if table.row_at(position) is some(row) { copy_rows([row.record.id]) }
  }

  <grid.Grid
    table={table}
    cursor={@chosen.cursor}
    label="Belongings"
    class="pin-first loss-grid"
    empty={nothing_yet}
    cell={Cell}
    class.is-lost={@chosen.is_lost}
    on.mount={@keys.listen(element)}
    on.mousedown={@chosen.point(event)}
    on.keydown={press(event)}
  >
    view editor(editing) {
      if editing.column.field == "category" {
        <CategoryEditor cursor={@chosen.cursor} editing={editing} keys={@keys}/>
      } else {
        <grid.Editor cursor={@chosen.cursor} editing={editing}/>
      }
    }
    view subtotal(group, field) {
      if field is "first" | "claimable" | "recoverable" {
        <span class="subtotal">
          {money(table.rows_at(group.positions).sum(line => payment(line, field) else 0))}
        </span>
      }
    }
  </grid.Grid>
}
