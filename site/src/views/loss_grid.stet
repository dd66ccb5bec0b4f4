// The spreadsheet of one room, or of the whole house.
import extra/data_table { Column, FilterOption, column }
import extra/data_table/cells
import extra/data_table/grid
import widgets/shortcuts
import ../rules/lines { Line, store_line }
import ../state
import ./add_row { AddRow, Prompts }
import ./grid_cells { Cell, payment }
import ./row_actions { TickedActions, copy_rows }
import ./row_dialogs { open_details, open_receipts }
import ./words { money }

const copy_command = shortcuts.Command { id: 0, label: "Copy this row", keys: "mod+d" }

fn columns_for(categories: [Text]) -> List<Column> {
  blank = FilterOption { value: "", label: "No category" }
  options = [blank] + categories.map(name => FilterOption { value: name, label: name })
  [
    column("name", "Item", width: 190, cell_class: "cell-name"),
    column("room", "Room", hidden: true),
    column("category", "Category", options: options, width: 148),
    number_column("quantity", "Qty", 60),
    number_column("age", "Age", 84),
    number_column("price", "Price each", 104),
    number_column("wear", "Wear", 68),
    number_column("first", "First payment", 118),
    number_column("claimable", "Claimable", 100),
    number_column("recoverable", "Recoverable", 112),
    data_table.actions_column("Actions", width: 160),
  ]
}

fn number_column(field: Literal, label: Str, width: data_table.Width) -> Column {
  column(field, label, width: width, numeric: true, cell_class: "cell-{field}", searchable: false)
}

fn is_typed(field: Str) -> Bool { field is "name" | "category" | "quantity" | "age" | "price" }

fn store(edits: [grid.Edit<Line>]) {
  state.change(sheet => {
    for change in edits { store_line(edit sheet, change.after, change.fields) }
  })
}

pub view LossGrid(room: Text?) {
  live lines = state.lines.filter(line => room is none or room == line.room)
  live columns = columns_for(state.sheet.policy.category_names())
  live table =
    data_table.table(@lines, line => "{line.id}", @columns, is_paged: false, selectable: true)
  live cursor = grid.cursor(
    @table,
    can_edit: (_, field) => is_typed(field),
    group_by: if room is none { "room" } else { "" },
    on.edit: store(value),
    on.open: open(value),
  )

  live ticked = @table.selected_rows().map(line => line.id)
  var listener = shortcuts.Listener()

  fn current_line() -> Line? {
    position = try @cursor.lines[(try @cursor.cell).line].position()
    @table.row_at(position)?.record
  }

  fn open(line: Line) {
    is_on_button = @cursor.cell?.column == @table.visible_columns.size - 1
    if is_on_button { open_receipts(line.id) } else { open_details(line.id) }
  }

  fn press(key: KeyEvent) {
    if @listener.press(key, [copy_command]) is none or @cursor.editing is not none { return }
    if current_line() is some(line) { copy_rows([line.id]) }
  }

  // A search or a long room mustn't make a new row seem to have vanished.
  action show_newest() {
    restart if running

    @table.show(@table.shown_query.unfiltered())
    await next_draw()
    line = @cursor.lines.find_where(it => it.position() == @lines.size - 1) else return
    @cursor.go_to(cells.Cell { line, column: 0 })
  }

  if room is some(name) { <AddRow room={name} on.added={show_newest()}/> }
  <div class="row">
    <data_table.Search table={@table}/>
    <data_table.Filter table={@table} field="category"/>
    if @ticked.is_empty() {
      <small class="muted end wide-only">
        "Click a cell and type to change it. "
        <shortcuts.KeyCaps keys={copy_command.keys}/>
        " copies its row."
      </small>
    } else {
      <TickedActions ids={@ticked} on.done={@table.clear_selection()}/>
    }
  </div>
  <grid.Grid
    table={@table}
    cursor={@cursor}
    label="Belongings"
    on.keydown={press(event)}
    class="pin-first loss-grid"
    empty="Nothing is listed here yet. Picture yourself in the doorway, and look around from left to right."
  >
    view cell(line, field) { <Cell line={line} field={field}/> }
    view subtotal(group, field) {
      if field is "first" | "claimable" | "recoverable" {
        <span class="subtotal">
          {money(@table.rows_at(group.positions).sum(line => payment(line, field) else 0))}
        </span>
      }
    }
  </grid.Grid>
  if room is some(name) { <Prompts room={name}/> }
}
