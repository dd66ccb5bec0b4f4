// Keeps typing in the row that the person chose. The grid's cursor follows a row that moves, but it
// slips to a neighbor if the row goes, and it takes rows that move under a held pointer for a drag.
import browser
import extra/data_table
import extra/data_table/cells { Cell }
import extra/data_table/grid
import ../rules/lines { Line }
import ../state

// The arguments are as for `grid.cursor`, but `can_edit` is given just the field.
pub helper chosen_cell(
  table: data_table.table<Line>,
  can_edit: fn(Text) -> Bool,
  group_by: Str,
  on.edit: List<grid.Edit<Line>>,
  on.open: Line,
) {
  // This is the line that the chosen row was on, from when that goes until another is chosen.
  var lost_at: Size? = none

  // These are `current` and the table's query, as `follow_the_row` last saw them.
  var chosen: (Text, Cell)? = none
  var query = table.shown_query

  var edits: List<grid.Edit<Line>> = []

  pub live is_lost = @lost_at is not none

  pub live cursor = grid.cursor(
    table,
    can_edit: (_, field) => can_edit(field) and not @is_lost,
    group_by: group_by,
    on.edit: @edits += value,
    on.open: if not @is_lost { on.open(value) },
  )

  // The cursor's cell, with the key of the row that it's in.
  live current = @cursor.cell.map(cell => (@cursor.key_of(@cursor.lines[cell.line]), cell))

  // The grid reports an edit before it moves the cursor for the key or click that ended it. So the
  // edit waits until here, where that move has been noted.
  task follow_the_row {
    restart on @current, table.shown_query, @edits.is_empty()

    // A row that the person's own search hides isn't lost, as they have to come back to the grid.
    is_same_search = replace(edit @query, table.shown_query) == table.shown_query
    if @chosen is some((row, cell)) and line_of(row) != cell.line {
      @cursor.end_drag()
      if line_of(row) is none and is_same_search and not @is_lost { @lost_at = cell.line }
    }

    @chosen = @current
    if not @edits.is_empty() { store(replace(edit @edits, [])) }
  }

  // Another sheet's rows have the same ids.
  task drop_the_edit {
    restart on state.swaps

    if @cursor.editing is not none { @cursor.cancel() }
  }

  fn line_of(row: Str) -> Size? {
    @cursor.lines.find_where(line => @cursor.key_of(line) == row)
  }

  fn top() -> F64? {
    document.get_element_by_id(@cursor.id)?.get_bounding_client_rect().top
  }

  // An edit can also move the whole grid, by changing what the page says above it.
  action store(made: List<grid.Edit<Line>>) {
    overlap if running

    before = top()
    on.edit(made)
    await next_draw()
    if top() != before { @cursor.end_drag() }
  }

  pub fn go_to(cell: Cell) {
    @lost_at = none
    @cursor.go_to(cell)
  }

  // Chooses the row that was below the lost one, or the one that was above it.
  pub fn step_from_lost_row(is_down: Bool) {
    (lost_line, cell) = (@lost_at else return, @cursor.cell else return)
    line = if is_down { lost_line } else { max(lost_line - 1, 0) }
    go_to(Cell { ..cell, line: min(line, @cursor.lines.size - 1) })
  }

  // Call this once the grid has heard the press.
  pub fn point(press: PointerEvent) {
    pressed = browser.event_of(press.handle)?.target?.as<Element>()?.closest("td") else return
    cell = @cursor.cell else return
    if press.click_count < 2 {
      if pressed.id == @cursor.id_of(cell) { @lost_at = none }
    } else if @chosen is some((_, first)) and first != cell {
      // The first half of a double click has moved another row under the second.
      @cursor.go_to(first)
      @cursor.end_drag()
    }
  }
}
