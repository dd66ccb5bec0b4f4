// Keeps typing in the row that the person chose. The grid's cursor follows a row that moves, but it
// slips to a neighbor if the row goes, and it takes rows that move under a held pointer for a drag.
import browser
import extra/data_table
import extra/data_table/cells { Cell }
import extra/data_table/grid
import ../rules/lines { Line }
import ../state
import ./row_watch { row_watch }

// The arguments are as for `grid.cursor`, but `can_edit` is given just the field.
pub helper chosen_cell(
  table: data_table.table<Line>,
  can_edit: fn(Text) -> Bool,
  group_by: Str,
  on.edit: List<grid.Edit<Line>>,
  on.open: Line,
) {
  // This is the line that the chosen row was on, from when that goes until another is chosen.
  var lost_at: Size? = none
  var held_edits: List<grid.Edit<Line>> = []

  pub live is_lost = @lost_at is not none

  pub live cursor = grid.cursor(
    table,
    can_edit: (_, field) => can_edit(field) and not @is_lost,
    group_by: group_by,
    on.edit: @held_edits += value,
    on.open: if not @is_lost { on.open(value) },
  )

  live watch = row_watch(
    @cursor,
    table.shown_query,
    on.move: @cursor.end_drag(),
    on.lose: if not @is_lost { @lost_at = value },
  )

  // The grid reports an edit before it moves the cursor for the key or click that ended it. An edit
  // can move rows, so it's held until the watch knows which row the cursor has gone to.
  task save_held_edits {
    run while not @held_edits.is_empty() and @watch.is_up_to_date

    save(replace(edit @held_edits, []))
  }

  // An edit can also move the whole grid, by changing what the page says above it.
  action save(edits: List<grid.Edit<Line>>) {
    overlap if running

    before = top()
    on.edit(edits)
    await next_draw()
    if top() != before { @cursor.end_drag() }
  }

  fn top() -> F64? {
    document.get_element_by_id(@cursor.id)?.get_bounding_client_rect().top
  }

  // Another sheet's rows have the same ids.
  task drop_the_edit {
    restart on state.swaps

    if @cursor.editing is not none { @cursor.cancel() }
  }

  pub fn go_to(cell: Cell) {
    @lost_at = none
    @cursor.go_to(cell)
  }

  // Chooses the row that was below the lost one, or the one that was above it.
  pub fn step_from_lost_row(is_down: Bool) {
    (lost_line, cell) = (@lost_at else return, @cursor.cell else return)
    line = if is_down { lost_line } else { max(lost_line - 1, 0) }
    go_to(Cell { ..cell, line: min(line, @cursor.lines.size - 1) })
  }

  // Call this once the grid has heard the press.
  pub fn point(press: PointerEvent) {
    pressed = browser.event_of(press.handle)?.target?.as<Element>()?.closest("td") else return
    cell = @cursor.cell else return
    if press.click_count < 2 {
      if pressed.id == @cursor.id_of(cell) { @lost_at = none }
    } else if @watch.noted_cell is some(first) and first != cell {
      // The first half of a double click has moved another row under the second.
      @cursor.go_to(first)
      @cursor.end_drag()
    }
  }
}
