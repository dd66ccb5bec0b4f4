// Notices when the row under the grid's cursor moves to another line, or goes.
import extra/data_table { Query }
import extra/data_table/cells { Cell }
import extra/data_table/grid
import ../rules/lines { Line }

// The cursor's cell, the key of the row that's there, and the search that the grid is showing.
data Spot { cell: Cell, row: Text, query: Query }

// `on.move` is called either way. `on.lose` has the line that the row was on.
pub helper row_watch(cursor: grid.cursor<Line>, query: Query, on.move, on.lose: Size) {
  live spot = cursor.cell.map(cell => {
    Spot { cell, row: cursor.key_of(cursor.lines[cell.line]), query }
  })

  // It's brought up to date after each event, so a handler finds where the cursor was before.
  var noted: Spot? = none

  pub live noted_cell = @noted?.cell
  pub live is_up_to_date = @noted == @spot

  task follow_the_row {
    restart on @spot

    if @noted is some(before) { report_change(before) }
    @noted = @spot
  }

  fn report_change(before: Spot) {
    line = cursor.lines.find_where(it => cursor.key_of(it) == before.row)
    if line == before.cell.line { return }
    on.move()

    // A row that the person's own search hides isn't lost, as they have to come back to the grid.
    if line is none and query == before.query { on.lose(before.cell.line) }
  }
}
