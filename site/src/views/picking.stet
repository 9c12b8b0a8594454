// Who is picked in a roster's grid. Saving a cell, or a change in another tab, can reorder or
// remove rows. The grid's cursor would then be on whoever has moved into its place, and they'd get
// the next entry. So if the picked person leaves the list, nobody is picked until another is
// chosen.
import extra/data_table { Query }
import extra/data_table/grid
import ../rules/entries { Entry, row_is_gone }
import ../rules/roster { Roster }
import ../store
import ./errors { show_not_changed }
import ./roster_lines { Line, columns_for, lines_of }

// This makes the table and its cursor, since what they list and allow depends on who is picked.
pub helper picking(
  roster: Roster,
  query: Query,
  on.query: Query,
  on.edit: List<grid.Edit<Line>>,
  on.open: Entry,
) {
  pub var is_nobody = false

  // The row that the cursor is meant to be on.
  var picked_id: Text? = none

  // The row of an open cell, as it was when that opened.
  var open_row: Line? = none

  live saved_lines = lines_of(roster, store.sheet)

  // Otherwise another tab's change could take the open row out of the search or the filter.
  pub live lines = if query.is_filtered() and @open_row is some(row) {
    @saved_lines.map(it => if it.id == row.id { row } else { it })
  } else {
    @saved_lines
  }

  live columns = columns_for(roster, store.sheet.rooms)

  pub live table = data_table.table(
    @lines,
    line => "{line.id else 0}",
    @columns,
    query,
    is_paged: false,
    on.query: list_for(value),
  )

  pub live cursor = grid.cursor(
    @table,
    can_edit: (_, field) => field != "actions" and not @is_nobody,
    on.edit: finish(value),
    on.open: if not @is_nobody { on.open(value.entry()) },
  )

  live id_at_cursor = if @cursor.cell is some(cell) { id_at(cell.line) } else { none }

  live is_open_row_gone =
    @open_row is some(row) and not @saved_lines.any(it => it.is_same_person(row))

  fn id_at(line: Int) -> Text? { @table.id_at(try @cursor.lines.get(line)?.position()) }

  // Picks whoever is on this line now, before a save can move them. Past either end of the list,
  // it picks whoever has the cursor.
  pub fn pick(line: Int) {
    (@picked_id, @is_nobody) = (id_at(line) else @id_at_cursor, false)
  }

  // Somebody whom a new search leaves out hasn't been lost.
  fn list_for(next: Query) {
    on.query(next)
    (@picked_id, @is_nobody) = (none, false)
  }

  fn finish(edits: List<grid.Edit<Line>>) {
    @open_row = none
    on.edit(edits)
  }

  task follow_cursor {
    restart on @id_at_cursor

    if @picked_id is some(id) and not @table.positions.any(it => @table.id_at(it) == id) {
      @is_nobody = true
    }

    @picked_id = @id_at_cursor
  }

  task follow_open_row {
    restart on @cursor.editing?.row_id, @is_open_row_gone

    if @is_open_row_gone {
      @cursor.cancel()
      @is_nobody = true
      show_not_changed(row_is_gone.message)
    }

    @open_row = @cursor.editing?.record
  }
}
