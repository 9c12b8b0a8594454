// Saving a cell can resize, reorder or remove rows. The grid would then pick whoever has moved
// under the pointer or into the cursor's place, so these helpers keep it to the chosen person.
import browser
import fields
import extra/data_table
import extra/data_table/cells { Cell }
import extra/data_table/grid

fn cell_element(event: Event) -> HTMLTableCellElement? {
  (try event.target?.as<Element>()).closest("td")
}

fn cell_for<T: fields.Fields + Owned + Copy>(cursor: grid.cursor<T>, event: Event) -> Cell? {
  element = try cell_element(event)
  column = try Size.of(element.cell_index)
  for line in 0..cursor.lines.size {
    if cursor.id_of(Cell { line, column }) == element.id { return Cell { line, column } }
  }

  none
}

// A press picks one cell, until the pointer leaves the place where that cell was.
pub helper steady_press<T: fields.Fields + Owned + Copy>(cursor: grid.cursor<T>) {
  var place: DOMRect? = none

  fn is_in_place(x: F64, y: F64) -> Bool {
    @place is some(box) and box.left <= x <= box.right and box.top <= y <= box.bottom
  }

  pub fn listen(section: HTMLElement) {
    section.on_mousedown(event => press(event), capture: true)

    // A row's button still gets its click if the row moves away before the pointer is let go.
    section.on_pointerdown(event => {
      button = event.target?.as<Element>()?.closest("td button") else return
      button.set_pointer_capture(event.pointer_id)
    })

    section.on_pointerenter(
      event => if @place is not none and cell_element(event) is not none {
        event.stop_propagation()
      },
      capture: true,
    )
  }

  fn press(event: MouseEvent) {
    // The first press of a double click has picked the cell.
    if event.detail > 1 and is_in_place(event.client_x, event.client_y) {
      return event.stop_immediate_propagation()
    }

    @place = cell_element(event)?.get_bounding_client_rect()
  }

  // The grid drags as the pointer enters a cell, and it may have entered this one while in place.
  pub fn move(event: PointerEvent) {
    if @place is none or is_in_place(event.client_x, event.client_y) { return }
    @place = none
    cell = cell_for(cursor, browser.event_of(event.handle) else return) else return
    cursor.drag_to(cell, event)
  }
}

// If the chosen row leaves the list, nobody is picked until a click or a key chooses another.
pub helper chosen_row<T: fields.Fields + Owned + Copy>(
  table: data_table.table<T>,
  cursor: grid.cursor<T>,
  on.lost: Bool,
) {
  var chosen: Text? = none
  live current = if cursor.cell is some(cell) { id_at(cell.line) } else { none }

  fn id_at(line: Int) -> Text? { table.id_at(try cursor.lines.get(line)?.position()) }

  task follow_cursor {
    restart on @current

    if @chosen is some(id) and not table.positions.any(it => table.id_at(it) == id) {
      on.lost(true)
    }

    @chosen = @current
  }

  pub fn choose(id: Text?) {
    @chosen = id
    on.lost(false)
  }

  // The choice is noted before the grid saves anything.
  pub fn listen(section: HTMLElement) {
    section.on_mousedown(
      event => if cell_for(cursor, event) is some(cell) { choose(id_at(cell.line)) },
      capture: true,
    )
    section.on_keydown(event => press(event), capture: true)
  }

  fn press(event: KeyboardEvent) {
    line = cursor.cell?.line else return
    focused = document.active_element?.id
    if focused == cursor.editor_id {
      // Enter chooses the next row, if there is one.
      step = if event.key != "Enter" { 0 } else if event.shift_key { -1 } else { 1 }
      choose(id_at(line + step) else @current)
    } else if focused == cursor.id and event.key is "ArrowUp" | "ArrowDown" {
      choose(@current)
    }
  }
}
