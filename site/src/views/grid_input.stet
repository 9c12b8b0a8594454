// Who gets each key and each press in a roster. Everything here hears an event before Stet's grid
// does, and what it doesn't stop goes on to the grid.
import browser
import extra/data_table/cells { Cell }
import extra/data_table/grid
import ../rules/roster { Roster }
import ../rules/spans { Weekday }
import ../store
import ./errors { show_error }
import ./picking { picking }
import ./room_editor { room_typing }
import ./roster_lines { Line }

pub helper grid_input(roster: Roster, picked: picking, typed_room: room_typing) {
  // Where the pressed cell was. Saving can move the rows under a still pointer, so a press stays on
  // one cell until the pointer leaves this place.
  var pressed_place: DOMRect? = none

  pub fn listen(section: HTMLElement) {
    section.on_keydown(event => hear_key(event), capture: true)
    section.on_mousedown(event => hear_press(event), capture: true)
    section.on_pointerdown(event => keep_button_pressed(event))
    section.on_pointerenter(event => hold_back_drag(event), capture: true)
    section.on_blur(event => ignore_leaving_window(event), capture: true)
  }

  fn hear_key(event: KeyboardEvent) {
    cell = picked.cursor.cell else return
    focused = document.active_element?.id
    if focused == picked.cursor.editor_id {
      // Enter goes on to the next row, and any other key stays with this one.
      step = if event.key != "Enter" { 0 } else if event.shift_key { -1 } else { 1 }
      picked.pick(cell.line + step)
    } else if focused == picked.cursor.id {
      if event.key is "ArrowUp" | "ArrowDown" { picked.pick(cell.line) }
    } else {
      return
    }

    // The grid would take a first letter for a whole room.
    is_in_room_cell = picked.table.visible_columns[cell.column].field == "room"
    if is_in_room_cell and is_letter(event) and typed_room.begin(event.key) {
      event.prevent_default()
      event.stop_propagation()
    }
  }

  // The fields for hours and for a typed room pass their keys here. If their text is refused, Enter
  // and Tab don't move on, so that a second try goes to the same person.
  pub fn hear_key_in_field(key: KeyEvent) {
    if key.key is "Enter" | "Tab" and (refuse_if_unreadable() or typed_room.refuse_if_unknown()) {
      key.prevent_default()
      key.stop_propagation()
    }
  }

  // Hours that can't be read stay in their cell to be mended, where the grid would close it.
  fn refuse_if_unreadable() -> Bool {
    editing = picked.cursor.editing else return false
    if Weekday.from_name(editing.column.field) is none { return false }
    roster.check_day(editing.text, store.sheet) catch mistake {
      show_error(mistake.message)
      return true
    }

    false
  }

  fn hear_press(event: MouseEvent) {
    // The first press of a double click has picked the cell.
    if event.detail > 1 and is_in_place(event.client_x, event.client_y) {
      return event.stop_immediate_propagation()
    }

    @pressed_place = cell_element(event)?.get_bounding_client_rect()
    if cell_for(picked.cursor, event) is some(cell) { picked.pick(cell.line) }

    // The grid would report an unknown room in a line that may be off the screen.
    if event.target?.as<Element>()?.id != picked.cursor.editor_id {
      _ = typed_room.refuse_if_unknown()
    }
  }

  // If the grid heard a press on a row's button, it could scroll that out from under the pointer.
  pub fn hear_press_on_button(event: PointerEvent) { event.stop_propagation() }

  fn is_in_place(x: F64, y: F64) -> Bool {
    @pressed_place is some(box) and box.left <= x <= box.right and box.top <= y <= box.bottom
  }

  // The grid drags whenever the pointer enters a cell, even one that has moved under it.
  fn hold_back_drag(event: Event) {
    if @pressed_place is not none and cell_element(event) is not none { event.stop_propagation() }
  }

  // This starts the drag that was held back, once the pointer has really moved.
  pub fn hear_move(event: PointerEvent) {
    if @pressed_place is none or is_in_place(event.client_x, event.client_y) { return }
    @pressed_place = none
    cell = cell_for(picked.cursor, browser.event_of(event.handle) else return) else return
    picked.cursor.drag_to(cell, event)
  }

  // A cell is saved on blur. If it's still the focused element, only the window has been left.
  fn ignore_leaving_window(event: Event) {
    if document.active_element?.id == picked.cursor.editor_id { event.stop_propagation() }
  }
}

// A row's button still gets its click if the row moves away before the pointer is let go.
fn keep_button_pressed(event: browser.PointerEvent) {
  button = event.target?.as<Element>()?.closest("td button") else return
  button.set_pointer_capture(event.pointer_id)
}

// A space opens the list of rooms, and Ctrl with Alt is how some keyboards type a letter.
fn is_letter(event: KeyboardEvent) -> Bool {
  is_shortcut = event.meta_key or (event.ctrl_key and not event.alt_key)
  event.key.char_count() == 1 and event.key != " " and not is_shortcut
}

fn cell_element(event: Event) -> HTMLTableCellElement? {
  (try event.target?.as<Element>()).closest("td")
}

fn cell_for(cursor: grid.cursor<Line>, event: Event) -> Cell? {
  element = try cell_element(event)
  column = try Size.of(element.cell_index)
  for line in 0..cursor.lines.size {
    if cursor.id_of(Cell { line, column }) == element.id { return Cell { line, column } }
  }

  none
}
