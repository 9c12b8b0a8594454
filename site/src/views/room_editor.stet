// An open Room cell is a list to choose from, until a letter is typed. Then it's a text field,
// since a select would take each letter as the start of another name.
import browser
import fields
import extra/data_table
import extra/data_table/grid
import widgets/toasts
import ../rules/rooms { room_meant }
import ../store

// A space opens the list, and Ctrl with Alt is how some keyboards type a letter.
fn is_letter(event: KeyboardEvent) -> Bool {
  is_shortcut = event.meta_key or (event.ctrl_key and not event.alt_key)
  event.key.char_count() == 1 and event.key != " " and not is_shortcut
}

pub helper room_typing<T: fields.Fields + Owned + Copy>(
  table: data_table.table<T>,
  cursor: grid.cursor<T>,
) {
  pub var text: Text? = none

  task forget_text {
    run while @text is not none and cursor.editing is none

    @text = none
  }

  pub fn set_text(typed: Str) {
    @text = typed
    cursor.set_text(room_meant(store.sheet.rooms, typed)?.name else typed)
  }

  // Returns true if the text is no room's, and then closes the cell without moving on.
  pub fn refuse_if_unknown() -> Bool {
    typed = @text else return false
    if room_meant(store.sheet.rooms, typed) is not none { return false }
    message = "Not changed. “{typed}” isn't a room's name, or the start of just one."
    toasts.show(message, kind: :error, duration: 10s)
    @text = none
    cursor.cancel()
    true
  }

  // These come before the grid, which would turn a first letter into a room, and would report a
  // mistake in a line that may be off the screen.
  pub fn listen(section: HTMLElement) {
    section.on_keydown(event => start(event), capture: true)
    section.on_mousedown(
      event => if event.target?.as<Element>()?.id != cursor.editor_id { _ = refuse_if_unknown() },
      capture: true,
    )
  }

  fn start(event: KeyboardEvent) {
    cell = cursor.cell else return
    focused = document.active_element?.id else return
    is_in_cell = focused == cursor.id or focused == cursor.editor_id
    if not is_in_cell or table.visible_columns[cell.column].field != "room" { return }
    if @text is not none or not is_letter(event) { return }
    if cursor.editing is none and not cursor.begin() { return }
    event.prevent_default()
    event.stop_propagation()
    set_text(event.key)
    Window.focus(cursor.editor_id)
  }
}

pub view RoomEditor<T: fields.Fields + Owned + Copy>(
  cursor: grid.cursor<T>,
  typing: room_typing<T>,
) {
  <input
    id={cursor.editor_id}
    aria-label="Room"
    autocomplete="off"
    value={typing.text else ""}
    on.input={typing.set_text(value)}
    on.keydown={
      // A second try then goes to the same person.
      if event.key is "Enter" | "Tab" and typing.refuse_if_unknown() {
        event.prevent_default()
        event.stop_propagation()
      }
    }
    on.blur={if not typing.refuse_if_unknown() { _ = cursor.keep() }}
  />
}
