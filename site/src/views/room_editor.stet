// An open Room cell is a list to choose from, until a letter is typed. Then it's a text field,
// since a select would take each letter as the start of another name.
import extra/data_table/grid
import ../rules/rooms { room_meant }
import ../store
import ./errors { show_not_changed }
import ./roster_lines { Line }

pub helper room_typing(cursor: grid.cursor<Line>) {
  // The letters in the field, such as "ma". The cursor's own text can't hold them, since the grid
  // saves that as it stands, and takes only a room's whole name. So the cursor has "Maple".
  pub var letters: Text? = none

  task forget_letters {
    run while @letters is not none and cursor.editing is none

    @letters = none
  }

  // Turns the cell into a text field. Returns false if it's one already, or can't be opened.
  pub fn begin(letter: Str) -> Bool {
    if @letters is not none { return false }
    if cursor.editing is none and not cursor.begin() { return false }
    set_letters(letter)
    Window.focus(cursor.editor_id)
    true
  }

  pub fn set_letters(typed: Str) {
    @letters = typed
    cursor.set_text(room_meant(store.sheet.rooms, typed)?.name else typed)
  }

  // Returns true if the letters mean no room, and then closes the cell without moving on.
  pub fn refuse_if_unknown() -> Bool {
    typed = @letters else return false
    if room_meant(store.sheet.rooms, typed) is not none { return false }
    show_not_changed("“{typed}” isn't a room's name, or the start of just one.")
    @letters = none
    cursor.cancel()
    true
  }
}

pub view RoomEditor(cursor: grid.cursor<Line>, typing: room_typing, ...input) {
  <input
    id={cursor.editor_id}
    aria-label="Room"
    autocomplete="off"
    value={typing.letters else ""}
    on.input={typing.set_letters(value)}
    on.blur={if not typing.refuse_if_unknown() { _ = cursor.keep() }}
    ...
  />
}
