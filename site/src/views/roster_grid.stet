// A roster as a spreadsheet, with a column for each weekday.
import icons { Icon }
import extra/data_table/grid
import ../rules/clock { parts_of }
import ../rules/entries { Entry }
import ../rules/roster { Roster }
import ../rules/spans { Weekday }
import ../store
import ./grid_input { grid_input }
import ./picking { picking }
import ./room_color { room_color }
import ./room_editor { RoomEditor, room_typing }
import ./roster_lines { Line }

pub view RosterGrid(
  roster: Roster,
  picked: picking,
  typed_room: room_typing,
  input: grid_input,
  on.open: Entry,
) {
  <grid.Grid
    table={picked.table}
    cursor={picked.cursor}
    label={roster.title}
    class="pin-first sheet-grid"
    empty="Nobody yet. Add {roster.one} to begin."
  >
    view cell(line, field) {
      if field == "actions" {
        <button
          class="ghost icon small screen-only"
          tabindex="-1"
          aria-label="Edit or remove {line.name}"
          data-tip="Edit or remove"
          on.mousedown={input.hear_press_on_button(event)}
          on.click={on.open(line.entry())}
        >
          <Icon name={icons.pencil}/>
        </button>
      } else {
        <CellText field={field} text={picked.table.cell_text(line, field)}/>
      }
    }
    view editor(editing) {
      if Weekday.from_name(editing.column.field) is some(day) {
        <HoursEditor
          cursor={picked.cursor}
          text={editing.text}
          placeholder={roster.example}
          aria-label="{editing.record.name}, {day.label}"
          on.keydown={input.hear_key_in_field(event)}
        />
      } else if typed_room.letters is not none {
        <RoomEditor
          cursor={picked.cursor}
          typing={typed_room}
          on.keydown={input.hear_key_in_field(event)}
        />
      } else {
        <grid.Editor cursor={picked.cursor} editing={editing}/>
      }
    }
  </grid.Grid>
}

view HoursEditor(cursor: grid.cursor<Line>, text: Str, ...input) {
  <input
    id={cursor.editor_id}
    autocomplete="off"
    value={text}
    on.input={cursor.set_text(value)}
    on.blur={_ = cursor.keep()}
    ...
  />
}

view CellText(field: Str, text: Str) {
  if field == "room" {
    position = store.sheet.rooms.find_where(room => room.name == text) else 0
    <span class="room-name room-{room_color(position)}">{text}</span>
  } else if Weekday.from_name(field) is not none {
    for i, part in parts_of(text) key i {
      <span class="part" class.muted={part.starts_with("break ")}>{part}</span>
    }
  } else {
    {text}
  }
}
