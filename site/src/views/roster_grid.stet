// A roster as a spreadsheet, with a column for each weekday.
import browser
import fields
import icons { Icon }
import extra/data_table { Column, FilterOption, Query, column }
import extra/data_table/grid
import widgets/toasts
import ../rules/clock { parts_of }
import ../rules/entries { Entry, Mistake, row_is_gone }
import ../rules/rooms { Id, Room }
import ../rules/roster { Roster }
import ../rules/spans { Weekday }
import ../store
import ./entry_dialog { EntryDialog }
import ./paste_dialog { PasteDialog }
import ./picking { chosen_row, steady_press }
import ./room_editor { RoomEditor, room_typing }

// The grid needs a field for each column. `age` is a number so that it sorts as one.
data Line {
  sheet_title: Text,
  id: Id?,
  name: Text,
  age: Int?,
  room: Text,
  monday: Text,
  tuesday: Text,
  wednesday: Text,
  thursday: Text,
  friday: Text,
}

Line is fields.Fields

fn line_of(entry: Entry, sheet_title: Str) -> Line {
  [monday, tuesday, wednesday, thursday, friday] = entry.days else panic("a week has five days")
  Line {
    sheet_title,
    id: entry.id,
    name: entry.name,
    age: entry.age.to_int(),
    room: entry.room,
    monday,
    tuesday,
    wednesday,
    thursday,
    friday,
  }
}

fn Line.entry(self) -> Entry {
  days = [@monday, @tuesday, @wednesday, @thursday, @friday]
  Entry { id: @id, name: @name, age: @age.map(years => "{years}") else "", room: @room, days }
}

// Another sheet may give the same id to somebody else.
fn Line.is_same_person(self, other: Line) -> Bool {
  @id == other.id and (@name == other.name or @sheet_title == other.sheet_title)
}

fn columns_for(roster: Roster, rooms: [Room]) -> List<Column> {
  options = rooms.map(room => FilterOption { value: room.name, label: room.name })
  var columns: List<Column> = [
    column("name", "Name", width: 140),
    column("room", "Room", options: options),
  ]
  if roster == :children { columns.insert(1, column("age", "Age", width: 76)) }
  days = Weekday.all.map(day => column(day.name, day.label, sortable: false, cell_class: "wrap"))
  columns + days + [data_table.actions_column("Edit")]
}

fn report(mistake: Mistake) {
  toasts.show("Not changed. {mistake.message}", kind: :error, duration: 10s)
}

pub view RosterGrid(roster: Roster, children: view()) {
  var opened: Entry? = none
  var is_pasting = false
  var query = Query {}
  var is_nobody_picked = false

  // The grid says "Changed 1 cell" even of an edit that's refused here, so that line is hidden.
  var false_news: Text? = none

  // The row of an open cell, as it was when that opened.
  var open_row: Line? = none
  live saved_lines = roster.entries(store.sheet).map(it => line_of(it, store.sheet.title))

  // Otherwise another tab's change could take that row out of the search or the filter.
  live lines = if @query.is_filtered() and @open_row is some(row) {
    @saved_lines.map(it => if it.id == row.id { row } else { it })
  } else {
    @saved_lines
  }

  live columns = columns_for(roster, store.sheet.rooms)
  live table = data_table.table(
    @lines,
    line => "{line.id else 0}",
    @columns,
    @query,
    is_paged: false,
    on.query: show(value),
  )
  live cursor = grid.cursor(
    @table,
    can_edit: (_, field) => field != "actions" and not @is_nobody_picked,
    on.edit: save(value),
    on.open: if not @is_nobody_picked { @opened = value.entry() },
  )
  live chosen = chosen_row(@table, @cursor, on.lost: @is_nobody_picked = value)
  live pointer = steady_press(@cursor)
  live typed_room = room_typing(@table, @cursor)

  live lost_rooms =
    @query.filter_values("room").filter(name => not store.sheet.rooms.any(it => it.name == name))

  // The filter holds names, and one that's no longer a room's would match nobody.
  task forget_lost_rooms {
    run while not @lost_rooms.is_empty()

    for name in copy @lost_rooms { @query = @query.with_filter("room", name, false) }
  }

  live is_open_row_gone =
    @open_row is some(row) and not @saved_lines.any(it => it.is_same_person(row))

  task follow_open_row {
    restart on @cursor.editing?.row_id, @is_open_row_gone

    if @is_open_row_gone {
      @cursor.cancel()
      @is_nobody_picked = true
      report(row_is_gone)
    }

    @open_row = @cursor.editing?.record
  }

  fn show(next: Query) {
    @query = next
    @chosen.choose(none)
  }

  fn listen(section: HTMLElement) {
    // The pointer comes first, since it keeps a double click's second press from the others.
    @pointer.listen(section)
    @chosen.listen(section)
    @typed_room.listen(section)

    // A cell is saved on blur. If it's still the focused element, only the window has been left.
    section.on_blur(
      event => if document.active_element?.id == @cursor.editor_id { event.stop_propagation() },
      capture: true,
    )
  }

  fn save(edits: [grid.Edit<Line>]) {
    (@false_news, @open_row) = (none, none)
    store.amend(roster, edits.map(it => (it.before.entry(), it.after.entry()))) catch mistake {
      if not @cursor.news.is_empty() { @false_news = @cursor.news }
      report(mistake)
    }
  }

  <section
    class="panel roster {roster.name}"
    class.refused={@cursor.news == @false_news}
    class.unpicked={@is_nobody_picked}
    on.mount={listen(element)}
    on.pointermove={@pointer.move(event)}
  >
    <header class="panel-heading">
      <div>
        <h2>{roster.title}</h2>
        <p class="hint screen-only">children()</p>
      </div>
      <div class="row screen-only">
        if roster == :children {
          <data_table.Search table={@table} label="Find a child"/>
          <data_table.Filter table={@table} field="room"/>
        }
        <button class="ghost" on.click={@is_pasting = true}>"Paste {roster.name}"</button>
        <button on.click={@opened = Entry { room: store.sheet.rooms[0].name }}>
          <Icon name={icons.plus}/>"Add {roster.one}"
        </button>
      </div>
    </header>
    if @table.total is some(listed) and listed < @lines.size {
      <p class="showing" role="status">
        "Showing {listed.with_commas()} of {@lines.size.with_noun("child", "children")}"
      </p>
    }
    <grid.Grid
      table={@table}
      cursor={@cursor}
      label={roster.title}
      class="pin-first sheet-grid"
      empty="Nobody yet. Add {roster.one} to begin."
    >
      view cell(line, field) {
        if field == "actions" {
          // If the grid heard the press, it could scroll the button out from under the pointer.
          <button
            class="ghost icon small screen-only"
            tabindex="-1"
            aria-label="Edit or remove {line.name}"
            data-tip="Edit or remove"
            on.mousedown={event.stop_propagation()}
            on.click={@opened = line.entry()}
          >
            <Icon name={icons.pencil}/>
          </button>
        } else {
          <CellText field={field} text={@table.cell_text(line, field)}/>
        }
      }
      view editor(editing) {
        if Weekday.from_name(editing.column.field) is some(day) {
          <HoursEditor
            roster={roster}
            cursor={@cursor}
            text={editing.text}
            aria-label="{editing.record.name}, {day.label}"
          />
        } else if @typed_room.text is not none {
          <RoomEditor cursor={@cursor} typing={@typed_room}/>
        } else {
          <grid.Editor cursor={@cursor} editing={editing}/>
        }
      }
    </grid.Grid>
    if @is_nobody_picked and @cursor.cell is not none {
      <p class="unpicked-note screen-only" role="status">
        "Nobody is picked. Click a cell, or press ↑ or ↓."
      </p>
    }
  </section>
  if @is_pasting {
    <PasteDialog roster={roster} on.close={@is_pasting = false}/>
  }
  if @opened is some(entry) {
    <EntryDialog roster={roster} original={entry} on.close={@opened = none}/>
  }
}

// Hours that can't be read stay in the cell to be mended, where the grid's own editor would close.
view HoursEditor(roster: Roster, cursor: grid.cursor<Line>, text: Str, ...input) {
  fn hold_if_mistaken(key: KeyEvent) {
    if key.key is not "Enter" | "Tab" { return }
    roster.check_day(text, store.sheet) catch mistake {
      key.prevent_default()
      key.stop_propagation()
      toasts.show(mistake.message, kind: :error, duration: 10s)
    }
  }

  <input
    id={cursor.editor_id}
    autocomplete="off"
    placeholder={roster.example}
    value={text}
    on.input={cursor.set_text(value)}
    on.keydown={hold_if_mistaken(event)}
    on.blur={_ = cursor.keep()}
    ...
  />
}

view CellText(field: Str, text: Str) {
  if field == "room" {
    position = store.sheet.rooms.find_where(room => room.name == text) else 0
    <span class="room-name room-{position % 6}">{text}</span>
  } else if Weekday.from_name(field) is not none {
    for i, part in parts_of(text) key i {
      <span class="part" class.muted={part.starts_with("break ")}>{part}</span>
    }
  } else {
    {text}
  }
}
