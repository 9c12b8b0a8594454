// The panel for the children or the staff: its heading, its search, its grid and its two forms.
import browser
import icons { Icon }
import extra/data_table { Query }
import extra/data_table/grid
import ../rules/entries { Entry }
import ../rules/roster { Roster }
import ../store
import ./entry_dialog { EntryDialog }
import ./errors { show_not_changed }
import ./grid_input { grid_input }
import ./paste_dialog { PasteDialog }
import ./picking { picking }
import ./room_editor { room_typing }
import ./roster_grid { RosterGrid }
import ./roster_lines { Line }

pub view RosterPanel(roster: Roster, children: view()) {
  var opened: Entry? = none
  var is_pasting = false
  live search = roster_search()
  live picked = picking(
    roster,
    @search.query,
    on.query: @search.set(value),
    on.edit: @saving.save(value),
    on.open: @opened = value,
  )
  live saving = cell_saving(roster, @picked.cursor)
  live typed_room = room_typing(@picked.cursor)
  live input = grid_input(roster, @picked, @typed_room)

  <section
    class="panel roster {roster.name}"
    class.refused={@saving.is_news_false}
    class.unpicked={@picked.is_nobody}
    on.mount={@input.listen(element)}
    on.pointermove={@input.hear_move(event)}
  >
    <Heading
      roster={roster}
      table={@picked.table}
      on.paste={@is_pasting = true}
      on.add={@opened = Entry { room: store.sheet.rooms[0].name }}
    >
      children()
    </Heading>
    if @picked.table.total is some(listed) and listed < @picked.lines.size {
      <p class="showing" role="status">
        "Showing {listed.with_commas()} of {@picked.lines.size.with_noun("child", "children")}"
      </p>
    }
    <RosterGrid
      roster={roster}
      picked={@picked}
      typed_room={@typed_room}
      input={@input}
      on.open={@opened = value}
    />
    if @picked.is_nobody and @picked.cursor.cell is not none {
      <p class="unpicked-note screen-only" role="status">
        "Nobody is picked. Click a cell, or press ↑ or ↓."
      </p>
    }
  </section>
  if @is_pasting {
    <PasteDialog roster={roster} on.close={@is_pasting = false}/>
  }
  if @opened is some(entry) {
    <EntryDialog roster={roster} original={entry} on.close={@opened = none}/>
  }
}

view Heading(roster: Roster, table: data_table.table<Line>, children: view(), on.paste, on.add) {
  <header class="panel-heading">
    <div>
      <h2>{roster.title}</h2>
      <p class="hint screen-only">children()</p>
    </div>
    <div class="row screen-only">
      if roster == :children {
        <data_table.Search table={table} label="Find a child"/>
        <data_table.Filter table={table} field="room"/>
      }
      <button class="ghost" on.click={on.paste()}>"Paste {roster.name}"</button>
      <button on.click={on.add()}><Icon name={icons.plus}/>"Add {roster.one}"</button>
    </div>
  </header>
}

// The search, the room filter and the sorting.
helper roster_search() {
  pub var query = Query {}

  live lost_rooms =
    @query.filter_values("room").filter(name => not store.sheet.rooms.any(it => it.name == name))

  pub fn set(query: Query) { @query = query }

  // The filter holds names, and one that's no longer a room's would match nobody.
  task forget_lost_rooms {
    run while not @lost_rooms.is_empty()

    for name in copy @lost_rooms { @query = @query.with_filter("room", name, false) }
  }
}

helper cell_saving(roster: Roster, cursor: grid.cursor<Line>) {
  // The grid says "Changed 1 cell" even of an edit that's refused here, so that line is hidden.
  var false_news: Text? = none
  pub live is_news_false = cursor.news == @false_news

  pub fn save(edits: [grid.Edit<Line>]) {
    @false_news = none
    store.amend(roster, edits.map(it => (it.before.entry(), it.after.entry()))) catch mistake {
      if not cursor.news.is_empty() { @false_news = cursor.news }
      show_not_changed(mistake.message)
    }
  }
}
