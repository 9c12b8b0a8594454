// A form that adds a child or an adult, or changes or removes one.
import widgets/dialog
import widgets/toasts
import ../rules/entries { Entry }
import ../rules/rooms { Id }
import ../rules/roster { Roster }
import ../rules/spans { Weekday }
import ../store
import ./form_problem { FormProblem, form_saving }

fn remove(roster: Roster, id: Id, name: Str) {
  store.change(sheet => roster.remove(edit sheet, id))
  toasts.show("Removed {name}. Undo is at the top of the page.")
}

pub view EntryDialog(roster: Roster, original: Entry, on.close) {
  var draft = original
  live saving = form_saving()
  live title = if original.id is none { "Add {roster.one}" } else { "Edit {original.name}" }
  live is_stale = original.id is not none and not roster.entries(store.sheet).has(original)

  fn save() -> Bool {
    if not @saving.attempt(() => store.enter(roster, @draft)) { return false }
    if original.id is none { toasts.show("Added {@draft.name.trim()}.", kind: :success) }
    true
  }

  // The next person often has the same room and hours, so those stay.
  fn save_and_go_on() {
    if not save() { return }
    @draft.name = ""
    Window.focus("entry-name")
  }

  <dialog.AlertDialog aria-label={@title} on.close={on.close()}>
    <form on.submit={if save() { on.close() }}>
      <h2>{@title}</h2>
      <div class="field-row">
        <label class="grows">
          "Name" <input id="entry-name" autofocus autocomplete="off" value={edit @draft.name}/>
        </label>
        if roster == :children {
          <label>"Age" <input inputmode="numeric" value={edit @draft.age}/></label>
        }
        <label>
          "Usual room"
          <select value={edit @draft.room}>
            for room in store.sheet.rooms { <option value={room.name}>{room.name}</option> }
          </select>
        </label>
      </div>
      <DayFields entry={edit @draft} example={roster.example}/>
      <FormProblem is_stale={@is_stale} saving={@saving}/>
      <footer>
        if original.id is some(id) {
          <button
            type="button"
            class="ghost danger apart"
            disabled={@is_stale}
            on.click={
              remove(roster, id, original.name)
              on.close()
            }
          >
            "Remove"
          </button>
        } else {
          <button type="button" class="apart" on.click={save_and_go_on()}>
            "Save and add another"
          </button>
        }
        <button type="button" class="ghost" on.click={on.close()}>"Cancel"</button>
        <button class="primary" disabled={@is_stale}>"Save"</button>
      </footer>
    </form>
  </dialog.AlertDialog>
}

view DayFields(edit entry: Entry, example: Str) {
  <div class="day-fields">
    <p class="hint">"Type hours like " <code>{example}</code> ", and leave a day off blank."</p>
    for day in Weekday.all {
      <label>{day.label} <input autocomplete="off" value={edit @entry.days[Int(day)]}/></label>
    }
    <button
      type="button"
      class="link"
      disabled={@entry.days[0].is_blank()}
      on.click={@entry.days = List.filled(5, @entry.days[0])}
    >
      "Use Monday's hours all week"
    </button>
  </div>
}
