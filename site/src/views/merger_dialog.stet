// A form that adds a merger to a day's plan, or changes the time of the `original`.
import widgets/dialog
import ../rules/clock { start_text }
import ../rules/keeping { keep, read_merger_time, retime }
import ../rules/mergers { Merger }
import ../rules/rooms { Id }
import ../rules/spans { Weekday }
import ../store
import ./form_problem { FormProblem, form_saving }

fn change_plan(day: Weekday, original: Merger?, guest: Id, host: Id, time: Str) {
  from = read_merger_time(time)
  match original {
    none => store.change(sheet => keep(edit sheet, day, Merger { guest, host, from }))
    some(seen) => if from != seen.from {
      store.change(sheet => retime(edit sheet, day, seen, from))
    }
  }
}

pub view MergerDialog(day: Weekday, original: Merger?, on.close) {
  var guest = original?.guest else store.sheet.rooms[0].id
  var host = original?.host else (store.sheet.rooms.get(1)?.id else store.sheet.rooms[0].id)
  var time = original.map(it => start_text(it.from)) else ""
  live saving = form_saving()
  live title = if original is none {
    "Add a merger on {day.label}"
  } else {
    "Change a merger's time on {day.label}"
  }

  fn save() {
    if @saving.attempt(() => change_plan(day, original, @guest, @host, @time)) { on.close() }
  }

  <dialog.AlertDialog aria-label={@title} on.close={on.close()}>
    <form on.submit={save()}>
      <h2>{@title}</h2>
      <div class="fields">
        <RoomField label="Room that closes" room={edit @guest} is_fixed={original is not none}/>
        <RoomField label="Room that it joins" room={edit @host} is_fixed={original is not none}/>
        <label>"Time" <input autocomplete="off" placeholder="4:30" value={edit @time}/></label>
      </div>
      <FormProblem saving={@saving}/>
      <footer>
        <button type="button" class="ghost" on.click={on.close()}>"Cancel"</button>
        <button class="primary">"Save"</button>
      </footer>
    </form>
  </dialog.AlertDialog>
}

view RoomField(label: Str, edit room: Id, is_fixed: Bool) {
  <label>
    {label}
    <select disabled={is_fixed} value={edit @room}>
      for choice in store.sheet.rooms { <option value="{choice.id}">{choice.name}</option> }
    </select>
  </label>
}
