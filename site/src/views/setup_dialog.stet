// The form for a sheet's title, rooms and ratios.
import icons { Icon }
import widgets/dialog
import ../rules/setup { Setup, apply_setup, setup_of }
import ../store
import ./form_problem { FormProblem, form_saving }

fn change_setup(typed: Setup) { store.change(sheet => apply_setup(edit sheet, typed)) }

pub view SetupDialog(on.close) {
  var original = setup_of(store.sheet)
  var draft = setup_of(store.sheet)
  live saving = form_saving()
  live is_stale = setup_of(store.sheet) != @original

  fn save() {
    if @saving.attempt(() => change_setup(@draft)) { on.close() }
  }

  <dialog.AlertDialog aria-label="Your rooms and ratios" on.close={on.close()}>
    <form on.submit={save()}>
      <h2>"Your rooms and ratios"</h2>
      <label>"Title" <input autocomplete="off" value={edit @draft.title}/></label>
      <RoomFields draft={edit @draft}/>
      <BandFields draft={edit @draft}/>
      <FormProblem is_stale={@is_stale} saving={@saving}/>
      <footer>
        <button type="button" class="ghost" on.click={on.close()}>"Cancel"</button>
        <button class="primary" disabled={@is_stale}>"Save"</button>
      </footer>
    </form>
  </dialog.AlertDialog>
}

view RoomFields(edit draft: Setup) {
  <div class="lines" role="group" aria-label="Rooms" tabindex="-1">
    <h3>"Rooms"</h3>
    for i, room in @draft.rooms {
      <div class="line">
        <input
          aria-label="Name of room {i + 1}"
          autofocus={room.name.is_empty()}
          value={edit @draft.rooms[i].name}
        />
        "holds"
        <input
          class="figure"
          inputmode="numeric"
          aria-label="Capacity of room {i + 1}"
          value={edit @draft.rooms[i].capacity}
        />
        "children"
        <RemoveButton
          aria-label="Remove room {i + 1}"
          on.click={@draft.rooms.retain(it => it.id != room.id)}
        />
      </div>
    }
    <button type="button" class="link" on.click={@draft.add_room()}>"Add a room"</button>
  </div>
}

view BandFields(edit draft: Setup) {
  <div class="lines" role="group" aria-label="Ratios" tabindex="-1">
    <h3>"Ratios"</h3>
    <p class="hint">"Use the ones on your own license. The sample's are made up."</p>
    for i, band in @draft.bands {
      <div class="line">
        <span class="ages">
          if i == 0 {
            "The youngest"
          } else {
            "From age"
            <input
              class="figure"
              inputmode="numeric"
              aria-label="First age of ratio {i + 1}"
              autofocus={band.from_age.is_empty()}
              value={edit @draft.bands[i].from_age}
            />
          }
        </span>
        "1 adult to"
        <input
          class="figure"
          inputmode="numeric"
          aria-label="Children per adult in ratio {i + 1}"
          value={edit @draft.bands[i].per_adult}
        />
        <RemoveButton
          aria-label="Remove ratio {i + 1}"
          disabled={i == 0}
          on.click={@draft.bands.retain(it => it.id != band.id)}
        />
      </div>
    }
    <button type="button" class="link" on.click={@draft.add_band()}>"Add an age group"</button>
  </div>
}

view RemoveButton(...button) {
  <button type="button" class="ghost icon small" ...><Icon name={icons.x}/></button>
}
