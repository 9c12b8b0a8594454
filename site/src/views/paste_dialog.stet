import widgets/dialog
import ../rules/pasted { add_pasted }
import ../rules/roster { Roster }
import ../store
import ./form_problem { FormProblem, form_saving }

fn add_rows(roster: Roster, text: Str) {
  store.change(sheet => add_pasted(edit sheet, roster, text))
}

pub view PasteDialog(roster: Roster, on.close) {
  var text = ""
  live saving = form_saving()

  fn add() {
    if @saving.attempt(() => add_rows(roster, @text)) { on.close() }
  }

  <dialog.AlertDialog aria-label="Paste from a spreadsheet" on.close={on.close()}>
    <form on.submit={add()}>
      <h2>"Paste from a spreadsheet"</h2>
      <p class="hint">
        "Copy rows that have these columns: name, "
        if roster == :children { "age, " }
        "room, and then the hours for Monday to Friday."
      </p>
      <textarea
        aria-label="Rows"
        wrap="off"
        autofocus
        style.height="11rem"
        style.max-width="100%"
        value={edit @text}
      ></textarea>
      <FormProblem saving={@saving}/>
      <footer>
        <button type="button" class="ghost" on.click={on.close()}>"Cancel"</button>
        <button class="primary" disabled={@text.is_blank()}>"Add these"</button>
      </footer>
    </form>
  </dialog.AlertDialog>
}
