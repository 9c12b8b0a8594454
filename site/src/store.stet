// The sheet as this browser keeps it, its history, and what's worked out from it for the week.
import storage
import extra/undo
import ./rules/day_counts { DayCounts }
import ./rules/entries { Entry }
import ./rules/roster { Roster }
import ./rules/sample { sample_sheet }
import ./rules/sheet { Sheet }
import ./rules/spans { Weekday }

var history = undo.History<Sheet>.new(max_steps: 200)

// After another tab's change, an undo here would erase it.
live saved =
  storage.slot("sheet", sample_sheet(), area: :unsent, on.outside_change: @history.clear())

pub live sheet = @saved.value
pub live is_unreadable = @saved.is_unreadable
pub live can_undo = @history.can_undo()
pub live can_redo = @history.can_redo()
pub live week = Weekday.all.map(day => DayCounts(@sheet, day))

// Saves a change as one step to undo. If it fails partway, none of it is kept.
pub fn change<R: Owned, E>(make_change: pure fn(edit Sheet) -> R fails E) -> R fails E {
  (before, answer) = @saved.change(newest => {
    unchanged = copy newest
    (unchanged, make_change(edit newest))
  })

  if before != @sheet { @history.record(before) }
  answer
}

pub fn enter(roster: Roster, entry: Entry) { change(newest => roster.enter(edit newest, entry)) }

pub fn amend(roster: Roster, changes: [(Entry, Entry)]) {
  change(newest => roster.amend(edit newest, changes))
}

pub fn undo_change() {
  var restored = copy @sheet
  if @history.undo(edit restored) { @saved.set(restored) }
}

pub fn redo_change() {
  var restored = copy @sheet
  if @history.redo(edit restored) { @saved.set(restored) }
}
