import widgets/dialog
import widgets/shortcuts { Command }
import widgets/tabs
import widgets/toasts
import widgets/tooltips
import ./store
import ./views/masthead { Masthead }
import ./views/problems { Problems }
import ./views/suggestions { PreviewNotice, Suggestions }
import ./views/roster_grid { RosterGrid }
import ./views/timeline { Timeline }
import ./views/trial_row { TrialRow }
import ./views/week { WeekTabs }

type Shortcut = undo | redo

view Page() {
  var listener = shortcuts.Listener()

  fn press(key: KeyEvent) {
    commands = [
      Command { id: Shortcut.undo, label: "Undo", keys: "mod+z" },
      Command { id: Shortcut.redo, label: "Redo", keys: "mod+shift+z" },
    ]
    match @listener.press(key, commands) else return {
      :undo => store.undo_change()
      :redo => store.redo_change()
    }
  }

  <main on.keydown={press(event)}>
    <Masthead/>
    if store.is_unreadable {
      <p class="alert warning" role="alert">
        "The sheet that was saved here couldn't be read, so this is the sample."
      </p>
    }
    <WeekTabs/>
    <tabs.Panel id="days" class="day">
      <div class="panel"><PreviewNotice/><Timeline/></div>
      <aside><Problems/><Suggestions/></aside>
    </tabs.Panel>
    <RosterGrid roster={:children}>
      "Pick a cell and type the arrival and pickup, like "
      <code>"3-5:30"</code>
      ". Cells copy and paste as in a spreadsheet."
    </RosterGrid>
    <TrialRow/>
    <RosterGrid roster={:staff}>
      "Type a shift, then any breaks or time in another room, like "
      <code>"2:30-6, break 4-4:15, {store.sheet.rooms[0].name} 5-5:30"</code> "."
    </RosterGrid>
    <dialog.ConfirmDialog/>
    <toasts.ToastList/>
    <tooltips.Tooltips/>
  </main>
}
