import widgets/dialog
import widgets/shortcuts { Command }
import widgets/tabs
import widgets/toasts
import widgets/tooltips
import ./rules/doubt { staff_warnings }
import ./store
import ./views/closing_plan { ClosingPlan, PrintedPlans }
import ./views/early_leaves { EarlyLeaves }
import ./views/masthead { Masthead }
import ./views/problems { Problems }
import ./views/roster_panel { RosterPanel }
import ./views/suggestions { PreviewNotice, Suggestions }
import ./views/timeline { Timeline }
import ./views/trial_row { TrialRow }
import ./views/week { WeekTabs }

type Shortcut = undo | redo

view Page() {
  var listener = shortcuts.Listener()

  // A plan can outlast its people, and has to stay in reach to be removed.
  live is_blank = store.sheet.children.is_empty()
    and store.sheet.staff.is_empty()
    and store.sheet.plans.all(mergers => mergers.is_empty())

  fn press(key: KeyEvent) {
    commands = [
      Command { id: Shortcut.undo, label: "Undo", keys: "mod+z" },
      Command { id: Shortcut.redo, label: "Redo", keys: "mod+shift+z" },
    ]
    match @listener.press(key, commands) else return {
      :undo => store.undo_change()
      :redo => store.redo_change()
    }
  }

  <main on.keydown={press(event)}>
    <Masthead/>
    if store.is_unreadable {
      <p class="alert warning" role="alert">
        "The sheet that was saved here couldn't be read, so this is the sample."
      </p>
    }
    for warning in staff_warnings(store.sheet.staff) {
      <p class="alert warning" role="alert">{warning}</p>
    }
    <WeekTabs/>
    <tabs.Panel id="days" class="day">
      if @is_blank {
        <FirstSteps/>
      } else {
        <div class="day-layout">
          <div class="panel"><Timeline/></div>
          <aside><ClosingPlan/><Problems/><EarlyLeaves/></aside>
          <Suggestions/>
        </div>
        <PreviewNotice/>
      }
    </tabs.Panel>
    <PrintedPlans/>
    <People/>
    <dialog.ConfirmDialog/>
    <toasts.ToastList/>
    <tooltips.Tooltips/>
  </main>
}

view People() {
  <RosterPanel roster={:children}>
    "Pick a cell and type the arrival and pickup, like "
    <code>"3-5:30"</code>
    ". Cells copy and paste as in a spreadsheet."
  </RosterPanel>
  <TrialRow/>
  <RosterPanel roster={:staff}>
    "Type a shift, then any breaks or time in another room, like "
    <code>"2:30-6, break 4-4:15, {store.sheet.rooms[0].name} 5-5:30"</code> "."
  </RosterPanel>
}

view FirstSteps() {
  <section class="panel first-steps">
    <h2>"Your week will show here"</h2>
    <ol>
      <li>"Put in your own " <strong>"Rooms and ratios"</strong> ", at the top of the page."</li>
      <li>"Add the children below, or paste them from a spreadsheet."</li>
      <li>"Add your staff, with their shifts and breaks."</li>
    </ol>
    <p class="hint">"It's all saved in this browser as you go, and is never sent anywhere."</p>
  </section>
}
