import widgets/dialog
import widgets/shortcuts { Command }
import widgets/tabs
import widgets/toasts
import widgets/tooltips
import ./store
import ./views/masthead { Masthead }
import ./views/problems { Problems }
import ./views/suggestions { PreviewNotice, Suggestions }
import ./views/timeline { Timeline }
import ./views/week { WeekTabs }

type Shortcut = undo | redo

view Page() {
  var listener = shortcuts.Listener()

  fn press(key: KeyEvent) {
    commands = [
      Command { id: Shortcut.undo, label: "Undo", keys: "mod+z" },
      Command { id: Shortcut.redo, label: "Redo", keys: "mod+shift+z" },
    ]
    match @listener.press(key, commands) else return {
      :undo => store.undo_change()
      :redo => store.redo_change()
    }
  }

  <main on.keydown={press(event)}>
    <Masthead/>
    if store.is_unreadable {
      <p class="alert warning" role="alert">
        "The sheet that was saved here couldn't be read, so this is the sample."
      </p>
    }
    <WeekTabs/>
    <tabs.Panel id="days" class="day">
      <div class="panel"><PreviewNotice/><Timeline/></div>
      <aside><Problems/><Suggestions/></aside>
    </tabs.Panel>
    <dialog.ConfirmDialog/>
    <toasts.ToastList/>
    <tooltips.Tooltips/>
  </main>
}
