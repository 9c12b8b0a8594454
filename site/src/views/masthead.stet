// The page's title, and what can be done to the sheet as a whole.
import browser
import icons { Icon }
import json
import uploads
import widgets/dialog
import widgets/menus
import widgets/toasts
import ../rules/sample { sample_sheet, sample_title }
import ../rules/sheet { Sheet }
import ../store
import ./setup_dialog { SetupDialog }

var is_setting_up = false

pub view Masthead() {
  <header>
    <hgroup>
      <h1>"After School Ratio Sheet"</h1>
      <p>
        children = store.sheet.children.size.with_noun("child", "children")
        adults = store.sheet.staff.size.with_noun("adult", "adults")
        "{store.sheet.title} · {children}, {adults}"
      </p>
    </hgroup>
    <div class="row screen-only">
      <button
        class="ghost icon"
        aria-label="Undo"
        data-tip="Undo"
        disabled={not store.can_undo}
        on.click={store.undo_change()}
      >
        <Icon name={icons.undo_2}/>
      </button>
      <button
        class="ghost icon"
        aria-label="Redo"
        data-tip="Redo"
        disabled={not store.can_redo}
        on.click={store.redo_change()}
      >
        <Icon name={icons.redo_2}/>
      </button>
      <button on.click={@is_setting_up = true}>"Rooms and ratios"</button>
      <SheetMenu/>
      if store.sheet.title == sample_title {
        <button class="primary" on.click={start_over()}>"Start your own"</button>
      }
    </div>
  </header>
  if @is_setting_up { <SetupDialog on.close={@is_setting_up = false}/> }
}

view SheetMenu() {
  var is_opening = false

  <menus.Menu>
    view label() { "Sheet" <Icon name={icons.chevron_down}/> }
    // With Stet's Window.print, a long grid would draw the rest of its rows too late for the paper.
    <menus.MenuItem on.click={window.print()}>"Print"</menus.MenuItem>
    <menus.MenuItem on.click={download()}>"Download a copy"</menus.MenuItem>
    <menus.MenuItem on.click={@is_opening = true}>"Open a copy…"</menus.MenuItem>
    <menus.MenuItem on.click={start_over()}>"Start an empty sheet…"</menus.MenuItem>
    <menus.MenuItem on.click={load_sample()}>"Load the sample…"</menus.MenuItem>
  </menus.Menu>
  if @is_opening { <OpenDialog on.close={@is_opening = false}/> }
}

fn download() {
  Files.download(File([json.encode(store.sheet)], "ratio-sheet.json"))
}

action start_over() {
  skip if running

  detail = "This removes every child, adult and closing plan. The rooms and ratios stay, for you to change."
  if not await dialog.confirm(
    "Start an empty sheet?",
    detail: detail,
    accept: "Empty the sheet",
    is_destructive: true,
  ) {
    return
  }

  store.change(sheet => {
    sheet.remove_everyone()
    sheet.remove_plans()
    if sheet.title == sample_title { sheet.title = "My program" }
  })

  @is_setting_up = true
}

action load_sample() {
  skip if running

  if await dialog.confirm(
    "Replace this sheet with the sample?",
    accept: "Replace it",
    is_destructive: true,
  ) {
    store.change(sheet => sheet = sample_sheet())
  }
}

view OpenDialog(on.close) {
  var has_failed = false

  action open(file: File) {
    skip if running

    if await Files.read_text(file) is some(text) and json.try_decode<Sheet>(text) is some(opened) {
      store.change(sheet => sheet = opened)
      toasts.show("Opened {opened.title}.", kind: :success)
      await on.close()
    } else {
      @has_failed = true
    }
  }

  <dialog.Dialog aria-label="Open a copy" on.close={on.close()}>
    <div class="stack">
      <h2>"Open a copy"</h2>
      <p>"It takes the place of this sheet. Undo brings this one back."</p>
      <uploads.DropZone class="empty" on.files={for file in value { open(file) }}>
        <uploads.FileButton
          accept=".json"
          multiple={false}
          on.files={for file in value { open(file) }}
        >
          "Choose a file"
        </uploads.FileButton>
        "or drop it here"
      </uploads.DropZone>
      if @has_failed {
        <p class="alert danger" role="alert">
          "That file isn't a ratio sheet, or it's damaged. Nothing has changed."
        </p>
      }
      <div class="row"><button class="end" on.click={on.close()}>"Cancel"</button></div>
    </div>
  </dialog.Dialog>
}
