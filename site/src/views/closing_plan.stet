// The mergers that are kept for the day, and on paper those of the whole week.
import icons { Icon }
import ../rules/clock { time_text }
import ../rules/keeping { remove_merger, trouble_with }
import ../rules/mergers { Merger }
import ../rules/spans { Weekday }
import ../shown
import ../store
import ./copy_button { CopyButton }
import ./merger_dialog { MergerDialog }
import ./once_button { OnceButton }

pub view ClosingPlan() {
  var is_adding = false
  var retimed: Merger? = none
  live mergers = store.sheet.plans[Int(shown.day)]

  <section class="panel closing-plan screen-only" tabindex="-1">
    <header>
      <h2>"Closing plan"</h2>
      <button class="small" disabled={shown.counts.is_in_doubt} on.click={@is_adding = true}>
        <Icon name={icons.plus}/>"Add a merger"
      </button>
    </header>
    if shown.counts.is_in_doubt {
      <p class="hint">
        "No merger can be added or retimed until {shown.day.label}'s shifts are mended."
      </p>
    } else if @mergers.is_empty() {
      <p class="hint">
        "No room closes early on {shown.day.label}. Add a merger, or preview one and keep it."
      </p>
    }
    <ul class="findings">
      for merger in @mergers {
        <KeptMerger day={shown.day} merger={merger} on.retime={@retimed = merger}/>
      }
    </ul>
    <CopyButton class="copy" day={shown.day}/>
    if @is_adding or @retimed is not none {
      <MergerDialog
        key={@retimed?.guest}
        day={shown.day}
        original={@retimed}
        on.close={
          @is_adding = false
          @retimed = none
        }
      />
    }
  </section>
}

fn remove(day: Weekday, merger: Merger) {
  store.change(sheet => remove_merger(edit sheet, day, merger))
}

view KeptMerger(day: Weekday, merger: Merger, on.retime) {
  live title = merger.title(store.sheet.rooms)

  <li class="kept">
    <button class="plain title" on.click={shown.show_minute(merger.from)}>{@title}</button>
    <div class="actions">
      <button
        class="ghost icon small"
        aria-label="Change the time of {@title}"
        data-tip="Change the time"
        disabled={shown.counts.is_in_doubt}
        on.click={on.retime()}
      >
        <Icon name={icons.pencil}/>
      </button>
      <OnceButton
        class="ghost icon small"
        aria-label="Remove {@title}"
        data-tip="Remove"
        on.press={remove(day, merger)}
      >
        <Icon name={icons.x}/>
      </OnceButton>
    </div>
    <Mark day={day} merger={merger}/>
  </li>
}

// A preview doesn't mend a kept merger, so this goes by the sheet alone.
view Mark(day: Weekday, merger: Merger) {
  trouble = trouble_with(store.week[Int(day)], merger) else return

  <p class="mark">
    <span class="badge warning">"Check this merger"</span>
    " {trouble.room.name} is {trouble.fault.label} at {time_text(trouble.minute)}."
  </p>
}

pub view PrintedPlans() {
  <section class="panel printed-plans">
    <h2>"Closing plans"</h2>
    <dl>
      for day in Weekday.all {
        <div>
          <dt>{day.label}</dt>
          if store.sheet.plans[Int(day)].is_empty() { <dd class="muted">"None"</dd> }
          for merger in store.sheet.plans[Int(day)] {
            <dd>{merger.title(store.sheet.rooms)}<Mark day={day} merger={merger}/></dd>
          }
        </div>
      }
    </dl>
  </section>
}
