// The mergers that are kept for the day, and on paper those of the whole week.
import icons { Icon }
import ../rules/clock { time_text }
import ../rules/closings { Closing }
import ../rules/keeping { remove_closing, trouble_with }
import ../rules/spans { Weekday }
import ../shown
import ../store

pub view ClosingPlan() {
  live closings = store.sheet.plans[Int(shown.day)]

  <section class="panel closing-plan screen-only" tabindex="-1">
    <h2>"Closing plan"</h2>
    if @closings.is_empty() {
      <p class="hint">
        "No room closes early on {shown.day.label}. Preview a merger, and keep it."
      </p>
    }
    <ul class="findings">
      for closing in @closings { <KeptMerger day={shown.day} closing={closing}/> }
    </ul>
  </section>
}

fn remove(day: Weekday, closing: Closing) {
  store.change(sheet => remove_closing(edit sheet, day, closing))
}

view KeptMerger(day: Weekday, closing: Closing) {
  live title = closing.title(store.sheet.rooms)

  <li class="kept">
    <button class="plain title" on.click={shown.show_minute(closing.from)}>{@title}</button>
    <div class="actions">
      // The next merger may slide under the pointer, so the rest of a double click is ignored.
      <button
        class="ghost icon small"
        aria-label="Remove {@title}"
        data-tip="Remove"
        on.click={if event.click_count <= 1 { remove(day, closing) }}
      >
        <Icon name={icons.x}/>
      </button>
    </div>
    <Mark day={day} closing={closing}/>
  </li>
}

// A preview doesn't mend a kept merger, so this goes by the sheet alone.
view Mark(day: Weekday, closing: Closing) {
  trouble = trouble_with(store.week[Int(day)], closing) else return

  <p class="mark">
    <span class="badge warning">"Check this merger"</span>
    " {trouble.room.name} is {trouble.fault.label} at {time_text(trouble.minute)}."
  </p>
}

pub view PrintedPlans() {
  <section class="panel printed-plans">
    <h2>"Closing plans"</h2>
    <dl>
      for day in Weekday.all {
        <div>
          <dt>{day.label}</dt>
          if store.sheet.plans[Int(day)].is_empty() { <dd class="muted">"None"</dd> }
          for closing in store.sheet.plans[Int(day)] {
            <dd>{closing.title(store.sheet.rooms)}<Mark day={day} closing={closing}/></dd>
          }
        </div>
      }
    </dl>
  </section>
}
