// The button that copies a day's closing plan, and its notices of what became of each day.
import icons { Icon }
import widgets/toasts
import ../rules/clock { time_text }
import ../rules/copying { Copying, copy_plan }
import ../rules/spans { Weekday }
import ../store
import ./once_button { OnceButton }

fn listed(names: [Str]) -> Text {
  last = names.size - 1
  if last == 0 { names[0] } else { "{names[..last].join(", ")} and {names[last]}" }
}

fn refusal_of(day: Weekday, outcome: Copying) -> Text? {
  match outcome {
    :copied | :had_it => none
    :in_doubt => "Not copied to {day.label}: its shifts have to be mended first."
    :does_not_fit(it) => "Not copied to {day.label}: {it.room.name} would be {it.fault.label} at {time_text(it.minute)}."
  }
}

fn copy_from(source: Weekday) {
  outcomes = store.change(sheet => copy_plan(edit sheet, source))
  if outcomes.all(it => it is :had_it) { toasts.show("The other days already have this plan.") }

  copied = Weekday.all.filter(day => outcomes[Int(day)] is :copied).map(day => day.label)
  if not copied.is_empty() { toasts.show("Copied to {listed(copied)}.", kind: :success) }

  refusals = Weekday.all.filter_map(day => refusal_of(day, outcomes[Int(day)]))
  if not refusals.is_empty() {
    toasts.show(refusals.join(" "), kind: :warning, duration: 20s)
  }
}

pub view CopyButton(day: Weekday, ...button) {
  // The rest of a double click would only say that the other days already have the plan.
  <OnceButton
    class="small"
    disabled={store.sheet.plans[Int(day)].is_empty()}
    on.press={copy_from(day)}
    ...
  >
    <Icon name={icons.calendar_range}/>"Copy to other days"
  </OnceButton>
}
