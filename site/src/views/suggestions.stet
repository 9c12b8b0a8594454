// The mergers that the day allows, and a preview of those that are picked.
import widgets/toasts
import ../rules/clock { length_text }
import ../rules/day_counts { DayCounts }
import ../rules/keeping { keep }
import ../rules/mergers { Merger }
import ../rules/suggestions { Outcome, outcome_of, suggestions }
import ../shown
import ../store
import ./errors { show_error }
import ./once_button { OnceButton }

fn benefit_of(outcome: Outcome) -> Text {
  staffing = if outcome.minutes_freed > 0 {
    "Frees {length_text(outcome.minutes_freed)} of staff time."
  } else if outcome.minutes_freed < 0 {
    "Takes {length_text(-outcome.minutes_freed)} more staff time."
  } else {
    "Frees no staff time."
  }

  if outcome.covers_shortage { "{staffing} Covers a shortage." } else { staffing }
}

pub view Suggestions() {
  live offered = suggestions(shown.counts)

  <section class="panel suggestions" tabindex="-1">
    <h2>"Rooms that could merge"</h2>
    <p class="hint">
      match @offered.size {
        0
          if shown.counts.is_in_doubt => "No merger is suggested until {shown.day.label}'s shifts are mended. See the warning above."
        0 => "No {if shown.counts.mergers.is_empty() { "two" } else { "more" }} rooms can share for the rest of the day."
        1 => "For the rest of the day, with their adults."
        else => "These are alternatives, each for the rest of the day. Preview one to see what could follow it."
      }
    </p>
    <ul class="findings">
      for merger in @offered key "{merger.guest} {merger.host}" {
        <Suggestion merger={merger} counts={shown.counts}/>
      }
    </ul>
  </section>
}

fn start_preview(merger: Merger) {
  shown.show_minute(merger.from)
  shown.preview(merger)
}

view Suggestion(merger: Merger, counts: DayCounts) {
  live title = merger.title(store.sheet.rooms)
  live outcome = outcome_of(counts, merger)

  <li class="merger">
    <button class="plain title" on.click={shown.show_minute(merger.from)}>{@title}</button>
    <OnceButton
      class="small screen-only"
      aria-label="Preview {@title}"
      on.press={start_preview(merger)}
    >
      "Preview"
    </OnceButton>
    <p class="detail">
      "Fills {@outcome.most_children} of {@outcome.places} places. {benefit_of(@outcome)}"
    </p>
  </li>
}

fn keep_preview() {
  day = copy shown.day
  mergers = copy shown.counts.previewed()
  store.change(sheet => {
    for merger in mergers { keep(edit sheet, day, merger) }
  }) catch mistake {
    return show_error("Not kept. {mistake.message}")
  }

  shown.end_preview()
  toasts.show("That's now in {day.label}'s closing plan.", kind: :success)
}

pub view PreviewNotice() {
  if shown.is_preview {
    steps = shown.counts.previewed().map(merger => merger.title(store.sheet.rooms)).join(", then ")
    <div class="preview">
      <p role="status"><strong>"Preview: "</strong>"{steps}. The sheet hasn't changed."</p>
      <OnceButton class="primary small screen-only" on.press={keep_preview()}>"Keep"</OnceButton>
      <OnceButton class="small screen-only" on.press={shown.end_preview()}>
        "End preview"
      </OnceButton>
    </div>
  }
}
