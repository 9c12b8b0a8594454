// The adults who could go home early, each with a button that ends their day.
import widgets/toasts
import ../rules/clock { length_text, time_text }
import ../rules/leaving { Leave, early_leaves, send_home }
import ../rules/spans { Weekday }
import ../shown
import ../store
import ./errors { show_not_changed }
import ./once_button { OnceButton }

pub view EarlyLeaves() {
  live offered = early_leaves(shown.counts, store.sheet.staff)

  <section class="panel early-leaves" tabindex="-1">
    <h2>"Who can go home"</h2>
    <p class="hint">
      if shown.counts.is_in_doubt {
        "Nobody is offered until {shown.day.label}'s shifts are mended. See the warning above."
      } else if shown.is_preview {
        "Keep or end the preview to see who can."
      } else if not shown.counts.has_children() {
        "No children come on {shown.day.label}, so nobody is offered."
      } else if @offered.is_empty() {
        "Nobody can be spared for their last 15 minutes on duty."
      } else if @offered.size > 1 {
        "These are alternatives. Send one home to see who else could go."
      }
    </p>
    <ul class="findings">
      for leave in @offered { <Offer leave={leave}/> }
    </ul>
  </section>
}

fn send(day: Weekday, leave: Leave) {
  store.change(sheet => send_home(edit sheet, day, leave)) catch mistake {
    return show_not_changed(mistake.message)
  }

  toasts.show("That's now out of {leave.name}'s shift for {day.label}.", kind: :success)
}

view Offer(leave: Leave) {
  <li class="leave">
    <div class="saving">
      <strong>
        if leave.at == 0 {
          "{leave.name} isn't needed."
        } else {
          "{leave.name} could leave at {time_text(leave.at)}."
        }
      </strong>
      " "
      <span>"Saves {length_text(leave.minutes_saved)}."</span>
    </div>
    <OnceButton
      class="small screen-only"
      aria-label="Send {leave.name} home"
      on.press={send(shown.day, leave)}
    >
      "Send home"
    </OnceButton>
  </li>
}
