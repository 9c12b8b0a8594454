// Each stretch of the day in which a room is short of adults or over its capacity.
import widgets/toasts
import ../rules/clock { length_text, span_text, time_text }
import ../rules/cover { send_cover, spare_adult }
import ../rules/coverage { RoomCounts }
import ../rules/people { Visit }
import ../rules/rooms { room_name }
import ../rules/spans { Span, Weekday }
import ../shown
import ../store
import ./once_button { OnceButton }

pub view Problems() {
  live shortages = shown.counts.rooms.map(it => it.shortages(shown.counts.ratios))

  <section class="panel" tabindex="-1">
    <h2>"Uncovered stretches"</h2>
    if shown.is_preview {
      <p class="hint">"With the rooms merged as in the preview:"</p>
    }
    if @shortages.all(spans => spans.is_empty()) {
      <p class="hint">
        if shown.counts.is_in_doubt {
          "Some may not show until {shown.day.label}'s shifts are mended. See the warning above."
        } else {
          "None. Every room has its adults at every minute."
        }
      </p>
    } else if shown.counts.is_in_doubt {
      <p class="hint">
        "No cover is offered until {shown.day.label}'s shifts are mended. See the warning above."
      </p>
    }
    <ul class="findings">
      for i, room_counts in shown.counts.rooms key room_counts.room.id {
        for span in @shortages[i] key span.from {
          <Shortage room_counts={room_counts} span={span}/>
        }
        for span in room_counts.overflows() key span.from {
          <Overflow room_counts={room_counts} span={span}/>
        }
      }
    </ul>
  </section>
}

view Shortage(room_counts: RoomCounts, span: Span) {
  live worst = room_counts.worst_minute(span, it => it.needed(shown.counts.ratios) - it.adults)
  live tally = room_counts.minutes[@worst]
  live needed = @tally.needed(shown.counts.ratios).with_noun("adult", "adults")
  live children = @tally.children.with_noun("child", "children")

  <li class="shortage">
    <button class="plain title" on.click={shown.show_minute(@worst)}>
      "{room_counts.room.name}, {span_text(span)}"
    </button>
    <span class="badge danger">{length_text(span.length())}</span>
    <p class="detail">
      "At {time_text(@worst)} it needs {@needed} for {@children}, and has {@tally.adults}."
    </p>
    // An adult who is spare on the sheet may be needed after a merger.
    if not shown.is_preview {
      <CoverOffer visit={Visit { room: room_counts.room.id, span }}/>
    }
  </li>
}

fn send(name: Str, day: Weekday, visit: Visit) {
  store.change(sheet => send_cover(edit sheet, day, visit))
  toasts.show("That's now in {name}'s shift for {day.label}.", kind: :success)
}

view CoverOffer(visit: Visit) {
  adult = spare_adult(store.sheet, shown.day, visit) else return
  room = store.sheet.room_for(adult.room, shown.day, visit.span.from)

  <p class="offer">
    "{room_name(store.sheet.rooms, room)} can spare {adult.name}. "
    <OnceButton class="link screen-only" on.press={send(adult.name, shown.day, visit)}>
      "Send {adult.name} at {time_text(visit.span.from)}"
    </OnceButton>
  </p>
}

view Overflow(room_counts: RoomCounts, span: Span) {
  live worst = room_counts.worst_minute(span, tally => tally.children)

  <li class="overflow">
    <button class="plain title" on.click={shown.show_minute(@worst)}>
      "{room_counts.room.name}, {span_text(span)}"
    </button>
    <span class="badge warning">"Over capacity"</span>
    <p class="detail">
      "At {time_text(@worst)} it has {room_counts.minutes[@worst].children} children, and holds {room_counts.room.capacity}."
    </p>
  </li>
}
