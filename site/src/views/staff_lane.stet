// Where one adult counts through the day.
import ../rules/people { Adult }
import ../rules/rooms { Id, room_name }
import ../rules/spans { Span, is_within, minutes_in_day, stretches }
import ../shown
import ../store
import ./bar { Bar }
import ./room_color { room_color }

fn time_in(adult: Adult, room: Id) -> List<Span> {
  stretches(List.filled_by(minutes_in_day, minute => shown.counts.room_of(adult, minute) == room))
}

pub view StaffLane(adult: Adult) {
  live breaks = adult.week[Int(shown.day)].breaks

  <div class="track-row staff-lane">
    <p>
      <span>{adult.name}</span>
      <small class="whereabouts">
        match shown.counts.room_of(adult, shown.minute) {
          some(room) => "in {room_name(store.sheet.rooms, room)}"
          none => if is_within(shown.minute, @breaks) { "on a break" } else { "off" }
        }
      </small>
    </p>
    <div class="lane" aria-hidden="true">
      for i, room in store.sheet.rooms {
        for span in time_in(adult, room.id) key span.from {
          <Bar class="on-duty room-{room_color(i)}" span={span} axis={shown.axis}>
            <span class="caption">{room.name}</span>
          </Bar>
        }
      }
      for i, span in @breaks key i { <Bar class="on-break" span={span} axis={shown.axis}/> }
    </div>
  </div>
}
