// One day's rooms and adults along a time axis, with a cursor that reads out any minute.
import ../rules/axis { percent_along, ticks }
import ../rules/clock { time_text }
import ../shown
import ../store
import ./room_chart { RoomChart }
import ./room_color { room_color }
import ./staff_lane { StaffLane }

pub view Timeline() {
  <div class="timeline">
    <Ruler/>
    <div class="tracks">
      for i, room_counts in shown.counts.rooms key room_counts.room.id {
        <RoomChart
          class="room-{room_color(i)}"
          room_counts={room_counts}
          ratios={shown.counts.ratios}
        />
      }
      <div class="staff-lanes">
        for adult in store.sheet.staff { <StaffLane adult={adult}/> }
      </div>
      <Cursor/>
    </div>
    <Legend/>
    <p class="hint ratios">
      "The youngest child present sets the ratio: {store.sheet.ratios.summary()}."
    </p>
  </div>
}

view Ruler() {
  <div class="track-row ruler">
    <strong class="clock">{time_text(shown.minute)}</strong>
    <div class="scale">
      for tick in ticks(shown.axis) {
        <span class="tick" style.left="{percent_along(shown.axis, tick)}%">{time_text(tick)}</span>
      }
      <input
        type="range"
        aria-label="Minute to read"
        aria-valuetext={time_text(shown.minute)}
        min={shown.axis.from}
        max={shown.axis.to}
        value={shown.minute}
        on.input={shown.show_minute(value)}
      />
    </div>
  </div>
}

view Cursor() {
  fn follow(pointer: PointerEvent) {
    length = shown.axis.length()
    shown.show_minute(
      shown.axis.from + (pointer.x / pointer.width * F64(length)).floor().to_int_clamped(0, length)
    )
  }

  <div class="cursor-area" on.pointermove={follow(event)} on.pointerdown={follow(event)}>
    for tick in ticks(shown.axis) {
      <span class="grid-line" style.left="{percent_along(shown.axis, tick)}%"></span>
    }
    <span class="cursor" style.left="{percent_along(shown.axis, shown.minute)}%"></span>
  </div>
}

view Legend() {
  <ul class="legend room-5" aria-label="Key">
    <li><span class="swatch headcount"></span>"Children"</li>
    <li><span class="swatch headcount over"></span>"Over capacity"</li>
    <li><span class="swatch covered"></span>"Adult needed, and there"</li>
    <li><span class="swatch missing"></span>"Adult missing"</li>
    <li><span class="swatch spare"></span>"Adult to spare"</li>
    <li><span class="swatch on-break"></span>"Break"</li>
  </ul>
}
