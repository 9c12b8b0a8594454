// A room's children as steps, over a lane for each adult that it needs or has.
import ../rules/chart { headcounts, lanes }
import ../rules/clock { time_text }
import ../rules/closings { Closing, closed_by }
import ../rules/coverage { RoomDay }
import ../rules/ratios { Ratios }
import ../rules/rooms { room_name }
import ../rules/tally { Tally }
import ../shown
import ../store
import ./bar { Bar }

pub view RoomChart(day: RoomDay, ratios: Ratios, ...section) {
  <section class="track-row room-chart" aria-label={day.room.name} ...>
    <div class="about">
      <h3>{day.room.name} <small>"holds {day.room.capacity}"</small></h3>
      <Readout
        tally={day.minutes[shown.minute]}
        ratios={ratios}
        closed={closed_by(shown.plan.closings, day.room.id, shown.minute)}
      />
    </div>
    <div class="drawing" aria-hidden="true">
      <Headcounts day={day}/>
      <Lanes day={day} ratios={ratios}/>
    </div>
  </section>
}

view Readout(tally: Tally, ratios: Ratios, closed: Closing?) {
  <p class="present">
    if closed is some(closing) {
      "Closed. Joined {room_name(store.sheet.rooms, closing.host)} at {time_text(closing.from)}"
    } else if tally.children == 0 {
      "No children"
    } else {
      children = tally.children.with_noun("child", "children")
      "{children} at 1:{ratios.per_adult(tally.youngest)} (youngest {tally.youngest})"
    }
  </p>
  <p class="need" class.is-short={tally.is_short(ratios)}>
    "Needs {tally.needed(ratios)}, has {tally.adults}"
  </p>
}

view Headcounts(day: RoomDay) {
  live steps = headcounts(day)
  live top = max(day.room.capacity, @steps.map(step => step.children).max() else 0)

  <div class="steps">
    for step in @steps key step.span.from {
      <Bar
        class="headcount"
        class.over={step.children > day.room.capacity}
        span={step.span}
        axis={shown.axis}
        style.height="{step.children * 100 / @top}%"
      >
        <span class="count">"{step.children}"</span>
      </Bar>
    }
  </div>
}

view Lanes(day: RoomDay, ratios: Ratios) {
  for lane in lanes(day, ratios) {
    <div class="lane">
      for span in lane.spare key span.from { <Bar class="spare" span={span} axis={shown.axis}/> }
      for span in lane.covered key span.from {
        <Bar class="covered" span={span} axis={shown.axis}>
          <span class="caption">"Adult {lane.number}"</span>
        </Bar>
      }
      for span in lane.missing key span.from {
        <Bar class="missing" span={span} axis={shown.axis}>
          <span class="caption">"Short"</span>
        </Bar>
      }
    </div>
  }
}
