// A room's children as steps, over a lane for each adult that it needs or has.
import ../rules/chart { headcounts, lanes }
import ../rules/clock { time_text }
import ../rules/coverage { RoomCounts }
import ../rules/mergers { Merger, closed_by }
import ../rules/ratios { Ratios }
import ../rules/rooms { room_name }
import ../rules/tally { Tally }
import ../shown
import ../store
import ./bar { Bar }

pub view RoomChart(room_counts: RoomCounts, ratios: Ratios, ...section) {
  <section class="track-row room-chart" aria-label={room_counts.room.name} ...>
    <div class="about">
      <h3>{room_counts.room.name} <small>"holds {room_counts.room.capacity}"</small></h3>
      <Readout
        tally={room_counts.minutes[shown.minute]}
        ratios={ratios}
        closed={closed_by(shown.counts.mergers, room_counts.room.id, shown.minute)}
      />
    </div>
    <div class="drawing" aria-hidden="true">
      <Headcounts room_counts={room_counts}/>
      <Lanes room_counts={room_counts} ratios={ratios}/>
    </div>
  </section>
}

view Readout(tally: Tally, ratios: Ratios, closed: Merger?) {
  <p class="present">
    if closed is some(merger) {
      "Closed. Joined {room_name(store.sheet.rooms, merger.host)} at {time_text(merger.from)}"
    } else if tally.children == 0 {
      "No children"
    } else {
      children = tally.children.with_noun("child", "children")
      "{children} at 1:{ratios.per_adult(tally.youngest)} (youngest {tally.youngest})"
    }
  </p>
  <p class="need" class.is-short={tally.is_short(ratios)}>
    "Needs {tally.needed(ratios)}, has {tally.adults}"
  </p>
}

view Headcounts(room_counts: RoomCounts) {
  live steps = headcounts(room_counts)
  live top = max(room_counts.room.capacity, @steps.map(step => step.children).max() else 0)

  <div class="steps">
    for step in @steps key step.span.from {
      <Bar
        class="headcount"
        class.over={step.children > room_counts.room.capacity}
        span={step.span}
        axis={shown.axis}
        style.height="{step.children * 100 / @top}%"
      >
        <span class="count">"{step.children}"</span>
      </Bar>
    }
  </div>
}

view Lanes(room_counts: RoomCounts, ratios: Ratios) {
  for lane in lanes(room_counts, ratios) {
    <div class="lane">
      for span in lane.spare key span.from { <Bar class="spare" span={span} axis={shown.axis}/> }
      for span in lane.covered key span.from {
        <Bar class="covered" span={span} axis={shown.axis}>
          <span class="caption">"Adult {lane.number}"</span>
        </Bar>
      }
      for span in lane.missing key span.from {
        <Bar class="missing" span={span} axis={shown.axis}>
          <span class="caption">"Short"</span>
        </Bar>
      }
    </div>
  }
}
