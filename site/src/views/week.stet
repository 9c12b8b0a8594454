// The five days at a glance, as tabs.
import widgets/tabs
import ../rules/axis { axis_for }
import ../rules/clock { length_text }
import ../rules/day_counts { DayCounts }
import ../rules/spans { Span, Weekday }
import ../rules/standing { standing_of }
import ../shown
import ../store
import ./bar { Bar }
import ./room_color { room_color }

pub view WeekTabs() {
  live axis = axis_for(store.sheet, Weekday.all)

  <tabs.Tabs
    id="days"
    class="week"
    aria-label="Days"
    items={Weekday.all}
    selected={shown.day}
    on.select={shown.show_day(value)}
  >
    view label(day) {
      <DaySummary day={day} counts={store.week[Int(day)]} axis={@axis}/>
    }
  </tabs.Tabs>
}

view DaySummary(day: Weekday, counts: DayCounts, axis: Span) {
  live shortages = counts.rooms.map(room => room.shortages(counts.ratios))
  live overflows = counts.rooms.map(room => room.overflows())
  live in_use = counts.rooms.map(room => room.stretches_where(tally => tally.children > 0))
  live standing = standing_of(counts)

  <span class="heading">
    <strong class="wide-only">{day.label}</strong>
    <strong class="narrow-only">{day.short}</strong>
    match @standing {
      :short(minutes) => <span class="day-status danger">"{length_text(minutes)} short"</span>
      :over_capacity => <span class="day-status warning">"Over capacity"</span>
      :no_children => <span class="day-status muted">"No children"</span>
      :in_doubt => <span class="day-status warning">"Check shifts"</span>
      :covered => <span class="day-status success">"Covered"</span>
    }
  </span>
  for i, spans in @in_use key i {
    <span class="strip room-{room_color(i)}" aria-hidden="true">
      for span in spans key span.from { <Bar class="in-use" span={span} axis={axis}/> }
      for span in @overflows[i] key span.from { <Bar class="over" span={span} axis={axis}/> }
      for span in @shortages[i] key span.from { <Bar class="short" span={span} axis={axis}/> }
    </span>
  }
}
