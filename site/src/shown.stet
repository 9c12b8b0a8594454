// What's being looked at. None of it is saved.
import ./rules/axis { axis_for }
import ./rules/mergers { Merger }
import ./rules/preview { with_preview }
import ./rules/spans { Weekday }
import ./store

pub var day = Weekday.monday
var wanted_minute = 16 * 60 + 5

// The mergers that were picked to preview. `counts` has those that still fit, at their times now.
var picked_mergers = List<Merger>()

pub live axis = axis_for(store.sheet, [@day])
pub live minute = @wanted_minute.clamp(@axis.from, @axis.to - 1)
pub live counts = with_preview(store.week[Int(@day)], @picked_mergers)
pub live is_preview = @counts.is_preview()

pub fn show_day(chosen: Weekday) {
  if chosen != @day { end_preview() }
  @day = chosen
}

pub fn show_minute(chosen: Int) { @wanted_minute = chosen }

pub fn preview(next: Merger) { @picked_mergers = @counts.previewed() + [next] }

// Otherwise a merger that one edit had ruled out would come back unasked after another.
task forget_lapsed_mergers {
  run while @counts.previewed().size < @picked_mergers.size

  @picked_mergers = @counts.previewed()
}

pub fn end_preview() { @picked_mergers = [] }
