// What's being looked at. None of it is saved.
import ./rules/axis { axis_for }
import ./rules/mergers { DayCounts, Merger }
import ./rules/rooms { Id }
import ./rules/spans { Weekday }
import ./store

pub var day = Weekday.monday
var wanted_minute = 16 * 60 + 5

// Each is a guest and a host. Their times aren't kept, since an edit to the sheet may move them.
var tried_mergers = List<(Id, Id)>()

pub live axis = axis_for(store.sheet, [@day])
pub live minute = @wanted_minute.clamp(@axis.from, @axis.to - 1)
pub live counts = with_mergers(store.week[Int(@day)], @tried_mergers)
pub live is_preview = not @counts.mergers.is_empty()

fn with_mergers(take merged: DayCounts, pairs: [(Id, Id)]) -> DayCounts {
  for (guest_id, host_id) in pairs {
    guest = merged.rooms.find_where(it => it.room.id == guest_id) else continue
    host = merged.rooms.find_where(it => it.room.id == host_id) else continue
    merged.merge(guest, host)
  }

  merged
}

pub fn show_day(chosen: Weekday) {
  if chosen != @day { end_preview() }
  @day = chosen
}

pub fn show_minute(chosen: Int) { @wanted_minute = chosen }

fn try_mergers(mergers: [Merger]) {
  ids = @counts.rooms.map(it => it.room.id)
  @tried_mergers = mergers.map(merger => (ids[merger.guest], ids[merger.host]))
}

pub fn preview(next: Merger) { try_mergers(@counts.mergers + [next]) }

// Otherwise a merger that one edit had ruled out would come back unasked after another.
task forget_lapsed_mergers {
  run while @counts.mergers.size < @tried_mergers.size

  try_mergers(@counts.mergers)
}

pub fn end_preview() { @tried_mergers = [] }
