// One room's counts for each minute of a day, and the stretches that break a rule.
import ./ratios { Ratios }
import ./rooms { Room }
import ./sheet { Sheet }
import ./spans { Minute, Span, Weekday, is_within, minutes_in_day, stretches }
import ./tally { Tally, tally_at }

pub data RoomCounts { room: Room, minutes: List<Tally> } where minutes.size == minutes_in_day

pub fn count_room(sheet: Sheet, room: Room, day: Weekday) -> RoomCounts {
  claim result.room == room
  claim every minute in 0..minutes_in_day {
    result.minutes[minute] == tally_at(sheet, room.id, day, minute)
  }

  minutes = List.filled_by(minutes_in_day, minute => tally_at(sheet, room.id, day, minute))
  RoomCounts { room, minutes }
}

pub fn count_rooms(sheet: Sheet, day: Weekday) -> List<RoomCounts> {
  sheet.rooms.map(room => count_room(sheet, room, day))
}

pub fn RoomCounts.stretches_where(self, is_marked: fn(Tally) -> Bool) -> List<Span> {
  stretches(@minutes.map(tally => is_marked(tally)))
}

pub spec fn RoomCounts.is_ever_short(self, ratios: Ratios) -> Bool {
  any tally in @minutes {
    tally.children > tally.adults * ratios.per_adult(tally.youngest)
  }
}

pub spec fn RoomCounts.is_ever_crowded(self) -> Bool {
  any tally in @minutes { tally.children > @room.capacity }
}

pub fn RoomCounts.shortages(self, ratios: Ratios) -> List<Span> {
  claim every minute, tally in @minutes {
    is_within(minute, result) == (tally.children > tally.adults * ratios.per_adult(tally.youngest))
  }

  claim result.is_empty() != @is_ever_short(ratios)

  @stretches_where(tally => tally.is_short(ratios))
}

pub fn RoomCounts.overflows(self) -> List<Span> {
  claim every minute, tally in @minutes {
    is_within(minute, result) == (tally.children > @room.capacity)
  }

  claim result.is_empty() != @is_ever_crowded()

  @stretches_where(tally => tally.children > @room.capacity)
}

// Returns the first minute of the span at which the measure is highest.
pub fn RoomCounts.worst_minute(self, span: Span, measure: fn(Tally) -> Int) -> Int {
  var worst = span.from
  for minute in span.from..span.to {
    if measure(@minutes[minute]) > measure(@minutes[worst]) { worst = minute }
  }

  worst
}

// From a parent's side: at any minute that isn't in a shortage, the adults with my child are enough
// for the whole room at the ratio for my child's own age.
pub proof fn no_child_is_left_short(sheet: Sheet, room: Room, day: Weekday, minute: Minute) {
  require not is_within(minute, count_room(sheet, room, day).shortages(sheet.ratios))

  spec children = sheet.children.count(child => sheet.has_child_in(child, room.id, day, minute))
  spec adults = sheet.staff.count(adult => sheet.place_of(adult, day, minute) == room.id)
  claim every child in sheet.children {
    if sheet.has_child_in(child, room.id, day, minute) {
      children <= adults * sheet.ratios.per_adult(child.age)
    }
  }
}
