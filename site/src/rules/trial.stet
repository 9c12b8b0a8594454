// Whether a room could take one more child, with the adults that it already has.
import ./coverage { RoomDay, room_day }
import ./people { Child }
import ./ratios { Age, Ratios }
import ./rooms { Room }
import ./sheet { Sheet }
import ./spans { Minute, Span, Weekday, is_within, minutes_in_day, stretches }
import ./tally { Tally }

// The parts of the child's hours in which the room would be over its capacity, or short of adults.
pub data Verdict { full: List<Span>, short: List<Span> }

pub fn Verdict.fits(self) -> Bool { @full.is_empty() and @short.is_empty() }

pub fn try_child(day: RoomDay, ratios: Ratios, age: Age, hours: [Span]) -> Verdict {
  claim every minute, tally in day.minutes {
    is_within(minute, result.full)
      == (is_within(minute, hours) and tally.children >= day.room.capacity)
  }

  claim every minute, tally in day.minutes {
    limit = tally.adults * ratios.per_adult(min(tally.youngest, age))
    is_within(minute, result.short) == (is_within(minute, hours) and tally.children >= limit)
  }

  tallies = day.minutes.map(tally => tally.plus(Tally { children: 1, youngest: age }))
  is_full = List.filled_by(minutes_in_day, minute => {
    is_within(minute, hours) and tallies[minute].children > day.room.capacity
  })

  is_short = List.filled_by(minutes_in_day, minute => {
    is_within(minute, hours) and tallies[minute].is_short(ratios)
  })

  Verdict { full: stretches(is_full), short: stretches(is_short) }
}

// A family that's offered a day gets one: once the child is enrolled, her room is neither short
// nor over its capacity at any minute that she's there.
pub proof fn an_offer_holds(
  before: Sheet,
  after: Sheet,
  child: Child,
  room: Room,
  day: Weekday,
  minute: Minute,
) {
  require after.children == before.children + [child] and after.staff == before.staff
  require try_child(room_day(before, room, day), before.ratios, child.age, child.week[Int(day)])
    .fits()
  require child.is_in(room.id, day, minute)
  claim not room_day(after, room, day).minutes[minute].is_short(before.ratios)
  claim room_day(after, room, day).minutes[minute].children <= room.capacity
}
