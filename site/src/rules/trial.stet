// Whether a room could take one more child, with the adults that it already has.
import ./clock { read_hours }
import ./coverage { count_room }
import ./day_counts { DayCounts }
import ./doubt { is_in_doubt }
import ./entries { read_age }
import ./people { Child }
import ./ratios { Age }
import ./rooms { Id, Room, has_room }
import ./sheet { Sheet, no_such_room }
import ./spans { Minute, Span, Weekday, is_within, minutes_in_day, stretches }
import ./tally { Tally, tally_at }

// The parts of the child's hours in which the room would be over its capacity, or short of adults.
pub data Verdict { full: List<Span>, short: List<Span> }

pub fn Verdict.fits(self) -> Bool { @full.is_empty() and @short.is_empty() }

spec fn is_full(counts: DayCounts, room: Id, minute: Minute) -> Bool {
  any room_counts in counts.rooms {
    counts.puts_in(room_counts, room, minute)
      and room_counts.minutes[minute].children >= room_counts.room.capacity
  }
}

spec fn is_at_limit(counts: DayCounts, room: Id, age: Age, minute: Minute) -> Bool {
  any room_counts in counts.rooms {
    tally = room_counts.minutes[minute]
    limit = tally.adults * counts.ratios.per_adult(min(tally.youngest, age))
    counts.puts_in(room_counts, room, minute) and tally.children >= limit
  }
}

fn would_overfill(counts: DayCounts, room: Id, minute: Minute) -> Bool {
  claim result == is_full(counts, room, minute)

  room_counts = counts.room_for(room, minute)
  room_counts.minutes[minute].children + 1 > room_counts.room.capacity
}

fn would_be_short(counts: DayCounts, room: Id, age: Age, minute: Minute) -> Bool {
  claim result == is_at_limit(counts, room, age, minute)

  tally = counts.room_for(room, minute).minutes[minute]
  tally.plus(Tally { children: 1, youngest: age }).is_short(counts.ratios)
}

// She moves with her room, so each minute is judged in the room that its people are in by then.
pub fn try_child(counts: DayCounts, room: Id, age: Age, hours: [Span]) -> Verdict {
  claim every minute in 0..minutes_in_day {
    is_within(minute, result.full) == (is_within(minute, hours) and is_full(counts, room, minute))
  }

  claim every minute in 0..minutes_in_day {
    is_within(minute, result.short)
      == (is_within(minute, hours) and is_at_limit(counts, room, age, minute))
  }

  claim result.fits() == every minute in 0..minutes_in_day {
    not is_within(minute, result.full) and not is_within(minute, result.short)
  }

  full = List.filled_by(minutes_in_day, minute => {
    is_within(minute, hours) and would_overfill(counts, room, minute)
  })

  short = List.filled_by(minutes_in_day, minute => {
    is_within(minute, hours) and would_be_short(counts, room, age, minute)
  })

  Verdict { full: stretches(full), short: stretches(short) }
}

pub type Answer =
  | unasked(hint: Text)
  | in_doubt
  | fits
  | does_not_fit(verdict: Verdict, other_rooms: List<Text>)

pub fn answer_for(counts: DayCounts, position: Int, typed_age: Str, typed_hours: Str) -> Answer {
  claim if counts.is_in_doubt { result is not :fits | :does_not_fit(_, _) }
  claim if result is :in_doubt { counts.is_in_doubt }

  found = read_hours(typed_hours) catch unclear { return :unasked(unclear.message()) }
  hours = found else return :unasked("Type hours like 3-5:30.")
  if hours.is_empty() { return :unasked("Not this day.") }
  if counts.is_in_doubt { return :in_doubt }
  age = read_age(typed_age) catch _ { return :unasked("Type an age, up to 21.") }

  verdict = try_child(counts, counts.rooms[position].room.id, age, hours)
  if verdict.fits() { return :fits }
  others = counts.rooms.filter(it => try_child(counts, it.room.id, age, hours).fits())
  :does_not_fit(verdict, others.map(it => Text(it.room.name)))
}

// A family that's offered a day gets one: once the child is enrolled, whichever room she's in is
// neither short nor over its capacity at any minute that she's there.
pub proof fn an_offer_holds(
  before: Sheet,
  after: Sheet,
  child: Child,
  room: Room,
  day: Weekday,
  minute: Minute,
) {
  require after.children == before.children + [child] and after.staff == before.staff
  require after.has_setup_of(before) and before.rooms.has(room)
  require try_child(DayCounts(before, day), child.room, child.age, child.week[Int(day)]).fits()
  require after.has_child_in(child, room.id, day, minute)
  claim not count_room(after, room, day).minutes[minute].is_short(before.ratios)
  claim count_room(after, room, day).minutes[minute].children <= room.capacity

  (had, has) = (tally_at(before, room.id, day, minute), tally_at(after, room.id, day, minute))
  prove has == had.plus(Tally { children: 1, youngest: child.age })
  prove not is_full(DayCounts(before, day), child.room, minute)
  prove not is_at_limit(DayCounts(before, day), child.room, child.age, minute)

  // So there was a place for her, and an adult too.
  prove had.children < room.capacity
  prove had.children < had.adults * before.ratios.per_adult(min(had.youngest, child.age))
}

fn has_place(sheet: Sheet, waiting: Child, day: Weekday) -> Bool {
  spec fits = every room in sheet.rooms {
    every minute in 0..minutes_in_day {
      tally = tally_at(sheet, room.id, day, minute)
      limit = tally.adults * sheet.ratios.per_adult(min(tally.youngest, waiting.age))
      if sheet.has_child_in(waiting, room.id, day, minute) {
        tally.children < room.capacity and tally.children < limit
      }
    }
  }

  claim result == (fits and not is_in_doubt(sheet.staff, day))

  if is_in_doubt(sheet.staff, day) { return false }
  try_child(DayCounts(sheet, day), waiting.room, waiting.age, waiting.week[Int(day)]).fits()
}

// Returns the child under a new id, with her hours on just the days that have a place.
fn offer_for(sheet: Sheet, waiting: Child) -> Child {
  claim every other in sheet.children { other.id != result.id }
  claim result.name == waiting.name and result.age == waiting.age and result.room == waiting.room
  claim every day: Weekday {
    if has_place(sheet, waiting, day) {
      result.week[Int(day)] == waiting.week[Int(day)]
    } else {
      result.week[Int(day)].is_empty()
    }
  }

  week = Weekday.all.map(day => if has_place(sheet, waiting, day) {
    waiting.week[Int(day)]
  } else {
    List<Span>()
  })

  Child { ..waiting, id: sheet.new_child_id(), week }
}

// Each day is tried again here, so that no caller can enroll her where there's no place.
pub fn enroll(edit sheet: Sheet, waiting: Child) {
  claim succeeds == has_room(old sheet.rooms, waiting.room)
  claim if fails { identical(sheet, old sheet) }
  claim sheet.staff == old sheet.staff and sheet.has_setup_of(old sheet)
  claim if succeeds {
    sheet.children == old sheet.children + [offer_for(old sheet, waiting)]
  }

  claim every day: Weekday {
    if succeeds and is_in_doubt(sheet.staff, day) {
      sheet.children.last() is some(enrolled) and enrolled.week[Int(day)].is_empty()
    }
  }

  // Wherever a count changes, the room is within its ratio and its capacity.
  claim every room in sheet.rooms {
    every day: Weekday {
      every minute: Minute { is_sound_or_same(old sheet, sheet, room, day, minute) }
    }
  }

  if not has_room(sheet.rooms, waiting.room) { fail no_such_room }
  child = offer_for(sheet, waiting)
  sheet.put_child(child)

  // Each count changes only by this one child.
  prove every room in sheet.rooms {
    every day: Weekday {
      every minute: Minute {
        had = tally_at(old sheet, room.id, day, minute)
        tally_at(sheet, room.id, day, minute)
          == if sheet.has_child_in(child, room.id, day, minute) {
            had.plus(Tally { children: 1, youngest: child.age })
          } else {
            had
          }
      }
    }
  }
}

spec fn is_sound_or_same(
  before: Sheet,
  after: Sheet,
  room: Room,
  day: Weekday,
  minute: Minute,
) -> Bool {
  tally = tally_at(after, room.id, day, minute)
  tally == tally_at(before, room.id, day, minute)
    or (tally.children <= room.capacity and not tally.is_short(after.ratios))
}
