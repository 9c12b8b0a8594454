// Whether a room could take one more child, with the adults that it already has.
import ./clock { read_hours }
import ./coverage { RoomDay, room_day }
import ./doubt { is_in_doubt }
import ./entries { read_age }
import ./mergers { DayPlan }
import ./people { Child }
import ./ratios { Age, Ratios }
import ./rooms { Room, has_room }
import ./sheet { Refusal, Sheet }
import ./spans { Minute, Span, Weekday, is_within, minutes_in_day, stretches }
import ./tally { Tally, tally_at }

// The parts of the child's hours in which the room would be over its capacity, or short of adults.
pub data Verdict { full: List<Span>, short: List<Span> }

pub fn Verdict.fits(self) -> Bool { @full.is_empty() and @short.is_empty() }

pub fn try_child(day: RoomDay, ratios: Ratios, age: Age, hours: [Span]) -> Verdict {
  claim every minute, tally in day.minutes {
    is_within(minute, result.full)
      == (is_within(minute, hours) and tally.children >= day.room.capacity)
  }

  claim every minute, tally in day.minutes {
    limit = tally.adults * ratios.per_adult(min(tally.youngest, age))
    is_within(minute, result.short) == (is_within(minute, hours) and tally.children >= limit)
  }

  claim result.fits() == every minute in 0..minutes_in_day {
    not is_within(minute, result.full) and not is_within(minute, result.short)
  }

  tallies = day.minutes.map(tally => tally.plus(Tally { children: 1, youngest: age }))
  is_full = List.filled_by(minutes_in_day, minute => {
    is_within(minute, hours) and tallies[minute].children > day.room.capacity
  })

  is_short = List.filled_by(minutes_in_day, minute => {
    is_within(minute, hours) and tallies[minute].is_short(ratios)
  })

  Verdict { full: stretches(is_full), short: stretches(is_short) }
}

pub type Answer =
  | unasked(hint: Text)
  | in_doubt
  | fits
  | does_not_fit(verdict: Verdict, other_rooms: List<Text>)

pub fn answer_for(plan: DayPlan, position: Int, typed_age: Str, typed_hours: Str) -> Answer {
  claim if plan.is_in_doubt { result is not :fits | :does_not_fit(_, _) }
  claim if result is :in_doubt { plan.is_in_doubt }

  found = read_hours(typed_hours) catch unclear { return :unasked(unclear.message()) }
  hours = found else return :unasked("Type hours like 3-5:30.")
  if hours.is_empty() { return :unasked("Not this day.") }
  if plan.is_in_doubt { return :in_doubt }
  age = read_age(typed_age) catch _ { return :unasked("Type an age, up to 21.") }

  verdict = try_child(plan.rooms[position], plan.ratios, age, hours)
  if verdict.fits() { return :fits }
  others = plan.rooms.filter(day => try_child(day, plan.ratios, age, hours).fits())
  :does_not_fit(verdict, others.map(day => Text(day.room.name)))
}

// A family that's offered a day gets one: once the child is enrolled, her room is neither short
// nor over its capacity at any minute that she's there.
pub proof fn an_offer_holds(
  before: Sheet,
  after: Sheet,
  child: Child,
  room: Room,
  day: Weekday,
  minute: Minute,
) {
  require after.children == before.children + [child] and after.staff == before.staff
  require try_child(room_day(before, room, day), before.ratios, child.age, child.week[Int(day)])
    .fits()
  require child.room == room.id and child.is_present(day, minute)
  claim not room_day(after, room, day).minutes[minute].is_short(before.ratios)
  claim room_day(after, room, day).minutes[minute].children <= room.capacity
}

fn has_place(sheet: Sheet, room: Room, waiting: Child, day: Weekday) -> Bool {
  spec fits = every minute in 0..minutes_in_day {
    tally = tally_at(sheet, room.id, day, minute)
    limit = tally.adults * sheet.ratios.per_adult(min(tally.youngest, waiting.age))
    if is_within(minute, waiting.week[Int(day)]) {
      tally.children < room.capacity and tally.children < limit
    }
  }

  claim result == (fits and not is_in_doubt(sheet.staff, day))

  if is_in_doubt(sheet.staff, day) { return false }
  try_child(room_day(sheet, room, day), sheet.ratios, waiting.age, waiting.week[Int(day)]).fits()
}

// Returns the child under a new id, with her hours on just the days that have a place.
fn offer_for(sheet: Sheet, room: Room, waiting: Child) -> Child {
  claim every other in sheet.children { other.id != result.id }
  claim result.name == waiting.name and result.age == waiting.age and result.room == waiting.room
  claim every day: Weekday {
    if has_place(sheet, room, waiting, day) {
      result.week[Int(day)] == waiting.week[Int(day)]
    } else {
      result.week[Int(day)].is_empty()
    }
  }

  week = Weekday.all.map(day => if has_place(sheet, room, waiting, day) {
    waiting.week[Int(day)]
  } else {
    List<Span>()
  })

  Child { ..waiting, id: sheet.new_child_id(), week }
}

// Each day is tried again here, so that no caller can enroll her where there's no place.
pub fn enroll(edit sheet: Sheet, waiting: Child) {
  claim succeeds == has_room(old sheet.rooms, waiting.room)
  claim if fails { identical(sheet, old sheet) }
  claim sheet.staff == old sheet.staff and sheet.has_setup_of(old sheet)
  claim every room in sheet.rooms {
    if room.id == waiting.room {
      sheet.children == old sheet.children + [offer_for(old sheet, room, waiting)]
    }
  }

  claim every day: Weekday {
    if succeeds and is_in_doubt(sheet.staff, day) {
      sheet.children.last() is some(enrolled) and enrolled.week[Int(day)].is_empty()
    }
  }

  // Wherever a count changes, the room is within its ratio and its capacity.
  claim every room in sheet.rooms {
    every day: Weekday {
      every minute: Minute { is_sound_or_same(old sheet, sheet, room, day, minute) }
    }
  }

  room = sheet.rooms.first_where(it => it.id == waiting.room) else fail Refusal.no_such_room
  child = offer_for(sheet, room, waiting)
  sheet.put_child(child)
}

spec fn is_sound_or_same(
  before: Sheet,
  after: Sheet,
  room: Room,
  day: Weekday,
  minute: Minute,
) -> Bool {
  tally = tally_at(after, room.id, day, minute)
  tally == tally_at(before, room.id, day, minute)
    or (tally.children <= room.capacity and not tally.is_short(after.ratios))
}
