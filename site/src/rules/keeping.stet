// Adding a merger to a day's closing plan, changing its time and removing it.
import ./clock { read_start, time_text }
import ./closings { Closing }
import ./coverage { RoomCounts }
import ./doubt { is_in_doubt }
import ./entries { Mistake }
import ./day_counts { DayCounts }
import ./ratios { Ratios }
import ./rooms { Room, has_room, room_name }
import ./sheet { Refusal, Sheet }
import ./spans { Minute, Weekday, minutes_in_day }
import ./tally { tally_at }

pub table Fault | label: Str {
  crowded       | "over capacity"
  short         | "short of adults"
}

pub data Trouble { room: Room, minute: Minute, fault: Fault }

spec fn is_sound_at(room_counts: RoomCounts, ratios: Ratios, minute: Minute) -> Bool {
  tally = room_counts.minutes[minute]
  tally.children <= room_counts.room.capacity
    and tally.children <= tally.adults * ratios.per_adult(tally.youngest)
}

// Returns the first minute, from the merger's on, at which its people's room breaks a rule.
pub fn trouble_with(counts: DayCounts, closing: Closing) -> Trouble? {
  claim every room_counts in counts.rooms {
    every minute in closing.from..(result?.minute else minutes_in_day) {
      if counts.puts_in(room_counts, closing.guest, minute) {
        is_sound_at(room_counts, counts.ratios, minute)
      }
    }
  }

  claim if result is some(trouble) {
    closing.from <= trouble.minute and any room_counts in counts.rooms {
      room_counts.room == trouble.room
        and counts.puts_in(room_counts, closing.guest, trouble.minute)
        and not is_sound_at(room_counts, counts.ratios, trouble.minute)
    }
  }

  for minute in closing.from..minutes_in_day {
    room_counts = counts.room_for(closing.guest, minute)
    (room, tally) = (room_counts.room, room_counts.minutes[minute])
    if tally.children > room.capacity { return Trouble { room, minute, fault: :crowded } }
    if tally.is_short(counts.ratios) { return Trouble { room, minute, fault: :short } }
  }

  none
}

pub fn read_closing_time(text: Str) -> Minute {
  minute = read_start(text) catch unclear { fail Mistake { message: unclear.message() } }
  minute else fail Mistake { message: "Type a time like 4:30." }
}

// No room would close twice, or be joined once it has closed.
spec fn agrees_with(closing: Closing, other: Closing) -> Bool {
  other.guest != closing.guest
    and if other.from <= closing.from {
      other.guest != closing.host
    } else {
      other.host != closing.guest
    }
}

spec fn could_start(sheet: Sheet, day: Weekday, closing: Closing) -> Bool {
  not is_in_doubt(sheet.staff, day)
    and closing.guest != closing.host
    and has_room(sheet.rooms, closing.guest)
    and has_room(sheet.rooms, closing.host)
    and sheet.plans[Int(day)].all(other => agrees_with(closing, other))
    and tally_at(sheet, closing.guest, day, closing.from).children > 0
    and tally_at(sheet, closing.host, day, closing.from).children > 0
}

fn check_start(sheet: Sheet, day: Weekday, closing: Closing) {
  claim succeeds == could_start(sheet, day, closing)

  if is_in_doubt(sheet.staff, day) {
    fail Mistake { message: "{day.label}'s shifts have to be mended first." }
  }

  if not has_room(sheet.rooms, closing.guest) or not has_room(sheet.rooms, closing.host) {
    fail Mistake { message: Refusal.no_such_room.message }
  }

  if closing.guest == closing.host { fail Mistake { message: "Choose two different rooms." } }
  kept = sheet.plans[Int(day)]
  if kept.first_where(it => it.guest == closing.guest) is some(other) {
    name = room_name(sheet.rooms, other.guest)
    fail Mistake { message: "{name} already closes at {time_text(other.from)}." }
  }

  if kept.first_where(it => it.guest == closing.host and it.from <= closing.from) is some(other) {
    fail joins_closed_room(closing, other, sheet.rooms)
  }

  if kept.first_where(it => it.host == closing.guest and it.from > closing.from) is some(other) {
    fail joins_closed_room(other, closing, sheet.rooms)
  }

  for room in [closing.guest, closing.host] {
    if tally_at(sheet, room, day, closing.from).children == 0 {
      name = room_name(sheet.rooms, room)
      fail Mistake { message: "{name} has no children at {time_text(closing.from)}." }
    }
  }
}

fn joins_closed_room(joining: Closing, closed: Closing, rooms: [Room]) -> Mistake {
  (guest, host) = (room_name(rooms, joining.guest), room_name(rooms, joining.host))
  (when, since) = (time_text(joining.from), time_text(closed.from))
  Mistake { message: "{guest} would join a closed room at {when}, since {host} closes at {since}." }
}

// Returns the sheet with the merger after all of that day's that are as early.
fn with_closing(sheet: Sheet, day: Weekday, closing: Closing) -> Sheet {
  claim if could_start(sheet, day, closing) { succeeds }
  claim if succeeds { adds_only(sheet, result, day, closing) }

  var closings = sheet.plans[Int(day)], planned = sheet
  closings.insert(closings.find_where(it => it.from > closing.from) else closings.size, closing)
  planned.set_plan(day, closings) catch refusal { fail Mistake { message: refusal.message } }
  planned
}

spec fn adds_only(before: Sheet, after: Sheet, day: Weekday, closing: Closing) -> Bool {
  after.is_replanned(before, day, after.plans[Int(day)])
    and is_permutation(after.plans[Int(day)], before.plans[Int(day)] + [closing])
}

// Until midnight, whichever room the merger's people are in is within its capacity and its ratio.
pub spec fn is_safe(sheet: Sheet, day: Weekday, closing: Closing) -> Bool {
  every room in sheet.rooms {
    every minute in closing.from..minutes_in_day {
      tally = tally_at(sheet, room.id, day, minute)
      if sheet.room_for(closing.guest, day, minute) == room.id {
        tally.children <= room.capacity
          and tally.children <= tally.adults * sheet.ratios.per_adult(tally.youngest)
      }
    }
  }
}

fn check_until_midnight(planned: Sheet, day: Weekday, closing: Closing) {
  claim succeeds == is_safe(planned, day, closing)

  if trouble_with(DayCounts(planned, day), closing) is some(Trouble { room, minute, fault }) {
    fail Mistake { message: "{room.name} would be {fault.label} at {time_text(minute)}." }
  }
}

pub fn keep(edit sheet: Sheet, day: Weekday, closing: Closing) {
  claim succeeds
    == (could_start(old sheet, day, closing)
      and is_safe(with_closing(old sheet, day, closing), day, closing))
  claim if fails { identical(sheet, old sheet) }
  claim if succeeds {
    adds_only(old sheet, sheet, day, closing) and is_safe(sheet, day, closing)
  }

  check_start(sheet, day, closing)
  planned = with_closing(sheet, day, closing)
  check_until_midnight(planned, day, closing)
  sheet = planned
}

pub fn remove_closing(edit sheet: Sheet, day: Weekday, closing: Closing) {
  claim succeeds
  claim sheet.is_replanned(old sheet, day, (old sheet.plans[Int(day)]).filter(it => it != closing))

  sheet.set_plan(day, sheet.plans[Int(day)].filter(it => it != closing))
}

// The merger is judged afresh, against the day's others.
pub fn retime(edit sheet: Sheet, day: Weekday, closing: Closing, from: Minute) {
  spec moved = Closing { ..closing, from }
  spec others = (old sheet.plans[Int(day)]).filter(it => it != closing)
  claim if fails { identical(sheet, old sheet) }
  claim if succeeds {
    is_safe(sheet, day, moved) and not is_in_doubt(sheet.staff, day)
  }

  claim if succeeds {
    sheet.is_replanned(old sheet, day, sheet.plans[Int(day)])
      and is_permutation(sheet.plans[Int(day)], others + [moved])
  }

  if not sheet.plans[Int(day)].has(closing) {
    fail Mistake { message: "That merger is no longer in the plan." }
  }

  var planned = sheet
  remove_closing(edit planned, day, closing) catch refusal {
    fail Mistake { message: refusal.message }
  }

  keep(edit planned, day, Closing { ..closing, from })
  sheet = planned
}
