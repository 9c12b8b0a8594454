// Adding a merger to a day's closing plan, changing its time and removing it.
import ./clock { read_start, time_text }
import ./coverage { RoomCounts }
import ./day_counts { DayCounts }
import ./doubt { is_in_doubt }
import ./mergers { Merger }
import ./mistake { Mistake }
import ./ratios { Ratios }
import ./rooms { Room, has_room, room_name }
import ./sheet { Sheet, no_such_room }
import ./spans { Minute, Weekday, minutes_in_day }
import ./tally { tally_at }

pub table Fault | label: Str {
  crowded       | "over capacity"
  short         | "short of adults"
}

pub data Trouble { room: Room, minute: Minute, fault: Fault }

spec fn is_sound_at(room_counts: RoomCounts, ratios: Ratios, minute: Minute) -> Bool {
  tally = room_counts.minutes[minute]
  tally.children <= room_counts.room.capacity
    and tally.children <= tally.adults * ratios.per_adult(tally.youngest)
}

// Returns the first minute, from the merger's on, at which its people's room breaks a rule.
pub fn trouble_with(counts: DayCounts, merger: Merger) -> Trouble? {
  claim every room_counts in counts.rooms {
    every minute in merger.from..(result?.minute else minutes_in_day) {
      if counts.puts_in(room_counts, merger.guest, minute) {
        is_sound_at(room_counts, counts.ratios, minute)
      }
    }
  }

  claim if result is some(trouble) {
    merger.from <= trouble.minute and any room_counts in counts.rooms {
      room_counts.room == trouble.room
        and counts.puts_in(room_counts, merger.guest, trouble.minute)
        and not is_sound_at(room_counts, counts.ratios, trouble.minute)
    }
  }

  for minute in merger.from..minutes_in_day {
    room_counts = counts.room_for(merger.guest, minute)
    (room, tally) = (room_counts.room, room_counts.minutes[minute])
    if tally.children > room.capacity { return Trouble { room, minute, fault: :crowded } }
    if tally.is_short(counts.ratios) { return Trouble { room, minute, fault: :short } }
  }

  none
}

pub fn read_merger_time(text: Str) -> Minute {
  minute = read_start(text) catch unclear { fail Mistake { message: unclear.message() } }
  minute else fail Mistake { message: "Type a time like 4:30." }
}

// No room would close twice, or be joined once it has closed.
spec fn agrees_with(merger: Merger, other: Merger) -> Bool {
  other.guest != merger.guest
    and if other.from <= merger.from {
      other.guest != merger.host
    } else {
      other.host != merger.guest
    }
}

spec fn could_start(sheet: Sheet, day: Weekday, merger: Merger) -> Bool {
  not is_in_doubt(sheet.staff, day)
    and merger.guest != merger.host
    and has_room(sheet.rooms, merger.guest)
    and has_room(sheet.rooms, merger.host)
    and sheet.plans[Int(day)].all(other => agrees_with(merger, other))
    and tally_at(sheet, merger.guest, day, merger.from).children > 0
    and tally_at(sheet, merger.host, day, merger.from).children > 0
}

fn check_start(sheet: Sheet, day: Weekday, merger: Merger) {
  claim succeeds == could_start(sheet, day, merger)

  if is_in_doubt(sheet.staff, day) {
    fail Mistake { message: "{day.label}'s shifts have to be mended first." }
  }

  if not has_room(sheet.rooms, merger.guest) or not has_room(sheet.rooms, merger.host) {
    fail no_such_room
  }

  if merger.guest == merger.host { fail Mistake { message: "Choose two different rooms." } }
  kept = sheet.plans[Int(day)]
  if kept.first_where(it => it.guest == merger.guest) is some(other) {
    name = room_name(sheet.rooms, other.guest)
    fail Mistake { message: "{name} already closes at {time_text(other.from)}." }
  }

  if kept.first_where(it => it.guest == merger.host and it.from <= merger.from) is some(other) {
    fail joins_closed_room(merger, other, sheet.rooms)
  }

  if kept.first_where(it => it.host == merger.guest and it.from > merger.from) is some(other) {
    fail joins_closed_room(other, merger, sheet.rooms)
  }

  for room in [merger.guest, merger.host] {
    if tally_at(sheet, room, day, merger.from).children == 0 {
      name = room_name(sheet.rooms, room)
      fail Mistake { message: "{name} has no children at {time_text(merger.from)}." }
    }
  }
}

fn joins_closed_room(joining: Merger, closed: Merger, rooms: [Room]) -> Mistake {
  (guest, host) = (room_name(rooms, joining.guest), room_name(rooms, joining.host))
  (when, since) = (time_text(joining.from), time_text(closed.from))
  Mistake { message: "{guest} would join a closed room at {when}, since {host} closes at {since}." }
}

// Returns the sheet with the merger after all of that day's that are as early.
fn with_merger(sheet: Sheet, day: Weekday, merger: Merger) -> Sheet {
  claim if could_start(sheet, day, merger) { succeeds }
  claim if succeeds { adds_only(sheet, result, day, merger) }

  var mergers = sheet.plans[Int(day)], planned = sheet
  mergers.insert(mergers.find_where(it => it.from > merger.from) else mergers.size, merger)
  planned.set_plan(day, mergers)
  planned
}

spec fn adds_only(before: Sheet, after: Sheet, day: Weekday, merger: Merger) -> Bool {
  after.is_replanned(before, day, after.plans[Int(day)])
    and is_permutation(after.plans[Int(day)], before.plans[Int(day)] + [merger])
}

// Until midnight, whichever room the merger's people are in is within its capacity and its ratio.
pub spec fn is_safe(sheet: Sheet, day: Weekday, merger: Merger) -> Bool {
  every room in sheet.rooms {
    every minute in merger.from..minutes_in_day {
      tally = tally_at(sheet, room.id, day, minute)
      if sheet.room_for(merger.guest, day, minute) == room.id {
        tally.children <= room.capacity
          and tally.children <= tally.adults * sheet.ratios.per_adult(tally.youngest)
      }
    }
  }
}

fn check_until_midnight(planned: Sheet, day: Weekday, merger: Merger) {
  claim succeeds == is_safe(planned, day, merger)

  if trouble_with(DayCounts(planned, day), merger) is some(Trouble { room, minute, fault }) {
    fail Mistake { message: "{room.name} would be {fault.label} at {time_text(minute)}." }
  }
}

pub fn keep(edit sheet: Sheet, day: Weekday, merger: Merger) {
  claim succeeds
    == (could_start(old sheet, day, merger)
      and is_safe(with_merger(old sheet, day, merger), day, merger))
  claim if fails { identical(sheet, old sheet) }
  claim if succeeds {
    adds_only(old sheet, sheet, day, merger) and is_safe(sheet, day, merger)
  }

  check_start(sheet, day, merger)
  planned = with_merger(sheet, day, merger)
  check_until_midnight(planned, day, merger)
  sheet = planned
}

pub fn remove_merger(edit sheet: Sheet, day: Weekday, merger: Merger) {
  claim succeeds
  claim sheet.is_replanned(old sheet, day, (old sheet.plans[Int(day)]).filter(it => it != merger))

  sheet.set_plan(day, sheet.plans[Int(day)].filter(it => it != merger))
}

// The merger is judged afresh, against the day's others.
pub fn retime(edit sheet: Sheet, day: Weekday, merger: Merger, from: Minute) {
  spec moved = Merger { ..merger, from }
  spec others = (old sheet.plans[Int(day)]).filter(it => it != merger)
  claim if fails { identical(sheet, old sheet) }
  claim if succeeds {
    is_safe(sheet, day, moved) and not is_in_doubt(sheet.staff, day)
  }

  claim if succeeds {
    sheet.is_replanned(old sheet, day, sheet.plans[Int(day)])
      and is_permutation(sheet.plans[Int(day)], others + [moved])
  }

  if not sheet.plans[Int(day)].has(merger) {
    fail Mistake { message: "That merger is no longer in the plan." }
  }

  var planned = sheet
  remove_merger(edit planned, day, merger)

  keep(edit planned, day, Merger { ..merger, from })
  sheet = planned
}
