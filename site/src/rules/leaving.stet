// Who could go home early, and sending them.
import ./cover { makes_no_shortage }
import ./day_counts { DayCounts }
import ./doubt { other_days_are_sound }
import ./mistake { Mistake }
import ./people { Adult }
import ./rooms { Id }
import ./sheet { Sheet }
import ./shift_end { ends_on_duty, is_never_refused, shift_until }
import ./shift_text { check_shift }
import ./spans { Minute, Weekday, minutes_in_day }
import ./tally { tally_at }

const least_saving = 15
const no_longer_offered = Mistake { message: "The sheet has changed since that was offered." }

// `at` is just after the adult's last needed minute, so it's 0 for one who is never needed.
pub data Leave { key adult: Id, name: Text, at: Int, minutes_saved: Int }
  where 0 <= at <= minutes_in_day and 0 <= minutes_saved <= minutes_in_day

// The adult is on duty, and either their room would be short without them, or some room already is.
spec fn must_stay(counts: DayCounts, adult: Adult, minute: Minute) -> Bool {
  counts.room_of(adult, minute) is some(room) and any room_counts in counts.rooms {
    tally = room_counts.minutes[minute]
    others = if room_counts.room.id == room { tally.adults - 1 } else { tally.adults }
    tally.children > others * counts.ratios.per_adult(tally.youngest)
  }
}

fn is_needed(counts: DayCounts, adult: Adult, minute: Minute) -> Bool {
  claim result == must_stay(counts, adult, minute)

  room = counts.room_of(adult, minute) else return false
  counts.rooms.any(room_counts => {
    tally = room_counts.minutes[minute]
    tally.is_short(counts.ratios)
      or (room_counts.room.id == room and tally.adults == tally.needed(counts.ratios))
  })
}

fn earliest_leave(counts: DayCounts, adult: Adult) -> Leave {
  claim result.adult == adult.id and result.name == adult.name
  claim result.at == 0 or must_stay(counts, adult, result.at - 1)
  claim every minute in result.at..minutes_in_day { not must_stay(counts, adult, minute) }
  claim result.minutes_saved == range_list(result.at, minutes_in_day)
    .count(minute => counts.room_of(adult, minute) is not none)

  var at = 0, minutes_saved = 0
  for minute in 0..minutes_in_day {
    invariant at <= minute
      and minutes_saved == range_list(at, minute).count(it => counts.room_of(adult, it) is not none)

    if is_needed(counts, adult, minute) {
      (at, minutes_saved) = (minute + 1, 0)
    } else if counts.room_of(adult, minute) is not none {
      minutes_saved += 1
    }
  }

  Leave { adult: adult.id, name: adult.name, at, minutes_saved }
}

spec fn is_offered(counts: DayCounts, adult: Adult, leave: Leave) -> Bool {
  not counts.is_in_doubt
    and not counts.is_preview()
    and counts.has_children()
    and leave == earliest_leave(counts, adult)
    and leave.minutes_saved >= 15
}

// Returns the offers, with the most saved first and ties in staff order. They're alternatives,
// since a room that can spare either of two adults may not spare both.
pub fn early_leaves(counts: DayCounts, staff: [Adult]) -> List<Leave> {
  claim every leave in result {
    any adult in staff { is_offered(counts, adult, leave) }
  }

  claim every adult in staff {
    leave = earliest_leave(counts, adult)
    if is_offered(counts, adult, leave) { result.has(leave) }
  }

  claim every i in 1..result.size { result[i - 1].minutes_saved >= result[i].minutes_saved }

  if counts.is_in_doubt or counts.is_preview() or not counts.has_children() { return [] }
  staff
    .map(adult => earliest_leave(counts, adult))
    .filter(leave => leave.minutes_saved >= least_saving)
    .sorted_by(leave => -leave.minutes_saved)
}

fn gone_home(adult: Adult, day: Weekday, at: Int) -> Adult {
  claim has_left(adult, result, day, at)
  claim every visit in result.week[Int(day)].visits {
    adult.week[Int(day)].visits.any(it => it.room == visit.room)
  }

  spec shift = adult.week[Int(day)]
  claim if check_shift(shift) succeeds and ends_on_duty(shift, at) {
    is_never_refused(result.week[Int(day)])
  }

  var sent = adult
  sent.week[Int(day)] = shift_until(adult.week[Int(day)], at)
  sent
}

// The offer is worked out again here, so that no caller can send home somebody who is needed.
pub fn send_home(edit sheet: Sheet, day: Weekday, leave: Leave) {
  claim succeeds
    == any adult in old sheet.staff { is_offered(DayCounts(old sheet, day), adult, leave) }
  claim if fails { identical(sheet, old sheet) }
  claim sheet.children == old sheet.children and sheet.has_setup_of(old sheet)
  claim if succeeds { ends_one_day(old sheet.staff, sheet.staff, day, leave) }
  claim makes_no_shortage(old sheet, sheet)
  claim changes_nothing_before(old sheet, sheet, day, leave.at)

  // What's left passes the checks that a typed shift does.
  claim every adult in sheet.staff {
    if succeeds and adult.id == leave.adult { is_never_refused(adult.week[Int(day)]) }
  }

  counts = DayCounts(sheet, day)
  adult = copy sheet.staff.first_where(it => it.id == leave.adult) else fail no_longer_offered
  prove every other in sheet.staff {
    if is_offered(counts, other, leave) { identical(other, adult) }
  }

  if not early_leaves(counts, [adult]).has(leave) { fail no_longer_offered }
  proof is_spare_from(sheet, day, counts, adult, leave.at)
  proof other_days_are_sound(sheet.staff, day, 0)
  prove ends_on_duty(adult.week[Int(day)], leave.at)
  sent = gone_home(adult, day, leave.at)
  prove sent.works_only_in(sheet.rooms)
  sheet.put_adult(sent)

  // Each count changes only by this one row.
  prove (old sheet.staff).find(adult) is some(at)
    and sheet.staff == (old sheet.staff).with_item_at(at, sent)
  prove ends_one_day(old sheet.staff, sheet.staff, day, leave)
  proof leaving_is_safe(old sheet, sheet, day, adult, sent, leave.at)
}

spec fn can_be_spared(sheet: Sheet, day: Weekday, adult: Adult, from: Int) -> Bool {
  every minute in from..minutes_in_day {
    if sheet.place_of(adult, day, minute) is some(room) {
      tally = tally_at(sheet, room, day, minute)
      tally.children <= (tally.adults - 1) * sheet.ratios.per_adult(tally.youngest)
    }
  }
}

proof fn is_spare_from(sheet: Sheet, day: Weekday, counts: DayCounts, adult: Adult, from: Int) {
  require counts.is_for(sheet, day) and counts.shows(sheet, day) and sheet.staff.has(adult)
  require from >= 0
    and every minute in from..minutes_in_day { not must_stay(counts, adult, minute) }

  claim can_be_spared(sheet, day, adult, from)
}

proof fn leaving_is_safe(
  before: Sheet,
  after: Sheet,
  day: Weekday,
  adult: Adult,
  sent: Adult,
  from: Int,
) {
  require after.children == before.children and after.has_setup_of(before)
  require before.staff.find(adult) is some(at)
    and after.staff == before.staff.with_item_at(at, sent)
  require 0 <= from <= minutes_in_day
    and has_left(adult, sent, day, from)
    and can_be_spared(before, day, adult, from)

  claim makes_no_shortage(before, after)
  claim changes_nothing_before(before, after, day, from)

  prove every room: Id {
    every weekday: Weekday {
      every minute: Minute {
        had = tally_at(before, room, weekday, minute)
        has = tally_at(after, room, weekday, minute)
        has_gone = weekday == day and minute >= from and before.place_of(adult, day, minute) == room
        has.children == had.children
          and has.youngest == had.youngest
          and has.adults == had.adults - if has_gone { 1 } else { 0 }
      }
    }
  }
}

spec fn changes_nothing_before(before: Sheet, after: Sheet, day: Weekday, end: Int) -> Bool {
  every room: Id {
    every minute in 0..end {
      tally_at(after, room, day, minute) == tally_at(before, room, day, minute)
    }
  }
}

// That adult is off from then on. Until then, and on other days, they're where they were, and
// nobody else has changed.
spec fn ends_one_day(before: [Adult], after: [Adult], day: Weekday, leave: Leave) -> Bool {
  before.size == after.size and every i, adult in before {
    if adult.id == leave.adult {
      has_left(adult, after[i], day, leave.at)
    } else {
      after[i] == adult
    }
  }
}

spec fn has_left(before: Adult, after: Adult, day: Weekday, at: Int) -> Bool {
  opaque

  after.id == before.id
    and after.name == before.name
    and after.room == before.room
    and (every other: Weekday {
      other == day or after.week[Int(other)] == before.week[Int(other)]
    })
    and every minute: Minute {
      after.room_at(day, minute) == if minute < at { before.room_at(day, minute) } else { none }
    }
}
