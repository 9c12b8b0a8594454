// Who could go home early, and what's left of their shift if they do.
import ./cover { makes_no_shortage }
import ./doubt { would_be_refused }
import ./entries { Mistake }
import ./mergers { DayPlan }
import ./people { Adult, Shift, Visit }
import ./rooms { Id }
import ./sheet { Sheet }
import ./spans { Minute, Span, Weekday, is_within, minutes_in_day, stretches }
import ./tally { tally_at }

const least_saving = 15

// `at` is just after the adult's last needed minute, so it's 0 for one who is never needed.
pub data Leave { key adult: Id, name: Text, at: Int, minutes_saved: Int }
  where 0 <= at <= minutes_in_day

// The adult is on duty, and either their room would be short without them, or some room already is.
spec fn must_stay(plan: DayPlan, adult: Adult, minute: Minute) -> Bool {
  plan.room_of(adult, minute) is some(room) and any day in plan.rooms {
    tally = day.minutes[minute]
    others = if day.room.id == room { tally.adults - 1 } else { tally.adults }
    tally.children > others * plan.ratios.per_adult(tally.youngest)
  }
}

fn is_needed(plan: DayPlan, adult: Adult, minute: Minute) -> Bool {
  claim result == must_stay(plan, adult, minute)

  room = plan.room_of(adult, minute) else return false
  plan.rooms.any(day => {
    tally = day.minutes[minute]
    tally.is_short(plan.ratios)
      or (day.room.id == room and tally.adults == tally.needed(plan.ratios))
  })
}

fn earliest_leave(plan: DayPlan, adult: Adult) -> Leave {
  claim result.adult == adult.id and result.name == adult.name
  claim result.at == 0 or must_stay(plan, adult, result.at - 1)
  claim every minute in result.at..minutes_in_day { not must_stay(plan, adult, minute) }
  claim result.minutes_saved == range_list(result.at, minutes_in_day)
    .count(minute => plan.room_of(adult, minute) is not none)

  var at = minutes_in_day, minutes_saved = 0
  while at > 0 and not is_needed(plan, adult, at - 1) {
    at -= 1
    if plan.room_of(adult, at) is not none { minutes_saved += 1 }
  }

  Leave { adult: adult.id, name: adult.name, at, minutes_saved }
}

// Returns the offers, with the most saved first and ties in staff order. They're alternatives,
// since a room that can spare either of two adults may not spare both.
pub fn early_leaves(plan: DayPlan, staff: [Adult]) -> List<Leave> {
  spec offers = staff.map(adult => earliest_leave(plan, adult)).filter(it => it.minutes_saved >= 15)
  claim if plan.is_in_doubt or not plan.mergers.is_empty() or not plan.has_children() {
    result.is_empty()
  } else {
    is_permutation(result, offers)
  }

  claim every i in 1..result.size { result[i - 1].minutes_saved >= result[i].minutes_saved }

  if plan.is_in_doubt or not plan.mergers.is_empty() or not plan.has_children() { return [] }
  staff
    .map(adult => earliest_leave(plan, adult))
    .filter(leave => leave.minutes_saved >= least_saving)
    .sorted_by(leave => -leave.minutes_saved)
}

fn part_before(span: Span, end: Int) -> Span? {
  if span.from < end { Span { from: span.from, to: min(span.to, end) } } else { none }
}

fn cut_short(shift: Shift, end: Int) -> Shift {
  Shift {
    hours: shift.hours.filter_map(span => part_before(span, end)),
    visits: shift.visits.filter_map(it => Visit {
      room: it.room,
      span: try part_before(it.span, end),
    }),
    breaks: shift.breaks.filter_map(span => part_before(span, end)),
  }
}

fn hours_between_visits(shift: Shift) -> List<Span> {
  stretches(List.filled_by(minutes_in_day, minute => {
    is_within(minute, shift.hours) and not shift.visits.any(visit => visit.span.has(minute))
  }))
}

// Cut at 4:30, "3-6, Oak 2-4" would have hours that run into a longer visit, and look like a break
// with no label. "4-4:30, Oak 2-4" means the same, and can be typed.
fn shift_until(shift: Shift, end: Int) -> Shift {
  left = cut_short(shift, end)
  if would_be_refused(left) { Shift { ..left, hours: hours_between_visits(left) } } else { left }
}

fn gone_home(adult: Adult, day: Weekday, at: Int) -> Adult {
  claim has_left(adult, result, day, at)

  var sent = adult
  sent.week[Int(day)] = shift_until(adult.week[Int(day)], at)
  sent
}

// The offer is worked out again here, so that no caller can send home somebody who is needed.
pub fn send_home(edit sheet: Sheet, day: Weekday, leave: Leave) {
  claim succeeds == early_leaves(DayPlan(old sheet, day), old sheet.staff).has(leave)
  claim if fails { identical(sheet, old sheet) }
  claim sheet.children == old sheet.children and sheet.has_setup_of(old sheet)
  claim if succeeds { ends_one_day(old sheet.staff, sheet.staff, day, leave) }
  claim makes_no_shortage(old sheet, sheet)
  claim every room: Id {
    every minute in 0..leave.at {
      tally_at(sheet, room, day, minute) == tally_at(old sheet, room, day, minute)
    }
  }

  if not early_leaves(DayPlan(sheet, day), sheet.staff).has(leave) {
    fail Mistake { message: "The sheet has changed since that was offered." }
  }

  adult = sheet.staff.first_where(it => it.id == leave.adult) else panic("only staff are offered")
  sent = gone_home(adult, day, leave.at)
  sheet.put_adult(sent) catch refusal { fail Mistake { message: refusal.message } }
}

// That adult is off from then on. Until then, and on other days, they're where they were, and
// nobody else has changed.
spec fn ends_one_day(before: [Adult], after: [Adult], day: Weekday, leave: Leave) -> Bool {
  before.size == after.size and every i, adult in before {
    if adult.id == leave.adult {
      has_left(adult, after[i], day, leave.at)
    } else {
      after[i] == adult
    }
  }
}

spec fn has_left(before: Adult, after: Adult, day: Weekday, at: Int) -> Bool {
  after.id == before.id
    and after.name == before.name
    and after.room == before.room
    and (every other: Weekday {
      other == day or after.week[Int(other)] == before.week[Int(other)]
    })
    and every minute: Minute {
      after.room_at(day, minute) == if minute < at { before.room_at(day, minute) } else { none }
    }
}
