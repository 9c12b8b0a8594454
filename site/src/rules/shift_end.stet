// What's left of a shift that ends early.
import ./doubt { would_be_refused }
import ./people { Shift, Visit }
import ./rooms { Id }
import ./shift_text {
  are_apart, check_shift, has_gaps_between_hours, has_no_overlap, interrupts_work,
}
import ./spans { Span, is_within, minutes_in_day, stretches }

fn part_before(span: Span, end: Int) -> Span? {
  if span.from < end { Span { from: span.from, to: min(span.to, end) } } else { none }
}

// Until `end` both have the same breaks, visits and work, and from then on `left` has no work.
pub spec fn is_cut_from(left: Shift, shift: Shift, end: Int) -> Bool {
  every minute in 0..minutes_in_day {
    visited = visit_at(left, minute)
    if minute < end {
      is_within(minute, left.breaks) == is_within(minute, shift.breaks)
        and visited == visit_at(shift, minute)
        and (visited is not none or is_within(minute, left.hours) == is_within(minute, shift.hours))
    } else {
      visited is none and not is_within(minute, left.hours)
    }
  }
}

spec fn visit_at(shift: Shift, minute: Int) -> Id? {
  shift.visits.first_where(visit => visit.span.has(minute))?.room
}

spec fn is_at_work(shift: Shift, minute: Int) -> Bool {
  is_within(minute, shift.hours) or shift.visits.any(visit => visit.span.has(minute))
}

pub spec fn is_never_refused(shift: Shift) -> Bool {
  if would_be_refused(shift) returns is_refused { not is_refused }
}

pub spec fn ends_on_duty(shift: Shift, end: Int) -> Bool {
  end == 0
    or (0 < end <= minutes_in_day
      and is_at_work(shift, end - 1)
      and not is_within(end - 1, shift.breaks))
}

fn cut_short(shift: Shift, end: Int) -> Shift {
  claim is_cut_from(result, shift, end)
  claim every visit in result.visits { shift.visits.any(it => it.room == visit.room) }

  claim if are_apart(shift.visits) { are_apart(result.visits) }
  claim if ends_on_duty(shift, end) {
    every rest in result.breaks { shift.breaks.has(rest) and rest.to < end }
  }

  Shift {
    hours: shift.hours.filter_map(span => part_before(span, end)),
    visits: shift.visits.filter_map(it => Visit {
      room: it.room,
      span: try part_before(it.span, end),
    }),
    breaks: shift.breaks.filter_map(span => part_before(span, end)),
  }
}

fn hours_between_visits(shift: Shift) -> List<Span> {
  claim every minute in 0..minutes_in_day {
    is_within(minute, result)
      == (is_within(minute, shift.hours) and visit_at(shift, minute) is none)
  }

  claim has_gaps_between_hours(Shift { ..shift, hours: result })
  claim has_no_overlap(Shift { ..shift, hours: result })

  stretches(List.filled_by(minutes_in_day, minute => {
    is_within(minute, shift.hours) and not shift.visits.any(visit => visit.span.has(minute))
  }))
}

// Cut at 4:30, "3-6, Oak 2-4" would have hours that run into a longer visit, and look like a break
// with no label. "4-4:30, Oak 2-4" means the same, and can be typed.
pub fn shift_until(shift: Shift, end: Int) -> Shift {
  claim is_cut_from(result, shift, end)
  claim every visit in result.visits { shift.visits.any(it => it.room == visit.room) }
  claim if check_shift(shift) succeeds and ends_on_duty(shift, end) { is_never_refused(result) }

  left = cut_short(shift, end)
  if not would_be_refused(left) { return left }
  plain = Shift { ..left, hours: hours_between_visits(left) }
  prove every rest in plain.breaks {
    if interrupts_work(rest, shift) and rest.to < end <= minutes_in_day {
      interrupts_work(rest, plain)
    }
  } by {
    break_stays_in_shift(rest, shift, plain, end)
  }

  plain
}

proof fn break_stays_in_shift(rest: Span, shift: Shift, left: Shift, end: Int) {
  require interrupts_work(rest, shift)
    and rest.to < end <= minutes_in_day
    and is_cut_from(left, shift, end)

  claim interrupts_work(rest, left)

  prove every span in shift.hours {
    if span.overlaps(rest) { is_at_work(left, max(span.from, rest.from)) }
  }

  prove every visit in shift.visits {
    if visit.span.overlaps(rest) { is_at_work(left, max(visit.span.from, rest.from)) }
  }

  prove (any minute in rest.from..rest.to { is_at_work(left, minute) })
    or (is_at_work(left, rest.from - 1) and is_at_work(left, rest.to))
}
