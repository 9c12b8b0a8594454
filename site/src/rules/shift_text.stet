// A shift as it's typed in a cell, such as "2:30-6, Oak 3-3:30, break 4-4:15".
import ./clock { NeedsAmOrPm, parts_of, read_span, span_text }
import ./names { name_key }
import ./people { Shift, Visit }
import ./rooms { Room, room_name, room_named }
import ./spans { Span, is_within }

pub type ShiftProblem =
  | unreadable(Text)
  | unclear(NeedsAmOrPm)
  | two_rooms(Span)
  | stray_break(Span)
  | unlabeled(Span)

pub fn ShiftProblem.message(self) -> Text {
  match self {
    :unreadable(part) =>
      "“{part}” isn't hours like 2:30-6, “break 4-4:15”, or a room and its hours."
    :unclear(span) => span.message()
    :two_rooms(span) => "Nobody can be in two rooms at once, and {span_text(span)} is booked twice."
    :stray_break(span) => "The break at {span_text(span)} isn't during this shift."
    :unlabeled(span) => "{span_text(span)} runs into the rest of this shift. Give it its own “break” or room, or join the hours."
  }
}

type Part = hours(Span) | visit(Visit) | rest(Span)

// The label is read first, or "7-8 pm" would be refused while "pm" was being tried as its label.
fn labeled_part(label: Str, hours: Str, rooms: [Room]) -> Part? {
  if name_key(label) == "break" { return :rest(try read_span(hours)) }
  room = try room_named(rooms, label)
  :visit(Visit { room: room.id, span: try read_span(hours) })
}

// A room's name may have spaces and digits, and may come before or after its hours, so each place
// to cut the words is tried. Labels come first, or "3-5 A" would be 5am in place of room A.
fn read_part(text: Str, rooms: [Room]) -> Part? {
  words = text.split(' ').list()
  for cut in 1..words.size {
    (left, right) = (words[..cut].join(" "), words[cut..].join(" "))
    if labeled_part(left, right, rooms) is some(part) { return part }
    if labeled_part(right, left, rooms) is some(part) { return part }
  }

  :hours(try read_span(text))
}

spec fn runs_into_longer(hours: [Span], at: Int) -> Bool {
  span = hours.get(at) else return false
  any i, other in hours {
    i != at and other.from <= span.to and span.from <= other.to and other.length() >= span.length()
  }
}

// A label only covers one span, so in "12-6, break 2-2:15, 4-4:15" the last part reads as hours.
// What gives it away is that it runs into a longer stretch of work.
fn may_lack_label(shift: Shift, at: Int) -> Bool {
  claim if runs_into_longer(shift.hours, at) { result }

  span = shift.hours[at]
  for i, other in shift.hours {
    if i == at or other.length() < span.length() { continue }
    if other.overlaps(span) or other.touches(span) { return true }
  }

  has_break = not shift.breaks.is_empty()
  shift.visits.any(it => {
    it.span.length() > span.length()
      and it.span.overlaps(span)
      and (has_break or not is_all_within(it.span, shift.hours))
  })
}

fn is_all_within(span: Span, hours: [Span]) -> Bool {
  every minute in span.from..span.to { is_within(minute, hours) }
}

pub spec fn has_gaps_between_hours(shift: Shift) -> Bool {
  every i, a in shift.hours {
    every j, b in shift.hours { i == j or a.to < b.from or b.to < a.from }
  }
}

spec fn has_work(shift: Shift, is_wanted: fn(Span) -> Bool) -> Bool {
  shift.hours.any(span => is_wanted(span)) or shift.visits.any(visit => is_wanted(visit.span))
}

pub spec fn interrupts_work(rest: Span, shift: Shift) -> Bool {
  has_work(shift, it => it.from < rest.to and rest.from < it.to)
    or (has_work(shift, it => it.to == rest.from) and has_work(shift, it => it.from == rest.to))
}

// A visit may take the place of hours. But hours that lie inside a visit which reaches past them
// would change no count, so they were meant as something else.
spec fn hides_no_hours(shift: Shift, visit: Span) -> Bool {
  if shift.hours.any(span => visit.from <= span.from and span.to <= visit.to) {
    every minute in visit.from..visit.to { is_within(minute, shift.hours) }
  }
}

pub spec fn are_apart(visits: [Visit]) -> Bool {
  every i, a in visits {
    every j, b in visits {
      i == j or a.span.to <= b.span.from or b.span.to <= a.span.from
    }
  }
}

pub spec fn has_no_overlap(shift: Shift) -> Bool {
  shift.visits.all(visit => shift.hours.all(span => not visit.span.overlaps(span)))
}

pub fn check_shift(shift: Shift) {
  claim if succeeds { has_gaps_between_hours(shift) and are_apart(shift.visits) }
  claim if succeeds { shift.visits.all(visit => hides_no_hours(shift, visit.span)) }
  claim if succeeds { shift.breaks.all(rest => interrupts_work(rest, shift)) }
  claim if fails :stray_break(rest) { not interrupts_work(rest, shift) }

  // The usual shift, whole or split, is never refused with breaks in or between its spans. Nor is
  // one whose visits all lie outside its hours.
  claim if has_gaps_between_hours(shift) and are_apart(shift.visits) and has_no_overlap(shift) {
    succeeds == shift.breaks.all(rest => interrupts_work(rest, shift))
  }

  for i, span in shift.hours {
    invariant every done in 0..i { not runs_into_longer(shift.hours, done) }

    if may_lack_label(shift, i) { fail ShiftProblem.unlabeled(span) }
  }

  for i, visit in shift.visits {
    other = shift.visits[..i].first_where(it => it.span.overlaps(visit.span)) else continue
    (from, to) = (max(visit.span.from, other.span.from), min(visit.span.to, other.span.to))
    fail ShiftProblem.two_rooms(Span { from, to })
  }

  // Such a break is most likely mistyped, and the adult would be counted through the real one.
  work = shift.working_spans()
  for rest in shift.breaks {
    is_during_work = work.any(span => span.overlaps(rest))
    fills_gap = work.any(span => span.to == rest.from) and work.any(span => span.from == rest.to)
    if not is_during_work and not fills_gap { fail ShiftProblem.stray_break(rest) }
  }
}

spec fn has_part(shift: Shift, part: Part?) -> Bool {
  match part {
    some(:hours(span)) => shift.hours.has(span)
    some(:visit(visit)) => shift.visits.has(visit)
    some(:rest(span)) => shift.breaks.has(span)
    none => false
  }
}

pub spec fn has_parts_of(shift: Shift, text: Str, rooms: [Room]) -> Bool {
  shift.hours.size + shift.visits.size + shift.breaks.size == parts_of(text).size
    and every part in parts_of(text) {
      read_part(part, rooms) returns found and has_part(shift, found)
    }
}

pub fn read_shift(text: Str, rooms: [Room]) -> Shift {
  // Nothing that was typed is skipped or filed as another kind of part, and nothing is added.
  claim if succeeds { has_parts_of(result, text, rooms) }

  // So a break that has lost its label can't hide in or beside the hours, or inside a visit.
  claim if succeeds { has_gaps_between_hours(result) and are_apart(result.visits) }
  claim if succeeds {
    result.visits.all(visit => hides_no_hours(result, visit.span))
  }

  var shift = Shift {}
  for part in parts_of(text) {
    found = read_part(part, rooms) catch span { fail ShiftProblem.unclear(span) }
    match found else fail ShiftProblem.unreadable(part) {
      :hours(span) => shift.hours.push(span)
      :visit(visit) => shift.visits.push(visit)
      :rest(span) => shift.breaks.push(span)
    }
  }

  check_shift(shift)
  shift
}

pub fn write_shift(shift: Shift, rooms: [Room]) -> Text {
  visits = shift.visits.map(visit => "{room_name(rooms, visit.room)} {span_text(visit.span)}")
  breaks = shift.breaks.map(span => "break {span_text(span)}")
  (shift.hours.map(span_text) + visits + breaks).join(", ")
}
