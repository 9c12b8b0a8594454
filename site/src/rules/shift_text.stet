// A shift as it's typed in a cell, such as "2:30-6, Oak 3-3:30, break 4-4:15".
import ./clock { parts_of, read_span, span_text }
import ./people { Shift, Visit }
import ./rooms { Room, name_key, room_name, room_named }
import ./spans { Span }

pub type ShiftProblem = unreadable(Text) | two_rooms(Span) | stray_break(Span) | unlabeled(Span)

pub fn ShiftProblem.message(self) -> Text {
  match self {
    :unreadable(part) =>
      "“{part}” isn't hours like 2:30-6, “break 4-4:15”, or a room and its hours."
    :two_rooms(span) => "Nobody can be in two rooms at once, and {span_text(span)} is booked twice."
    :stray_break(span) => "The break at {span_text(span)} isn't during this shift."
    :unlabeled(span) => "{span_text(span)} runs into the rest of this shift. Give it its own “break” or room, or join the hours."
  }
}

type Part = hours(Span) | visit(Visit) | rest(Span)

fn labeled_part(label: Str, hours: Str, rooms: [Room]) -> Part? {
  span = try read_span(hours)
  if name_key(label) == "break" { return :rest(span) }
  :visit(Visit { room: (try room_named(rooms, label)).id, span })
}

// A room's name may have spaces and digits, and may come before or after its hours, so each place
// to cut the words is tried. Labels come first, or "3-5 A" would be 5am in place of room A.
fn read_part(text: Str, rooms: [Room]) -> Part? {
  words = text.split(' ').list()
  for cut in 1..words.size {
    (left, right) = (words[..cut].join(" "), words[cut..].join(" "))
    if labeled_part(left, right, rooms) is some(part) { return part }
    if labeled_part(right, left, rooms) is some(part) { return part }
  }

  :hours(try read_span(text))
}

// A label only covers one span, so in "12-6, break 2-2:15, 4-4:15" the last part reads as hours.
// What gives it away is that it runs into a longer stretch of work.
fn may_lack_label(shift: Shift, at: Int) -> Bool {
  span = shift.hours[at]
  has_break = not shift.breaks.is_empty()
  for i, other in shift.hours {
    if i == at or other.length() < span.length() { continue }
    if other.overlaps(span) or (has_break and other.touches(span)) { return true }
  }

  has_break and shift.visits.any(it => it.span.length() > span.length() and it.span.overlaps(span))
}

fn check_shift(shift: Shift) {
  for i, span in shift.hours {
    if may_lack_label(shift, i) { fail ShiftProblem.unlabeled(span) }
  }

  for i, visit in shift.visits {
    other = shift.visits[..i].first_where(it => it.span.overlaps(visit.span)) else continue
    (from, to) = (max(visit.span.from, other.span.from), min(visit.span.to, other.span.to))
    fail ShiftProblem.two_rooms(Span { from, to })
  }

  // Such a break is most likely mistyped, and the adult would be counted through the real one.
  for rest in shift.breaks {
    is_during_work = shift.working_spans().any(span => span.overlaps(rest))
    if not is_during_work { fail ShiftProblem.stray_break(rest) }
  }
}

pub fn read_shift(text: Str, rooms: [Room]) -> Shift {
  var shift = Shift {}
  for part in parts_of(text) {
    match read_part(part, rooms) else fail ShiftProblem.unreadable(part) {
      :hours(span) => shift.hours.push(span)
      :visit(visit) => shift.visits.push(visit)
      :rest(span) => shift.breaks.push(span)
    }
  }

  check_shift(shift)
  shift
}

pub fn write_shift(shift: Shift, rooms: [Room]) -> Text {
  visits = shift.visits.map(visit => "{room_name(rooms, visit.room)} {span_text(visit.span)}")
  breaks = shift.breaks.map(span => "break {span_text(span)}")
  (shift.hours.map(span_text) + visits + breaks).join(", ")
}
