// A child or an adult as text, which is how a grid's row and a form both hold them.
import unicode
import ./clock { hours_text, read_hours }
import ./mistake { Mistake }
import ./names { Name }
import ./people { Adult, Child, Shift }
import ./ratios { Age }
import ./rooms { Id, Room, room_name, room_named }
import ./sheet { Sheet }
import ./shift_text { has_parts_of, read_shift, write_shift }
import ./spans { Span, Weekday, Weekly }

// `id` is none for somebody who isn't on the sheet yet, and an adult's `age` is blank.
pub data Entry {
  id: Id? = none,
  name: Text = "",
  age: Text = "",
  room: Text,
  days: Weekly<Text> = ["", "", "", "", ""],
}

fn changed_or(current: Str, seen: Str, typed: Str) -> Text {
  if typed == seen { current } else { typed }
}

// A row may change while one of its cells is open, so this takes only what was typed over.
pub fn Entry.with_changes(self, seen: Entry, typed: Entry) -> Entry {
  Entry {
    id: @id,
    name: changed_or(@name, seen.name, typed.name),
    age: changed_or(@age, seen.age, typed.age),
    room: changed_or(@room, seen.room, typed.room),
    days: List.filled_by(5, i => changed_or(@days[i], seen.days[i], typed.days[i])),
  }
}

pub const row_is_gone = Mistake { message: "That row is no longer on the sheet." }

fn read_name(text: Str) -> Name {
  Name.of(unicode.trim(text)) else fail Mistake { message: "A name is needed." }
}

pub fn read_age(text: Str) -> Age {
  if text.trim().to_int() is some(years) and Age.of(years) is some(age) { return age }
  fail Mistake { message: "An age is a whole number of years, up to 21." }
}

fn read_room(text: Str, rooms: [Room]) -> Id {
  room_named(rooms, text)?.id else fail Mistake { message: "There's no room called “{text}”." }
}

pub fn read_day(text: Str) -> List<Span> {
  hours = read_hours(text) catch unclear { fail Mistake { message: unclear.message() } }
  hours else fail Mistake { message: "“{text}” isn't an arrival and a later pickup, like 3-5:30." }
}

pub fn read_workday(text: Str, rooms: [Room]) -> Shift {
  read_shift(text, rooms) catch problem { fail Mistake { message: problem.message() } }
}

pub fn child_entry(child: Child, rooms: [Room]) -> Entry {
  days = child.week.map(hours => hours_text(hours))
  Entry {
    id: child.id,
    name: child.name,
    age: "{child.age}",
    room: room_name(rooms, child.room),
    days,
  }
}

pub fn adult_entry(adult: Adult, rooms: [Room]) -> Entry {
  days = adult.week.map(shift => write_shift(shift, rooms))
  Entry { id: adult.id, name: adult.name, room: room_name(rooms, adult.room), days }
}

spec fn is_child_as_typed(child: Child, entry: Entry, rooms: [Room]) -> Bool {
  child.id == (entry.id else child.id)
    and entry.age.trim().to_int() == child.age
    and room_named(rooms, entry.room)?.id == child.room
    and every day in 0..5 {
      read_hours(entry.days[day]) returns hours and hours == child.week[day]
    }
}

pub fn read_child(entry: Entry, sheet: Sheet) -> Child {
  claim if succeeds { is_child_as_typed(result, entry, sheet.rooms) }

  Child {
    id: entry.id else sheet.new_child_id(),
    name: read_name(entry.name),
    age: read_age(entry.age),
    room: read_room(entry.room, sheet.rooms),
    week: entry.days.map(text => read_day(text)),
  }
}

pub fn enter_child(edit sheet: Sheet, entry: Entry) {
  claim if fails { identical(sheet, old sheet) }
  claim sheet.staff == old sheet.staff and sheet.has_setup_of(old sheet)
  claim every i, other in old sheet.children {
    other.id == entry.id or sheet.children.get(i) == other
  }

  claim if succeeds and entry.id is none { sheet.children.size == old sheet.children.size + 1 }

  // An edit never adds a row, whether as a second copy or for somebody who has been removed.
  claim if entry.id is not none { sheet.children.size == old sheet.children.size }

  // She's counted at the age, in the room and for each day's hours that were typed.
  claim if succeeds {
    any child in sheet.children { is_child_as_typed(child, entry, sheet.rooms) }
  }

  if entry.id is some(id) and not sheet.children.any(it => it.id == id) { fail row_is_gone }
  child = read_child(entry, sheet)
  sheet.put_child(child)
}

// A day that wasn't retyped isn't read again, so that doubtful days can be mended one at a time.
fn entered_shift(sheet: Sheet, entry: Entry, day: Weekday) -> Shift {
  text = entry.days[Int(day)]
  if sheet.staff.first_where(it => it.id == entry.id) is some(adult) {
    saved = adult.week[Int(day)]
    if write_shift(saved, sheet.rooms) == text { return saved }
  }

  read_workday(text, sheet.rooms)
}

// Each shift has just the parts of its day's text, or is written as that very text.
spec fn is_adult_as_typed(adult: Adult, entry: Entry, rooms: [Room]) -> Bool {
  adult.id == (entry.id else adult.id)
    and room_named(rooms, entry.room)?.id == adult.room
    and every day: Weekday {
      (shift, text) = (adult.week[Int(day)], entry.days[Int(day)])
      has_parts_of(shift, text, rooms) or write_shift(shift, rooms) == text
    }
}

pub fn enter_adult(edit sheet: Sheet, entry: Entry) {
  claim if fails { identical(sheet, old sheet) }
  claim sheet.children == old sheet.children and sheet.has_setup_of(old sheet)
  claim every i, other in old sheet.staff { other.id == entry.id or sheet.staff.get(i) == other }
  claim if succeeds and entry.id is none { sheet.staff.size == old sheet.staff.size + 1 }
  claim if entry.id is not none { sheet.staff.size == old sheet.staff.size }

  // No break or visit is lost between being read and being saved.
  claim if succeeds {
    any adult in sheet.staff { is_adult_as_typed(adult, entry, sheet.rooms) }
  }

  if entry.id is some(id) and not sheet.staff.any(it => it.id == id) { fail row_is_gone }
  adult = Adult {
    id: entry.id else sheet.new_adult_id(),
    name: read_name(entry.name),
    room: read_room(entry.room, sheet.rooms),
    week: Weekday.all.map(day => entered_shift(sheet, entry, day)),
  }

  sheet.put_adult(adult)
}
