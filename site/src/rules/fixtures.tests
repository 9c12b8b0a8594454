// Small sheets for tests. Everybody in them comes on Monday alone, unless a test says otherwise.
import ./entries { Entry, adult_entry, enter_adult, enter_child }
import ./mergers { Merger }
import ./ratios { Band, Ratios }
import ./rooms { Room }
import ./sheet { Sheet }
import ./spans { Span, Weekday, Weekly }

pub const red = 1
pub const blue = 2
pub const green = 3

// One adult may have 2 children under 5, 3 from age 5, or 5 from age 8.
pub fn empty_sheet() -> Sheet {
  bands = [
    Band { from_age: 0, per_adult: 2 },
    Band { from_age: 5, per_adult: 3 },
    Band { from_age: 8, per_adult: 5 },
  ]
  rooms = [
    Room { id: red, name: "Red", capacity: 4 },
    Room { id: blue, name: "Blue", capacity: 6 },
    Room { id: green, name: "Green", capacity: 3 },
  ]
  Sheet("Test", Ratios(bands), rooms)
}

// Days are separated by "|", from Monday on.
fn days_of(text: Str) -> Weekly<Text> {
  days = text.split('|').list()
  List.filled_by(5, i => Text(days.get(i) else ""))
}

// Each child is an age, a room and hours. Each adult is a name, a room and shifts.
pub fn sheet_of(children: [(Int, Str, Str)], staff: [(Str, Str, Str)]) -> Sheet {
  var sheet = empty_sheet()
  for i, (age, room, hours) in children {
    enter_child(edit sheet, Entry { name: "Kid {i + 1}", age: "{age}", room, days: days_of(hours) })
  }

  for (name, room, shifts) in staff {
    enter_adult(edit sheet, Entry { name, room, days: days_of(shifts) })
  }

  sheet
}

// Ann has three 9-year-olds in Red. She and two of them stay until 5:00.
pub fn small_program() -> Sheet {
  sheet_of([(9, "Red", "3-5"), (9, "Red", "3-5"), (9, "Red", "3-4")], [("Ann", "Red", "3-5")])
}

// Two rooms that hold 20 each, at 1:10. Everybody is a name, a room and hours, and children are 7.
pub fn oak_and_maple(children: [(Str, Str, Str)], staff: [(Str, Str, Str)]) -> Sheet {
  rooms = [Room { id: 1, name: "Oak", capacity: 20 }, Room { id: 2, name: "Maple", capacity: 20 }]
  var sheet = Sheet("Test", Ratios([Band { from_age: 0, per_adult: 10 }]), rooms)
  for (name, room, hours) in children {
    enter_child(edit sheet, Entry { name, age: "7", room, days: days_of(hours) })
  }

  for (name, room, shifts) in staff {
    enter_adult(edit sheet, Entry { name, room, days: days_of(shifts) })
  }

  sheet
}

// Gives the first adult hours that couldn't be typed, but that a saved sheet or a file may have.
pub fn add_unchecked_hours(edit sheet: Sheet, day: Weekday, span: Span) {
  var adult = copy sheet.staff[0]
  adult.week[Int(day)].hours.push(span)
  sheet.put_adult(adult)
}

// Puts the day in doubt. The first adult is at work from 4:00 to 4:15 already, so those hours read
// as a break that has lost its label. No count changes.
pub fn add_unlabeled_break(edit sheet: Sheet, day: Weekday) {
  add_unchecked_hours(edit sheet, day, Span { from: pm(4, 0), to: pm(4, 15) })
}

// An afternoon time, in minutes from midnight.
pub fn pm(hour: Int, minute: Int) -> Int { (hour + 12) * 60 + minute }

// Three rooms with an adult each, and the same hours all week. The ratios are 1:4, and 1:8 from 6.
pub fn three_rooms() -> Sheet {
  rooms = [
    Room { id: acorn, name: "Acorn", capacity: 6 },
    Room { id: maple, name: "Maple", capacity: 7 },
    Room { id: oak, name: "Oak", capacity: 10 },
  ]
  bands = [Band { from_age: 0, per_adult: 4 }, Band { from_age: 6, per_adult: 8 }]
  groups = [
    (3, "4", "Acorn", "3-4:30"), (1, "4", "Acorn", "3-5:30"),
    (3, "7", "Maple", "3-5"), (3, "7", "Maple", "3-6"),
    (6, "9", "Oak", "3-5:15"), (2, "9", "Oak", "3-6"),
  ]

  var sheet = Sheet("Test", Ratios(bands), rooms)
  for (count, age, room, hours) in groups {
    for _ in 0..count {
      name = "Kid {sheet.children.size + 1}"
      enter_child(edit sheet, Entry { name, age, room, days: List.filled(5, hours) })
    }
  }

  for (name, room) in [("Ann", "Acorn"), ("Bo", "Maple"), ("Cy", "Oak")] {
    add_adult(edit sheet, name, room, "3-6")
  }

  sheet
}

// These ids aren't the rooms' positions, so that a test notices if one is taken for the other.
pub const acorn = 30
pub const maple = 10
pub const oak = 20

pub const acorn_joins_maple = Merger { guest: acorn, host: maple, from: 16 * 60 + 30 }
pub const maple_joins_oak = Merger { guest: maple, host: oak, from: 17 * 60 + 15 }

// These are the same two mergers, as the page names them.
pub const first_merger = "Acorn joins Maple at 4:30"
pub const second_merger = "Maple joins Oak at 5:15"

// The three rooms, with these mergers kept on Monday.
pub fn kept_on_monday(mergers: [Merger]) -> Sheet {
  var sheet = three_rooms()
  sheet.set_plan(:monday, mergers)
  sheet
}

pub fn add_adult(edit sheet: Sheet, name: Str, room: Str, shift: Str) {
  enter_adult(edit sheet, Entry { name, room, days: List.filled(5, shift) })
}

pub fn retype_shift(edit sheet: Sheet, name: Str, day: Weekday, shift: Str) {
  adult = sheet.staff.first_where(it => it.name == name) else panic("there's no such adult")
  var entry = adult_entry(adult, sheet.rooms)
  entry.days[Int(day)] = shift
  enter_adult(edit sheet, entry)
}

// Five rooms, any two of which could merge on Monday. Each has two children and two adults.
pub fn five_rooms(shift: Str) -> Sheet {
  names = ["Kindergarten", "Acorn", "Maple", "Oak", "Willow"]
  rooms = List.filled_by(5, i => Room { id: i, name: names[i], capacity: 20 })
  var sheet = Sheet("Test", Ratios([Band { from_age: 0, per_adult: 10 }]), rooms)
  for i in 0..10 {
    room = names[i / 2]
    enter_child(edit sheet, Entry { name: "Kid {i + 1}", age: "7", room, days: days_of("3-6") })
    enter_adult(edit sheet, Entry { name: "Adult {i + 1}", room, days: days_of(shift) })
  }

  sheet
}
