// Who is in one room at one minute, and how many adults that takes.
import ./people { Adult }
import ./ratios { Age, Ratios, oldest_age }
import ./rooms { Id, Room }
import ./sheet { Sheet }
import ./spans { Weekday }

// An empty room's `youngest` is the oldest age, so that any child who joins it sets the ratio.
pub data Tally { children: Size = 0, youngest: Age = oldest_age, adults: Size = 0 }

pub fn Tally.needed(self, ratios: Ratios) -> Size { ratios.adults_for(@children, @youngest) }

pub fn Tally.is_short(self, ratios: Ratios) -> Bool { @adults < @needed(ratios) }

pub fn Tally.plus(self, other: Tally) -> Tally {
  Tally {
    children: @children + other.children,
    youngest: min(@youngest, other.youngest),
    adults: @adults + other.adults,
  }
}

pub fn tally_at(sheet: Sheet, room: Id, day: Weekday, minute: Int) -> Tally {
  claim result.children == sheet.children.count(child => child.is_in(room, day, minute))
  claim every child in sheet.children {
    if child.is_in(room, day, minute) { result.youngest <= child.age }
  }

  claim if result.children == 0 {
    result.youngest == oldest_age
  } else {
    any child in sheet.children {
      child.is_in(room, day, minute) and child.age == result.youngest
    }
  }

  claim result.adults == sheet.staff.count(adult => adult.room_at(day, minute) == room)

  var tally = Tally { adults: sheet.staff.count(adult => adult.room_at(day, minute) == room) }
  for child in sheet.children {
    if child.is_in(room, day, minute) {
      tally.children += 1
      tally.youngest = min(tally.youngest, child.age)
    }
  }

  tally
}

// Added up over all the rooms, the adults who are counted are exactly those on duty, once each.
pub proof fn adults_count_once(sheet: Sheet, day: Weekday, minute: Int) {
  claim sheet.rooms.sum(room => tally_at(sheet, room.id, day, minute).adults)
    == sheet.staff.count(adult => adult.is_on_duty(day, minute))

  rooms_add_up(sheet.staff, sheet.rooms, day, minute)
  prove every adult in sheet.staff {
    is_among(adult, sheet.rooms, day, minute) == adult.is_on_duty(day, minute)
  }
}

spec fn is_among(adult: Adult, rooms: [Room], day: Weekday, minute: Int) -> Bool {
  rooms.any(room => adult.room_at(day, minute) == room.id)
}

proof fn rooms_add_up(staff: [Adult], rooms: [Room], day: Weekday, minute: Int) {
  require every i, a in rooms {
    every j, b in rooms { i == j or a.id != b.id }
  }

  claim rooms.sum(room => staff.count(adult => adult.room_at(day, minute) == room.id))
    == staff.count(adult => is_among(adult, rooms, day, minute))

  if rooms.size > 0 { rooms_add_up(staff, rooms[1..], day, minute) }
}
