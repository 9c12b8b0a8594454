// Who is in one room at one minute under the day's closing plan, and how many adults that takes.
import ./mergers { closed_by, people_follow_the_plan, room_after }
import ./people { Child }
import ./ratios { Age, Ratios, oldest_age }
import ./rooms { Id, Room }
import ./sheet { Sheet }
import ./spans { Weekday }

// An empty room's `youngest` is the oldest age, so that any child who joins it sets the ratio.
pub data Tally { children: Size = 0, youngest: Age = oldest_age, adults: Size = 0 }

pub fn Tally.needed(self, ratios: Ratios) -> Size { ratios.adults_for(@children, @youngest) }

pub fn Tally.is_short(self, ratios: Ratios) -> Bool { @adults < @needed(ratios) }

pub fn Tally.plus(self, other: Tally) -> Tally {
  Tally {
    children: @children + other.children,
    youngest: min(@youngest, other.youngest),
    adults: @adults + other.adults,
  }
}

pub fn tally_at(sheet: Sheet, room: Id, day: Weekday, minute: Int) -> Tally {
  claim result.children
    == sheet.children.count(child => sheet.has_child_in(child, room, day, minute))
  claim every child in sheet.children {
    if sheet.has_child_in(child, room, day, minute) { result.youngest <= child.age }
  }

  claim if result.children == 0 {
    result.youngest == oldest_age
  } else {
    any child in sheet.children {
      sheet.has_child_in(child, room, day, minute) and child.age == result.youngest
    }
  }

  claim result.adults == sheet.staff.count(adult => sheet.place_of(adult, day, minute) == room)

  // The plan is followed once for each room, since doing so for each person is much slower.
  gathered = sheet.rooms.map(it => it.id).filter(id => sheet.room_for(id, day, minute) == room)
  adults = sheet.staff.count(adult => adult.room_at(day, minute) is some(id) and gathered.has(id))
  var tally = Tally { adults }
  for child in sheet.children {
    if gathered.has(child.room) and child.is_present(day, minute) {
      tally.children += 1
      tally.youngest = min(tally.youngest, child.age)
    }
  }

  tally
}

// Calling a room closed, in place of giving its count, never hides anybody.
pub proof fn closed_room_is_empty(sheet: Sheet, room: Id, day: Weekday, minute: Int) {
  require closed_by(sheet.plans[Int(day)], room, minute) is not none

  claim tally_at(sheet, room, day, minute) == Tally {}

  prove every scheduled: Id { room_after(sheet.plans[Int(day)], scheduled, minute) != room } by {
    people_follow_the_plan(sheet.plans[Int(day)], scheduled, minute)
  }
}

// Added up over all the rooms, the adults who are counted are exactly those on duty, once each.
pub proof fn adults_count_once(sheet: Sheet, day: Weekday, minute: Int) {
  claim sheet.rooms.sum(room => tally_at(sheet, room.id, day, minute).adults)
    == sheet.staff.count(adult => adult.is_on_duty(day, minute))

  rooms_add_up(sheet.staff, sheet.rooms, adult => sheet.place_of(adult, day, minute))
  prove every adult in sheet.staff {
    is_among(sheet.place_of(adult, day, minute), sheet.rooms) == adult.is_on_duty(day, minute)
  }
}

// So are the children who are present, whatever rooms have closed.
pub proof fn children_count_once(sheet: Sheet, day: Weekday, minute: Int) {
  claim sheet.rooms.sum(room => tally_at(sheet, room.id, day, minute).children)
    == sheet.children.count(child => child.is_present(day, minute))

  rooms_add_up(sheet.children, sheet.rooms, child => place_of_child(sheet, child, day, minute))
  prove every child in sheet.children {
    is_among(place_of_child(sheet, child, day, minute), sheet.rooms)
      == child.is_present(day, minute)
  }
}

spec fn place_of_child(sheet: Sheet, child: Child, day: Weekday, minute: Int) -> Id? {
  if child.is_present(day, minute) { sheet.room_for(child.room, day, minute) } else { none }
}

spec fn is_among(place: Id?, rooms: [Room]) -> Bool { rooms.any(room => place == room.id) }

proof fn rooms_add_up<T>(people: [T], rooms: [Room], place_of: fn(T) -> Id?) {
  require every i, a in rooms {
    every j, b in rooms { i == j or a.id != b.id }
  }

  claim rooms.sum(room => people.count(person => place_of(person) == room.id))
    == people.count(person => is_among(place_of(person), rooms))

  if rooms.size > 0 { rooms_add_up(people, rooms[1..], place_of) }
}
