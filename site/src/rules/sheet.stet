// All that the director has entered, and the changes that can be made to it.
import json { Json }
import ./mergers { Merger, is_in_order, names_only, place_after, room_now }
import ./mistake { Mistake }
import ./names { name_key, read_alike }
import ./people { Adult, Child }
import ./ratios { Ratios }
import ./rooms { Id, Room, has_room, unused_id }
import ./spans { Weekday, Weekly }

const no_rooms = Mistake { message: "There has to be at least one room." }
const room_twice = Mistake { message: "Each room needs a name of its own." }

const room_in_use = Mistake {
  message: "A room can't be removed while a child or an adult is placed in it.",
}

const room_in_plan = Mistake { message: "A room can't be removed while a closing plan names it." }

const out_of_order = Mistake {
  message: "A room can close only once, and can't be joined after that.",
}

pub const no_such_room = Mistake { message: "That room is no longer on the sheet." }

pub const adult_twice = Mistake {
  message: "That adult is already on the sheet. Keep all their hours in one row, so that they can't count in two rooms.",
}

pub type Sheet {
  pub title: Text,
  pub ratios: Ratios,
  pub readonly rooms: List<Room>,
  pub readonly children: List<Child> = [],
  pub readonly staff: List<Adult> = [],
  pub readonly plans: Weekly<List<Merger>> = [[], [], [], [], []],
}
  claim @rooms.size > 0 and are_distinct_rooms(@rooms)
  // Somebody in a room that isn't on the sheet would drop out of every count.
  claim every child in @children { has_room(@rooms, child.room) }
  claim every adult in @staff { adult.works_only_in(@rooms) }
  claim are_distinct_children(@children)
  // An adult who had two rows could count in two rooms.
  claim are_distinct_adults(@staff)
  claim every mergers in @plans { names_only(mergers, @rooms) and is_in_order(mergers) }

pub Sheet is Json

fn are_distinct_children(children: [Child]) -> Bool {
  every i, a in children {
    every j, b in children { i == j or a.id != b.id }
  }
}

fn are_distinct_adults(staff: [Adult]) -> Bool {
  every i, a in staff {
    every j, b in staff {
      i == j or (a.id != b.id and name_key(a.name) != name_key(b.name))
    }
  }
}

fn are_distinct_rooms(rooms: [Room]) -> Bool {
  every i, a in rooms {
    every j, b in rooms {
      i == j or (a.id != b.id and name_key(a.name) != name_key(b.name))
    }
  }
}

fn check_rooms(rooms: [Room]) {
  if rooms.is_empty() { fail no_rooms }
  if not are_distinct_rooms(rooms) { fail room_twice }
}

pub fn Sheet.new(title: Str, take ratios: Ratios, take rooms: List<Room>) -> Sheet {
  check_rooms(rooms)
  Sheet { title, ratios, rooms }
}

pub spec fn Sheet.has_setup_of(self, other: Sheet) -> Bool {
  @title == other.title
    and @ratios == other.ratios
    and @rooms == other.rooms
    and @plans == other.plans
}

// Returns the room that this room's people are in, which is another once it has closed.
pub fn Sheet.room_for(self, scheduled: Id, day: Weekday, minute: Int) -> Id {
  room_now(@plans[Int(day)], scheduled, minute)
}

pub spec fn Sheet.has_child_in(self, child: Child, room: Id, day: Weekday, minute: Int) -> Bool {
  @room_for(child.room, day, minute) == room and child.is_present(day, minute)
}

pub spec fn Sheet.place_of(self, adult: Adult, day: Weekday, minute: Int) -> Id? {
  place_after(@plans[Int(day)], adult.room_at(day, minute), minute)
}

pub fn Sheet.remove_everyone(edit self) {
  claim @children.is_empty() and @staff.is_empty() and @has_setup_of(old self)

  @children.clear()
  @staff.clear()
}

pub fn Sheet.remove_plans(edit self) {
  claim @plans.all(mergers => mergers.is_empty())
  claim identical(self, Sheet { ..old self, plans: @plans })

  @plans = [[], [], [], [], []]
}

pub spec fn Sheet.is_replanned(self, before: Sheet, day: Weekday, mergers: [Merger]) -> Bool {
  @plans[Int(day)] == mergers
    and (every other: Weekday {
      other == day or @plans[Int(other)] == before.plans[Int(other)]
    })
    and @is_same_but_for_plans(before)
}

pub spec fn Sheet.is_same_but_for_plans(self, before: Sheet) -> Bool {
  @title == before.title
    and @ratios == before.ratios
    and @rooms == before.rooms
    and @children == before.children
    and @staff == before.staff
}

// This doesn't ask whether the rooms can hold everybody, since any later edit may change that.
pub fn Sheet.set_plan(edit self, day: Weekday, mergers: [Merger]) {
  claim succeeds == (names_only(mergers, old @rooms) and is_in_order(mergers))
  claim if fails { identical(self, old self) } else { @is_replanned(old self, day, mergers) }

  if not names_only(mergers, @rooms) { fail no_such_room }
  if not is_in_order(mergers) { fail out_of_order }
  @plans[Int(day)] = mergers
}

pub fn Sheet.set_rooms(edit self, take rooms: List<Room>) {
  claim if fails { identical(self, old self) } else { @rooms == old rooms }
  claim @children == old @children and @staff == old @staff and @plans == old @plans

  check_rooms(rooms)
  if not @children.all(child => has_room(rooms, child.room)) { fail room_in_use }
  if not @staff.all(adult => adult.works_only_in(rooms)) { fail room_in_use }
  if not @plans.all(mergers => names_only(mergers, rooms)) { fail room_in_plan }
  @rooms = rooms
}

// The person has taken their own row's place, or else joined the end. Nobody else has changed.
spec fn is_put<T: Equal>(before: [T], after: [T], person: T, is_own_row: fn(T) -> Bool) -> Bool {
  match before.find_where(is_own_row) {
    some(at) => after == before.with_item_at(at, person)
    none => after == before + [person]
  }
}

// Replaces the child who has this one's id, or else adds this one.
pub fn Sheet.put_child(edit self, child: Child) {
  claim if fails { identical(self, old self) } else { @children.has(child) }
  claim succeeds == has_room(old @rooms, child.room)
  claim if succeeds {
    is_put(old @children, @children, child, other => other.id == child.id)
  }

  claim @staff == old @staff and @has_setup_of(old self)

  if not has_room(@rooms, child.room) { fail no_such_room }
  match @children.find_where(other => other.id == child.id) {
    some(at) => @children[at] = child
    none => @children.push(child)
  }
}

// Replaces the adult who has this one's id, or else adds this one.
pub fn Sheet.put_adult(edit self, adult: Adult) {
  claim if fails { identical(self, old self) } else { @staff.has(adult) }
  spec is_name_free = every other in old @staff {
    other.id == adult.id or not read_alike(other.name, adult.name)
  }

  spec had_name = any own in old @staff { own.id == adult.id and own.name == adult.name }
  claim succeeds == (adult.works_only_in(old @rooms) and (is_name_free or had_name))
  claim if succeeds {
    is_put(old @staff, @staff, adult, other => other.id == adult.id)
  }

  claim @children == old @children and @has_setup_of(old self)

  if not adult.works_only_in(@rooms) { fail no_such_room }

  // A saved sheet may already have two such rows, and they have to be edited to be joined.
  is_new_name = not @staff.any(own => own.id == adult.id and own.name == adult.name)
  if is_new_name and @staff.any(it => it.id != adult.id and read_alike(it.name, adult.name)) {
    fail adult_twice
  }

  match @staff.find_where(other => other.id == adult.id) {
    some(at) => @staff[at] = adult
    none => @staff.push(adult)
  }
}

pub fn Sheet.remove_child(edit self, id: Id) {
  claim @children == (old @children).filter(child => child.id != id)
  claim @staff == old @staff and @has_setup_of(old self)

  if @children.find_where(child => child.id == id) is some(at) { _ = @children.remove(at) }
}

pub fn Sheet.remove_adult(edit self, id: Id) {
  claim @staff == (old @staff).filter(adult => adult.id != id)
  claim @children == old @children and @has_setup_of(old self)

  if @staff.find_where(adult => adult.id == id) is some(at) { _ = @staff.remove(at) }
}

pub fn Sheet.new_child_id(self) -> Id {
  claim every child in @children { child.id != result }

  unused_id(@children.map(child => child.id))
}

pub fn Sheet.new_adult_id(self) -> Id {
  claim every adult in @staff { adult.id != result }

  unused_id(@staff.map(adult => adult.id))
}
