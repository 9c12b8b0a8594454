import json { Json }
import ./names { name_key }

// Rooms, children and adults each have ids of their own.
pub type Id = Int
pub type Capacity = Int where 1 <= it <= 999, "must be a whole number from 1 to 999"

// A room's name is typed in shifts, between commas and beside the word "break".
pub type RoomName = Text where can_name_room(it), "can't be blank or \"break\", or have a comma"

pub data Room is Json { key id: Id, name: RoomName, capacity: Capacity }

// A file may hold any id at all, so there may be none above the largest.
pub fn unused_id(used: [Id]) -> Id {
  claim not used.has(result)

  var id = used.size + 1
  while used.has(id) { id += 1 }
  id
}

fn can_name_room(name: Str) -> Bool {
  name.trim().lower_ascii() is not "" | "break" and not name.has(',') and not name.has(';')
}

pub fn has_room(rooms: [Room], id: Id) -> Bool { rooms.any(room => room.id == id) }

pub fn room_named(rooms: [Room], name: Str) -> Room? {
  wanted = name_key(name)
  rooms.first_where(room => name_key(room.name) == wanted)
}

fn Room.begins_with(self, text: Str) -> Bool {
  not name_key(text).is_empty() and name_key(@name).starts_with(name_key(text))
}

// Returns the room that has this whole name, or else the only one whose name begins so.
pub fn room_meant(rooms: [Room], text: Str) -> Room? {
  spec is_whole_name = any room in rooms { name_key(room.name) == name_key(text) }
  claim (result is not none) == (is_whole_name or rooms.count(it => it.begins_with(text)) == 1)
  claim if result is some(room) {
    rooms.has(room)
      and if is_whole_name { name_key(room.name) == name_key(text) } else { room.begins_with(text) }
  }

  if room_named(rooms, text) is some(room) { return room }
  [only] = rooms.filter(it => it.begins_with(text)) else return none
  only
}

pub fn room_name(rooms: [Room], id: Id) -> Text {
  rooms.first_where(room => room.id == id)?.name else panic("there's no such room")
}
