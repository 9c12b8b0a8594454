// A day's closing plan, which is the mergers that the director has kept, and where it puts people.
import json { Json }
import ./clock { time_text }
import ./rooms { Id, Room, has_room, room_name }
import ./spans { Minute }

// A kept merger. It names its rooms by id, so that it outlasts changes to the list of rooms.
pub data Closing is Json { key guest: Id, host: Id, from: Minute }

pub fn Closing.title(self, rooms: [Room]) -> Text {
  "{room_name(rooms, @guest)} joins {room_name(rooms, @host)} at {time_text(@from)}"
}

pub fn names_only(closings: [Closing], rooms: [Room]) -> Bool {
  closings.all(it => has_room(rooms, it.guest) and has_room(rooms, it.host))
}

// They're in order of time, and a room that has closed never closes again or takes anybody in.
pub fn is_in_order(closings: [Closing]) -> Bool {
  every i, later in closings {
    later.guest != later.host and every j, earlier in closings {
      j >= i
        or (earlier.from <= later.from
          and earlier.guest != later.guest
          and earlier.guest != later.host)
    }
  }
}

// Where the people who are scheduled in a room are at this minute, after these closings.
pub spec fn room_after(closings: [Closing], scheduled: Id, minute: Int) -> Id {
  claim result == scheduled or any closing in closings { closing.host == result }

  last = closings.last() else return scheduled
  room = room_after(closings[..closings.size - 1], scheduled, minute)
  if last.from <= minute and last.guest == room { last.host } else { room }
}

pub spec fn place_after(closings: [Closing], scheduled: Id?, minute: Int) -> Id? {
  room_after(closings, try scheduled, minute)
}

// Returns where the people who are scheduled in a room have moved to by this minute.
pub fn room_now(closings: [Closing], scheduled: Id, minute: Int) -> Id {
  claim result == room_after(closings, scheduled, minute)

  var room = scheduled
  for closing in closings {
    if closing.from <= minute and closing.guest == room { room = closing.host }
  }

  room
}

// Returns the merger that has closed this room by this minute, or none if it's still open.
pub fn closed_by(closings: [Closing], room: Id, minute: Int) -> Closing? {
  claim (result is none) == closings.all(it => it.guest != room or minute < it.from)
  claim if result is some(closing) {
    closings.has(closing) and closing.guest == room and closing.from <= minute
  }

  closings.first_where(it => it.guest == room and it.from <= minute)
}

// The counts' claims are all stated through `room_after`, so this one spells it out.
pub proof fn people_follow_the_plan(closings: [Closing], room: Id, minute: Int) {
  require is_in_order(closings)

  // A room's people stay in it until it closes.
  claim if closings.all(it => it.guest != room or minute < it.from) {
    room_after(closings, room, minute) == room
  }

  // From then on nobody is in it, and its people are wherever the host's are.
  claim every closing in closings {
    if closing.from <= minute {
      room_after(closings, room, minute) != closing.guest
        and room_after(closings, closing.guest, minute)
          == room_after(closings, closing.host, minute)
    }
  }

  if closings.last() is some(last) {
    earlier = closings[..closings.size - 1]
    people_follow_the_plan(earlier, room, minute)
    people_follow_the_plan(earlier, last.guest, minute)
    people_follow_the_plan(earlier, last.host, minute)
  }
}
