// Mergers, and where they put people. Those that the director has kept are a day's closing plan.
import json { Json }
import ./clock { time_text }
import ./rooms { Id, Room, has_room, room_name }
import ./spans { Minute }

// From this minute on, the guest room is closed and its people are in the host. A merger may be
// suggested, previewed or kept. It names its rooms by id, to outlast changes to the list of rooms.
pub data Merger is Json { key guest: Id, host: Id, from: Minute }

pub fn Merger.title(self, rooms: [Room]) -> Text {
  "{room_name(rooms, @guest)} joins {room_name(rooms, @host)} at {time_text(@from)}"
}

pub fn names_only(mergers: [Merger], rooms: [Room]) -> Bool {
  mergers.all(it => has_room(rooms, it.guest) and has_room(rooms, it.host))
}

// They're in order of time, and a room that has closed never closes again or takes anybody in.
pub fn is_in_order(mergers: [Merger]) -> Bool {
  every i, later in mergers {
    later.guest != later.host and every j, earlier in mergers {
      j >= i
        or (earlier.from <= later.from
          and earlier.guest != later.guest
          and earlier.guest != later.host)
    }
  }
}

// Where the people who are scheduled in a room are at this minute, after these mergers.
pub spec fn room_after(mergers: [Merger], scheduled: Id, minute: Int) -> Id {
  claim result == scheduled or any merger in mergers { merger.host == result }

  last = mergers.last() else return scheduled
  room = room_after(mergers[..mergers.size - 1], scheduled, minute)
  if last.from <= minute and last.guest == room { last.host } else { room }
}

pub spec fn place_after(mergers: [Merger], scheduled: Id?, minute: Int) -> Id? {
  room_after(mergers, try scheduled, minute)
}

// Returns where the people who are scheduled in a room have moved to by this minute.
pub fn room_now(mergers: [Merger], scheduled: Id, minute: Int) -> Id {
  claim result == room_after(mergers, scheduled, minute)

  var room = scheduled
  for merger in mergers {
    if merger.from <= minute and merger.guest == room { room = merger.host }
  }

  room
}

// Returns the merger that has closed this room by this minute, or none if it's still open.
pub fn closed_by(mergers: [Merger], room: Id, minute: Int) -> Merger? {
  claim (result is none) == mergers.all(it => it.guest != room or minute < it.from)
  claim if result is some(merger) {
    mergers.has(merger) and merger.guest == room and merger.from <= minute
  }

  mergers.first_where(it => it.guest == room and it.from <= minute)
}

// The counts' claims are all stated through `room_after`, so this one spells it out.
pub proof fn people_follow_the_plan(mergers: [Merger], room: Id, minute: Int) {
  require is_in_order(mergers)

  // A room's people stay in it until it closes.
  claim if mergers.all(it => it.guest != room or minute < it.from) {
    room_after(mergers, room, minute) == room
  }

  // From then on nobody is in it, and its people are wherever the host's are.
  claim every merger in mergers {
    if merger.from <= minute {
      room_after(mergers, room, minute) != merger.guest
        and room_after(mergers, merger.guest, minute) == room_after(mergers, merger.host, minute)
    }
  }

  if mergers.last() is some(last) {
    earlier = mergers[..mergers.size - 1]
    people_follow_the_plan(earlier, room, minute)
    people_follow_the_plan(earlier, last.guest, minute)
    people_follow_the_plan(earlier, last.host, minute)
  }
}
