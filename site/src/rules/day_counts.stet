// Every room's counts for one day. The tabs, the timeline, the trial row and the early leaves are
// all worked out from these.
import ./closings { Closing, place_after, room_after, room_now }
import ./coverage { RoomCounts, count_room, count_rooms }
import ./doubt { is_in_doubt }
import ./people { Adult }
import ./ratios { Ratios }
import ./rooms { Id, has_room }
import ./sharing { can_merge_at, emptied, has_moved, is_sound_from, joined }
import ./sheet { Sheet }
import ./spans { Minute, Weekday, minutes_in_day }
import ./tally { tally_at }

// The counts follow the `closings`, in order. The first `kept_count` of those are the day's closing
// plan, and any others are being previewed.
pub type DayCounts {
  pub readonly ratios: Ratios,
  pub readonly rooms: List<RoomCounts>,
  pub readonly closings: List<Closing>,
  pub readonly is_in_doubt: Bool,
  kept_count: Size,
  day: Weekday,
  sheet: ProofOnly<Sheet>,
}
  claim @ratios == @sheet.ratios and @rooms.size == @sheet.rooms.size
  claim every i, room in @sheet.rooms { @rooms[i].room == room }
  claim @is_in_doubt == is_in_doubt(@sheet.staff, @day)
  claim @kept_count == @sheet.plans[Int(@day)].size and @kept_count <= @closings.size
  claim if @is_in_doubt { @kept_count == @closings.size }
  // After any mergers, a room counts just the adults whom `room_of` shows in it.
  claim every room in @rooms { counts_its_adults(room, @sheet, @day, @closings) }
  // However many rooms move in during a preview, a host stays within its capacity and its ratio.
  claim every i, closing in @closings {
    i < @kept_count
      or (has_room(@sheet.rooms, closing.host) and every room in @rooms {
        if room.room.id == closing.host { is_sound_from(room, @ratios, closing.from) }
      })
  }

spec fn adults_in(
  room: Id,
  sheet: Sheet,
  day: Weekday,
  closings: [Closing],
  minute: Minute,
) -> Int {
  sheet.staff.count(adult => place_after(closings, adult.room_at(day, minute), minute) == room)
}

spec fn counts_its_adults(
  room: RoomCounts,
  sheet: Sheet,
  day: Weekday,
  closings: [Closing],
) -> Bool {
  every minute in 0..minutes_in_day {
    room.minutes[minute].adults == adults_in(room.room.id, sheet, day, closings, minute)
  }
}

pub spec fn DayCounts.is_for(self, sheet: Sheet, day: Weekday) -> Bool {
  identical(@sheet, sheet) and @day == day
}

// It has just the sheet's own counts, with nothing previewed.
pub spec fn DayCounts.shows(self, sheet: Sheet, day: Weekday) -> Bool {
  @ratios == sheet.ratios
    and @closings == sheet.plans[Int(day)]
    and @rooms.size == sheet.rooms.size
    and every i, room in sheet.rooms {
      @rooms[i].room == room and every minute in 0..minutes_in_day {
        @rooms[i].minutes[minute] == tally_at(sheet, room.id, day, minute)
      }
    }
}

pub fn DayCounts.new(sheet: Sheet, day: Weekday) -> DayCounts {
  claim result.ratios == sheet.ratios and result.rooms.size == sheet.rooms.size
  claim not result.is_preview() and result.is_for(sheet, day)
  claim every i, room in sheet.rooms { result.rooms[i] == count_room(sheet, room, day) }
  claim result.shows(sheet, day)

  DayCounts {
    ratios: sheet.ratios,
    rooms: count_rooms(sheet, day),
    closings: sheet.plans[Int(day)],
    kept_count: sheet.plans[Int(day)].size,
    is_in_doubt: is_in_doubt(sheet.staff, day),
    day,
    sheet: proof_only(sheet),
  }
}

pub fn DayCounts.has_children(self) -> Bool {
  @rooms.any(it => it.minutes.any(tally => tally.children > 0))
}

pub fn DayCounts.is_preview(self) -> Bool { @kept_count < @closings.size }

pub fn DayCounts.previewed(self) -> [Closing] { @closings[@kept_count..] }

// Returns a room's position in `rooms`.
pub fn DayCounts.position_of(self, id: Id) -> Size? {
  claim every i, room in @rooms { (room.room.id == id) == (result == i) }
  claim if result is some(at) { at < @rooms.size }

  @rooms.find_where(it => it.room.id == id)
}

// These are the counts of the room that the `scheduled` room's people are in at this minute.
pub spec fn DayCounts.puts_in(self, room_counts: RoomCounts, scheduled: Id, minute: Int) -> Bool {
  room_counts.room.id == room_after(@closings, scheduled, minute)
}

// Returns the room that this room's people are in, which is another once it has closed.
pub fn DayCounts.room_for(self, scheduled: Id, minute: Int) -> read RoomCounts {
  claim @rooms.has(result) and @puts_in(result, scheduled, minute)
  claim every room_counts in @rooms {
    if @puts_in(room_counts, scheduled, minute) { room_counts == result }
  }

  id = room_now(@closings, scheduled, minute)
  @rooms.first_where(it => it.room.id == id) else panic("there's no such room")
}

// Returns the room that an adult is shown in.
pub fn DayCounts.room_of(self, adult: Adult, minute: Int) -> Id? {
  claim (result is not none) == adult.is_on_duty(@day, minute)
  claim result == place_after(@closings, adult.room_at(@day, minute), minute)

  room_now(@closings, try adult.room_at(@day, minute), minute)
}

pub spec fn DayCounts.allows(self, closing: Closing) -> Bool {
  not @is_in_doubt
    and closing.guest != closing.host
    and @position_of(closing.guest) is some(guest)
    and @position_of(closing.host) is some(host)
    and can_merge_at(@rooms[guest], @rooms[host], @ratios, closing.from)
}

// This has one more previewed merger than `before`, which has moved just its own two rooms' people.
pub spec fn DayCounts.follows(self, before: DayCounts, closing: Closing) -> Bool {
  @closings == before.closings + [closing]
    and @kept_count == before.kept_count
    and @is_for(before.sheet, before.day)
    and before.position_of(closing.guest) is some(guest)
    and before.position_of(closing.host) is some(host)
    and has_moved(before.rooms, @rooms, guest, host, closing.from)
    and every i, room in before.rooms { i == guest or i == host or @rooms[i] == room }
}

pub fn DayCounts.add_previewed(edit self, closing: Closing) {
  proved require @allows(closing)

  claim @follows(old self, closing)

  guest = @position_of(closing.guest) else panic("there's no such room")
  host = @position_of(closing.host) else panic("there's no such room")
  @rooms[host] = joined(@rooms[guest], @rooms[host], closing.from)
  @rooms[guest] = emptied(@rooms[guest], closing.from)
  prove is_sound_from(@rooms[host], @ratios, closing.from)
  prove every i, room in old @rooms {
    every from: Minute {
      if is_sound_from(room, @ratios, from) { is_sound_from(@rooms[i], @ratios, from) }
    }
  }

  proof adults_follow(@sheet, @day, @closings, closing)
  @closings.push(closing)
}

// One more merger moves all of the guest's adults to the host, and moves nobody else.
proof fn adults_follow(sheet: Sheet, day: Weekday, closings: [Closing], next: Closing) {
  require next.guest != next.host

  claim every room in sheet.rooms {
    every minute in 0..minutes_in_day {
      had = adults_in(room.id, sheet, day, closings, minute)
      moving = adults_in(next.guest, sheet, day, closings, minute)
      adults_in(room.id, sheet, day, closings + [next], minute)
        == if minute < next.from {
          had
        } else if room.id == next.guest {
          0
        } else if room.id == next.host {
          had + moving
        } else {
          had
        }
    }
  }
}
