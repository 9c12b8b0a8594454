// Every room's counts for one day. The tabs, the timeline, the trial row and the early leaves are
// all worked out from these.
import ./coverage { RoomCounts, count_room, count_rooms }
import ./doubt { is_in_doubt }
import ./mergers { Merger, place_after, room_after, room_now }
import ./people { Adult }
import ./ratios { Ratios }
import ./rooms { Id, has_room }
import ./sharing { can_merge_at, emptied, has_moved, is_sound_from, joined }
import ./sheet { Sheet }
import ./spans { Minute, Weekday, minutes_in_day }
import ./tally { tally_at }

// The counts follow the `mergers`, in order. The first `kept_count` of those are the day's closing
// plan, and any others are being previewed.
pub type DayCounts {
  pub readonly ratios: Ratios,
  pub readonly rooms: List<RoomCounts>,
  pub readonly mergers: List<Merger>,
  pub readonly is_in_doubt: Bool,
  kept_count: Size,
  day: Weekday,
  sheet: ProofOnly<Sheet>,
}
  claim @ratios == @sheet.ratios and @rooms.size == @sheet.rooms.size
  claim every i, room in @sheet.rooms { @rooms[i].room == room }
  claim @is_in_doubt == is_in_doubt(@sheet.staff, @day)
  claim @kept_count == @sheet.plans[Int(@day)].size and @kept_count <= @mergers.size
  claim if @is_in_doubt { @kept_count == @mergers.size }
  // After any mergers, a room counts just the adults whom `room_of` shows in it.
  claim every room in @rooms { counts_its_adults(room, @sheet, @day, @mergers) }
  // However many rooms move in during a preview, a host stays within its capacity and its ratio.
  claim every i, merger in @mergers {
    i < @kept_count
      or (has_room(@sheet.rooms, merger.host) and every room in @rooms {
        if room.room.id == merger.host { is_sound_from(room, @ratios, merger.from) }
      })
  }

spec fn adults_in(room: Id, sheet: Sheet, day: Weekday, mergers: [Merger], minute: Minute) -> Int {
  sheet.staff.count(adult => place_after(mergers, adult.room_at(day, minute), minute) == room)
}

spec fn counts_its_adults(room: RoomCounts, sheet: Sheet, day: Weekday, mergers: [Merger]) -> Bool {
  every minute in 0..minutes_in_day {
    room.minutes[minute].adults == adults_in(room.room.id, sheet, day, mergers, minute)
  }
}

pub spec fn DayCounts.is_for(self, sheet: Sheet, day: Weekday) -> Bool {
  identical(@sheet, sheet) and @day == day
}

// It has just the sheet's own counts, with nothing previewed.
pub spec fn DayCounts.shows(self, sheet: Sheet, day: Weekday) -> Bool {
  @ratios == sheet.ratios
    and @mergers == sheet.plans[Int(day)]
    and @rooms.size == sheet.rooms.size
    and every i, room in sheet.rooms {
      @rooms[i].room == room and every minute in 0..minutes_in_day {
        @rooms[i].minutes[minute] == tally_at(sheet, room.id, day, minute)
      }
    }
}

pub fn DayCounts.new(sheet: Sheet, day: Weekday) -> DayCounts {
  claim result.ratios == sheet.ratios and result.rooms.size == sheet.rooms.size
  claim not result.is_preview() and result.is_for(sheet, day)
  claim every i, room in sheet.rooms { result.rooms[i] == count_room(sheet, room, day) }
  claim result.shows(sheet, day)

  DayCounts {
    ratios: sheet.ratios,
    rooms: count_rooms(sheet, day),
    mergers: sheet.plans[Int(day)],
    kept_count: sheet.plans[Int(day)].size,
    is_in_doubt: is_in_doubt(sheet.staff, day),
    day,
    sheet: proof_only(sheet),
  }
}

pub fn DayCounts.has_children(self) -> Bool {
  @rooms.any(it => it.minutes.any(tally => tally.children > 0))
}

pub fn DayCounts.is_preview(self) -> Bool { @kept_count < @mergers.size }

pub fn DayCounts.previewed(self) -> [Merger] { @mergers[@kept_count..] }

// Returns a room's position in `rooms`.
pub fn DayCounts.position_of(self, id: Id) -> Size? {
  claim every i, room in @rooms { (room.room.id == id) == (result == i) }
  claim if result is some(at) { at < @rooms.size }

  @rooms.find_where(it => it.room.id == id)
}

// These are the counts of the room that the `scheduled` room's people are in at this minute.
pub spec fn DayCounts.puts_in(self, room_counts: RoomCounts, scheduled: Id, minute: Int) -> Bool {
  room_counts.room.id == room_after(@mergers, scheduled, minute)
}

// Returns the room that this room's people are in, which is another once it has closed.
pub fn DayCounts.room_for(self, scheduled: Id, minute: Int) -> read RoomCounts {
  claim @rooms.has(result) and @puts_in(result, scheduled, minute)
  claim every room_counts in @rooms {
    if @puts_in(room_counts, scheduled, minute) { room_counts == result }
  }

  id = room_now(@mergers, scheduled, minute)
  @rooms.first_where(it => it.room.id == id) else panic("there's no such room")
}

// Returns the room that an adult is shown in.
pub fn DayCounts.room_of(self, adult: Adult, minute: Int) -> Id? {
  claim (result is not none) == adult.is_on_duty(@day, minute)
  claim result == place_after(@mergers, adult.room_at(@day, minute), minute)

  room_now(@mergers, try adult.room_at(@day, minute), minute)
}

pub spec fn DayCounts.allows(self, merger: Merger) -> Bool {
  not @is_in_doubt
    and merger.guest != merger.host
    and @position_of(merger.guest) is some(guest)
    and @position_of(merger.host) is some(host)
    and can_merge_at(@rooms[guest], @rooms[host], @ratios, merger.from)
}

// This has one more previewed merger than `before`, which has moved just its own two rooms' people.
pub spec fn DayCounts.follows(self, before: DayCounts, merger: Merger) -> Bool {
  @mergers == before.mergers + [merger]
    and @kept_count == before.kept_count
    and @is_for(before.sheet, before.day)
    and before.position_of(merger.guest) is some(guest)
    and before.position_of(merger.host) is some(host)
    and has_moved(before.rooms, @rooms, guest, host, merger.from)
    and every i, room in before.rooms { i == guest or i == host or @rooms[i] == room }
}

pub fn DayCounts.add_previewed(edit self, merger: Merger) {
  proved require @allows(merger)

  claim @follows(old self, merger)

  guest = @position_of(merger.guest) else panic("there's no such room")
  host = @position_of(merger.host) else panic("there's no such room")
  @rooms[host] = joined(@rooms[guest], @rooms[host], merger.from)
  @rooms[guest] = emptied(@rooms[guest], merger.from)
  prove is_sound_from(@rooms[host], @ratios, merger.from)
  prove every i, room in old @rooms {
    every from: Minute {
      if is_sound_from(room, @ratios, from) { is_sound_from(@rooms[i], @ratios, from) }
    }
  }

  proof adults_follow(@sheet, @day, @mergers, merger)
  @mergers.push(merger)
}

// One more merger moves all of the guest's adults to the host, and moves nobody else.
proof fn adults_follow(sheet: Sheet, day: Weekday, mergers: [Merger], next: Merger) {
  require next.guest != next.host

  claim every room in sheet.rooms {
    every minute in 0..minutes_in_day {
      had = adults_in(room.id, sheet, day, mergers, minute)
      moving = adults_in(next.guest, sheet, day, mergers, minute)
      adults_in(room.id, sheet, day, mergers + [next], minute)
        == if minute < next.from {
          had
        } else if room.id == next.guest {
          0
        } else if room.id == next.host {
          had + moving
        } else {
          had
        }
    }
  }
}
