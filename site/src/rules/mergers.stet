// When one room can move in with another, children and adults alike, for the rest of the day.
import ./closings { Closing, place_after, room_after, room_now }
import ./coverage { RoomCounts, count_room, count_rooms }
import ./doubt { is_in_doubt }
import ./people { Adult }
import ./ratios { Ratios }
import ./rooms { Id, Room }
import ./sheet { Sheet }
import ./spans { Minute, Weekday, minutes_in_day }
import ./tally { Tally, tally_at }

// `guest` and `host` are positions among the day's rooms.
pub data Merger { guest: Size, host: Size, from: Minute }

spec fn Merger.is_between(self, one: Int, other: Int) -> Bool {
  (@guest == one and @host == other) or (@guest == other and @host == one)
}

spec fn Merger.among(self, rooms: [Room]) -> Closing? {
  Closing { guest: (try rooms.get(@guest)).id, host: (try rooms.get(@host)).id, from: @from }
}

// A day's rooms under its closing plan, and then after any `mergers` that are being previewed.
// `closings` has both kinds, in the order that they happen.
pub type DayCounts {
  pub readonly ratios: Ratios,
  pub readonly rooms: List<RoomCounts>,
  pub readonly mergers: List<Merger> = [],
  pub readonly closings: List<Closing>,
  pub readonly is_in_doubt: Bool,
  day: Weekday,
  sheet: ProofOnly<Sheet>,
}
  claim @ratios == @sheet.ratios and @rooms.size == @sheet.rooms.size
  claim every i, room in @sheet.rooms { @rooms[i].room == room }
  claim @is_in_doubt == is_in_doubt(@sheet.staff, @day)
  claim if @is_in_doubt { @mergers.is_empty() }
  // After any mergers, a room counts just the adults whom `room_of` shows in it.
  claim every room in @rooms { counts_its_adults(room, @sheet, @day, @closings) }
  // However many rooms move in, a host stays within its capacity and its ratio.
  claim every merger in @mergers {
    merger.host < @rooms.size and is_sound_from(@rooms[merger.host], @ratios, merger.from)
  }

spec fn adults_in(
  room: Id,
  sheet: Sheet,
  day: Weekday,
  closings: [Closing],
  minute: Minute,
) -> Int {
  sheet.staff.count(adult => place_after(closings, adult.room_at(day, minute), minute) == room)
}

spec fn counts_its_adults(
  room: RoomCounts,
  sheet: Sheet,
  day: Weekday,
  closings: [Closing],
) -> Bool {
  every minute in 0..minutes_in_day {
    room.minutes[minute].adults == adults_in(room.room.id, sheet, day, closings, minute)
  }
}

spec fn is_sound_from(host: RoomCounts, ratios: Ratios, from: Minute) -> Bool {
  every minute in from..minutes_in_day {
    tally = host.minutes[minute]
    tally.children <= host.room.capacity
      and tally.children <= tally.adults * ratios.per_adult(tally.youngest)
  }
}

spec fn fit_together(guest: RoomCounts, host: RoomCounts, ratios: Ratios, minute: Minute) -> Bool {
  (a, b) = (guest.minutes[minute], host.minutes[minute])
  a.children + b.children <= host.room.capacity
    and a.children + b.children
      <= (a.adults + b.adults) * ratios.per_adult(min(a.youngest, b.youngest))
}

// It's only a merger if both rooms have children when it starts.
spec fn can_merge_at(guest: RoomCounts, host: RoomCounts, ratios: Ratios, from: Minute) -> Bool {
  guest.minutes[from].children > 0
    and host.minutes[from].children > 0
    and every minute in from..minutes_in_day { fit_together(guest, host, ratios, minute) }
}

fn earliest_merge(
  guest: RoomCounts,
  host: RoomCounts,
  ratios: Ratios,
  not_before: Minute,
) -> Minute? {
  claim if result is some(from) {
    not_before <= from and can_merge_at(guest, host, ratios, from)
  }

  claim every sooner in not_before..(result else minutes_in_day) {
    not can_merge_at(guest, host, ratios, sooner)
  }

  var earliest: Minute? = none
  for minute in reverse not_before..minutes_in_day {
    (moving, staying) = (guest.minutes[minute], host.minutes[minute])
    together = moving.plus(staying)
    if together.children > host.room.capacity or together.is_short(ratios) { break }
    if moving.children > 0 and staying.children > 0 { earliest = minute }
  }

  earliest
}

pub spec fn DayCounts.is_for(self, sheet: Sheet, day: Weekday) -> Bool {
  identical(@sheet, sheet) and @day == day
}

// It has just the sheet's own counts, with nothing previewed.
pub spec fn DayCounts.shows(self, sheet: Sheet, day: Weekday) -> Bool {
  @ratios == sheet.ratios
    and @closings == sheet.plans[Int(day)]
    and @rooms.size == sheet.rooms.size
    and every i, room in sheet.rooms {
      @rooms[i].room == room and every minute in 0..minutes_in_day {
        @rooms[i].minutes[minute] == tally_at(sheet, room.id, day, minute)
      }
    }
}

pub fn DayCounts.new(sheet: Sheet, day: Weekday) -> DayCounts {
  claim result.ratios == sheet.ratios and result.rooms.size == sheet.rooms.size
  claim result.mergers.is_empty() and result.is_for(sheet, day)
  claim every i, room in sheet.rooms { result.rooms[i] == count_room(sheet, room, day) }
  claim result.shows(sheet, day)

  DayCounts {
    ratios: sheet.ratios,
    rooms: count_rooms(sheet, day),
    closings: sheet.plans[Int(day)],
    is_in_doubt: is_in_doubt(sheet.staff, day),
    day,
    sheet: proof_only(sheet),
  }
}

pub fn DayCounts.has_children(self) -> Bool {
  @rooms.any(it => it.minutes.any(tally => tally.children > 0))
}

spec fn DayCounts.allows(self, merger: Merger) -> Bool {
  not @is_in_doubt
    and merger.guest < @rooms.size
    and merger.host < @rooms.size
    and merger.guest != merger.host
    and can_merge_at(@rooms[merger.guest], @rooms[merger.host], @ratios, merger.from)
}

// Mergers happen in order, so one can't start before the last, whether it's kept or previewed.
spec fn DayCounts.could_be_next(self, merger: Merger) -> Bool {
  @allows(merger) and merger.from >= (@closings.last()?.from else 0)
}

fn DayCounts.next_merger(self, guest: Size, host: Size) -> Merger? {
  claim if result is some(merger) {
    merger.guest == guest and merger.host == host and @could_be_next(merger)
  }

  claim every other: Merger {
    if other.guest == guest and other.host == host and @could_be_next(other) {
      result is some(merger) and merger.from <= other.from
    }
  }

  if @is_in_doubt or guest == host { return none }
  not_before = @closings.last()?.from else 0
  from = try earliest_merge(try @rooms.get(guest), try @rooms.get(host), @ratios, not_before)
  Merger { guest, host, from }
}

// Of the two ways round, the earlier is better, and then the one into the larger room.
fn DayCounts.best_merger(self, first: Size, second: Size) -> Merger? {
  claim if result is some(merger) { merger.is_between(first, second) and @could_be_next(merger) }
  claim every other: Merger {
    if other.is_between(first, second) and @could_be_next(other) {
      result is some(merger) and merger.from <= other.from
    }
  }

  there = @next_merger(first, second) else return @next_merger(second, first)
  back = @next_merger(second, first) else return there
  [there, back].min_by(merger => (merger.from, -@rooms[merger.host].room.capacity))
}

spec fn has_as_early(mergers: [Merger], other: Merger) -> Bool {
  any merger in mergers {
    merger.is_between(other.guest, other.host) and merger.from <= other.from
  }
}

// Returns the mergers that could come next, earliest first. They're alternatives, since two that
// each fit a room may not fit it together.
pub fn DayCounts.suggestions(self) -> List<Merger> {
  claim every merger in result { @could_be_next(merger) }
  claim if @is_in_doubt { result.is_empty() }

  // Every pair of rooms that can merge is suggested, at its earliest.
  claim every other: Merger {
    if @could_be_next(other) { has_as_early(result, other) }
  }

  var found = List<Merger>()
  for second in 0..@rooms.size {
    for first in 0..second {
      invariant every other: Merger {
        (low, high) = (min(other.guest, other.host), max(other.guest, other.host))
        if @could_be_next(other) and (high < second or (high == second and low < first)) {
          has_as_early(found, other)
        }
      }

      if @best_merger(first, second) is some(merger) { found.push(merger) }
    }
  }

  found.sorted_by(merger => merger.from)
}

spec fn heads(one: RoomCounts, other: RoomCounts, minute: Minute) -> (Int, Int, Int) {
  (a, b) = (one.minutes[minute], other.minutes[minute])
  (a.children + b.children, min(a.youngest, b.youngest), a.adults + b.adults)
}

// Both rooms are as they were until the merger. From then on the guest's is empty, and the host's
// has everybody.
spec fn has_moved(before: [RoomCounts], after: [RoomCounts], merger: Merger) -> Bool {
  (guest, host) = (merger.guest, merger.host)
  if max(guest, host) >= before.size or after.size != before.size { return false }
  after[guest].room == before[guest].room
    and after[host].room == before[host].room
    and every minute in 0..minutes_in_day {
      (moving, staying) = (before[guest].minutes[minute], before[host].minutes[minute])
      if minute < merger.from {
        after[guest].minutes[minute] == moving and after[host].minutes[minute] == staying
      } else {
        after[guest].minutes[minute] == Tally {}
          and after[host].minutes[minute] == moving.plus(staying)
      }
    }
}

// Merges two rooms as early as they can be, or does nothing if they can't.
pub fn DayCounts.merge(edit self, guest: Size, host: Size) {
  // Nobody is lost or counted twice on the way, and the other rooms are left alone.
  claim @rooms.size == old @rooms.size
  claim if guest < @rooms.size and host < @rooms.size {
    every minute in 0..minutes_in_day {
      heads(@rooms[guest], @rooms[host], minute) == old heads(@rooms[guest], @rooms[host], minute)
    }
  }

  claim every i, room in old @rooms { i == guest or i == host or @rooms[i] == room }
  claim @is_for(old @sheet, old @day)
  claim if (old self).next_merger(guest, host) is some(next) {
    @mergers == old @mergers + [next]
      and has_moved(old @rooms, @rooms, next)
      and next.among(@sheet.rooms) is some(closing)
      and @closings == old @closings + [closing]
  } else {
    identical(self, old self)
  }

  merger = @next_merger(guest, host) else return
  closing = @closing_for(merger)
  @rooms[host] = joined(@rooms[guest], @rooms[host], merger.from)
  @rooms[guest] = emptied(@rooms[guest], merger.from)
  proof adults_follow(@sheet, @day, @closings, closing)
  @mergers.push(merger)
  @closings.push(closing)
}

pub fn DayCounts.closing_for(self, merger: Merger) -> Closing {
  claim merger.among(@sheet.rooms) == result

  (guest, host) = (@rooms[merger.guest].room, @rooms[merger.host].room)
  Closing { guest: guest.id, host: host.id, from: merger.from }
}

// One more merger moves all of the guest's adults to the host, and moves nobody else.
proof fn adults_follow(sheet: Sheet, day: Weekday, closings: [Closing], next: Closing) {
  require next.guest != next.host

  claim every room in sheet.rooms {
    every minute in 0..minutes_in_day {
      had = adults_in(room.id, sheet, day, closings, minute)
      moving = adults_in(next.guest, sheet, day, closings, minute)
      adults_in(room.id, sheet, day, closings + [next], minute)
        == if minute < next.from {
          had
        } else if room.id == next.guest {
          0
        } else if room.id == next.host {
          had + moving
        } else {
          had
        }
    }
  }
}

fn joined(guest: RoomCounts, host: RoomCounts, from: Minute) -> RoomCounts {
  minutes = List.filled_by(minutes_in_day, minute => {
    if minute < from {
      host.minutes[minute]
    } else {
      guest.minutes[minute].plus(host.minutes[minute])
    }
  })

  RoomCounts { room: host.room, minutes }
}

fn emptied(guest: RoomCounts, from: Minute) -> RoomCounts {
  minutes = List.filled_by(minutes_in_day, minute => {
    if minute < from { guest.minutes[minute] } else { Tally {} }
  })

  RoomCounts { room: guest.room, minutes }
}

// These are the counts of the room that the `scheduled` room's people are in at this minute.
pub spec fn DayCounts.puts_in(self, room_counts: RoomCounts, scheduled: Id, minute: Int) -> Bool {
  room_counts.room.id == room_after(@closings, scheduled, minute)
}

// Returns the room that this room's people are in, which is another once it has closed.
pub fn DayCounts.room_for(self, scheduled: Id, minute: Int) -> read RoomCounts {
  claim @rooms.has(result) and @puts_in(result, scheduled, minute)
  claim every room_counts in @rooms {
    if @puts_in(room_counts, scheduled, minute) { room_counts == result }
  }

  id = room_now(@closings, scheduled, minute)
  @rooms.first_where(it => it.room.id == id) else panic("there's no such room")
}

// Returns the room that an adult is shown in.
pub fn DayCounts.room_of(self, adult: Adult, minute: Int) -> Id? {
  claim (result is not none) == adult.is_on_duty(@day, minute)
  claim result == place_after(@closings, adult.room_at(@day, minute), minute)

  room_now(@closings, try adult.room_at(@day, minute), minute)
}

// `minutes_freed` counts each adult's. It's negative if a young child's ratio costs more than
// sharing saves.
pub data Outcome { most_children: Int = 0, minutes_freed: Int = 0, covers_shortage: Bool = false }

pub fn DayCounts.outcome(self, merger: Merger) -> Outcome {
  var found = Outcome {}
  for minute in merger.from..minutes_in_day {
    (moving, staying) = (@rooms[merger.guest].minutes[minute], @rooms[merger.host].minutes[minute])
    together = moving.plus(staying)
    apart = moving.needed(@ratios) + staying.needed(@ratios)
    found.most_children = max(found.most_children, together.children)
    found.minutes_freed += apart - together.needed(@ratios)
    if moving.is_short(@ratios) or staying.is_short(@ratios) { found.covers_shortage = true }
  }

  found
}
