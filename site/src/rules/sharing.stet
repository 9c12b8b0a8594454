// When one room can move in with another for the rest of the day, and what both then count.
import ./coverage { RoomCounts }
import ./ratios { Ratios }
import ./spans { Minute, minutes_in_day }
import ./tally { Tally }

pub spec fn is_sound_from(host: RoomCounts, ratios: Ratios, from: Minute) -> Bool {
  every minute in from..minutes_in_day {
    tally = host.minutes[minute]
    tally.children <= host.room.capacity
      and tally.children <= tally.adults * ratios.per_adult(tally.youngest)
  }
}

spec fn fit_together(guest: RoomCounts, host: RoomCounts, ratios: Ratios, minute: Minute) -> Bool {
  (a, b) = (guest.minutes[minute], host.minutes[minute])
  a.children + b.children <= host.room.capacity
    and a.children + b.children
      <= (a.adults + b.adults) * ratios.per_adult(min(a.youngest, b.youngest))
}

// It's only a merger if both rooms have children when it starts.
pub spec fn can_merge_at(
  guest: RoomCounts,
  host: RoomCounts,
  ratios: Ratios,
  from: Minute,
) -> Bool {
  guest.minutes[from].children > 0
    and host.minutes[from].children > 0
    and every minute in from..minutes_in_day { fit_together(guest, host, ratios, minute) }
}

pub fn earliest_merge(
  guest: RoomCounts,
  host: RoomCounts,
  ratios: Ratios,
  not_before: Minute,
) -> Minute? {
  claim if result is some(from) {
    not_before <= from and can_merge_at(guest, host, ratios, from)
  }

  claim every sooner in not_before..(result else minutes_in_day) {
    not can_merge_at(guest, host, ratios, sooner)
  }

  var earliest: Minute? = none
  for minute in reverse not_before..minutes_in_day {
    (moving, staying) = (guest.minutes[minute], host.minutes[minute])
    together = moving.plus(staying)
    if together.children > host.room.capacity or together.is_short(ratios) { break }
    if moving.children > 0 and staying.children > 0 { earliest = minute }
  }

  earliest
}

pub fn joined(guest: RoomCounts, host: RoomCounts, from: Minute) -> RoomCounts {
  minutes = List.filled_by(minutes_in_day, minute => {
    if minute < from {
      host.minutes[minute]
    } else {
      guest.minutes[minute].plus(host.minutes[minute])
    }
  })

  RoomCounts { room: host.room, minutes }
}

pub fn emptied(guest: RoomCounts, from: Minute) -> RoomCounts {
  minutes = List.filled_by(minutes_in_day, minute => {
    if minute < from { guest.minutes[minute] } else { Tally {} }
  })

  RoomCounts { room: guest.room, minutes }
}

// Both rooms are as they were until `from`. Then the guest's is empty, and the host's has
// everybody. `guest` and `host` are positions in the lists.
pub spec fn has_moved(
  before: [RoomCounts],
  after: [RoomCounts],
  guest: Size,
  host: Size,
  from: Minute,
) -> Bool {
  if max(guest, host) >= before.size or after.size != before.size { return false }
  after[guest].room == before[guest].room
    and after[host].room == before[host].room
    and every minute in 0..minutes_in_day {
      (moving, staying) = (before[guest].minutes[minute], before[host].minutes[minute])
      if minute < from {
        after[guest].minutes[minute] == moving and after[host].minutes[minute] == staying
      } else {
        after[guest].minutes[minute] == Tally {}
          and after[host].minutes[minute] == moving.plus(staying)
      }
    }
}
