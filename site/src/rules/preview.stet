// A day's counts as they would be after mergers that haven't been kept.
import ./coverage { RoomCounts }
import ./day_counts { DayCounts }
import ./mergers { Merger }
import ./rooms { Id }
import ./spans { Minute, minutes_in_day }
import ./suggestions { next_merger }

spec fn heads(one: RoomCounts, other: RoomCounts, minute: Minute) -> (Int, Int, Int) {
  (a, b) = (one.minutes[minute], other.minutes[minute])
  (a.children + b.children, min(a.youngest, b.youngest), a.adults + b.adults)
}

// Merges two rooms as early as they can be, or does nothing if they can't.
pub fn preview_merger(edit counts: DayCounts, guest: Id, host: Id) {
  // Nobody is lost or counted twice on the way, and the other rooms are left alone.
  claim counts.rooms.size == old counts.rooms.size
  claim if (old counts).position_of(guest) is some(a)
      and (old counts).position_of(host) is some(b) {
    every minute in 0..minutes_in_day {
      heads(counts.rooms[a], counts.rooms[b], minute)
        == heads((old counts).rooms[a], (old counts).rooms[b], minute)
    }
  }

  claim every i, it in old counts.rooms {
    it.room.id == guest or it.room.id == host or counts.rooms[i] == it
  }

  claim if next_merger(old counts, guest, host) is some(next) {
    counts.follows(old counts, next)
  } else {
    identical(counts, old counts)
  }

  if next_merger(counts, guest, host) is some(next) { counts.add_previewed(next) }
}

// The sheet may have been edited since these were picked, so each one's time is found afresh, and
// one that no longer fits is left out.
pub fn with_preview(take counts: DayCounts, picked: [Merger]) -> DayCounts {
  for merger in picked { preview_merger(edit counts, merger.guest, merger.host) }
  counts
}
