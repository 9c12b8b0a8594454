// The mergers that could come next on a day, and what each would bring.
import ./day_counts { DayCounts }
import ./mergers { Merger }
import ./rooms { Id, Room }
import ./sharing { earliest_merge }
import ./spans { minutes_in_day }

spec fn is_between(merger: Merger, one: Id, other: Id) -> Bool {
  (merger.guest == one and merger.host == other) or (merger.guest == other and merger.host == one)
}

// Mergers happen in order, so one can't start before the last, whether it's kept or previewed.
spec fn could_be_next(counts: DayCounts, merger: Merger) -> Bool {
  counts.allows(merger) and merger.from >= (counts.mergers.last()?.from else 0)
}

// Returns the earliest merger of this guest into this host that could come next.
pub fn next_merger(counts: DayCounts, guest: Id, host: Id) -> Merger? {
  claim if result is some(merger) {
    merger.guest == guest and merger.host == host and could_be_next(counts, merger)
  }

  claim every other: Merger {
    if other.guest == guest and other.host == host and could_be_next(counts, other) {
      result is some(merger) and merger.from <= other.from
    }
  }

  if counts.is_in_doubt or guest == host { return none }
  moving = counts.rooms[try counts.position_of(guest)]
  staying = counts.rooms[try counts.position_of(host)]
  not_before = counts.mergers.last()?.from else 0
  Merger { guest, host, from: try earliest_merge(moving, staying, counts.ratios, not_before) }
}

// Of the two ways round, the earlier is better, and then the one into the larger room.
fn best_merger(counts: DayCounts, first: Room, second: Room) -> Merger? {
  claim if result is some(merger) {
    is_between(merger, first.id, second.id) and could_be_next(counts, merger)
  }

  claim every other: Merger {
    if is_between(other, first.id, second.id) and could_be_next(counts, other) {
      result is some(merger) and merger.from <= other.from
    }
  }

  there =
    next_merger(counts, first.id, second.id) else return next_merger(counts, second.id, first.id)
  back = next_merger(counts, second.id, first.id) else return there
  if (back.from, -first.capacity) < (there.from, -second.capacity) { back } else { there }
}

spec fn has_as_early(mergers: [Merger], other: Merger) -> Bool {
  any merger in mergers {
    is_between(merger, other.guest, other.host) and merger.from <= other.from
  }
}

// Returns the mergers that could come next, earliest first. They're alternatives, since two that
// each fit a room may not fit it together.
pub fn suggestions(counts: DayCounts) -> List<Merger> {
  claim every merger in result { could_be_next(counts, merger) }
  claim if counts.is_in_doubt { result.is_empty() }

  // Every pair of rooms that can merge is suggested, at its earliest.
  claim every other: Merger {
    if could_be_next(counts, other) { has_as_early(result, other) }
  }

  var found = List<Merger>()
  for second in 0..counts.rooms.size {
    for first in 0..second {
      invariant every other: Merger {
        if counts.position_of(other.guest) is some(guest)
            and counts.position_of(other.host) is some(host) {
          (low, high) = (min(guest, host), max(guest, host))
          if could_be_next(counts, other) and (high < second or (high == second and low < first)) {
            has_as_early(found, other)
          }
        }
      }

      best = best_merger(counts, counts.rooms[first].room, counts.rooms[second].room)
      if best is some(merger) { found.push(merger) }
    }
  }

  found.sorted_by(merger => merger.from)
}

// `places` is what the host holds. `minutes_freed` counts each adult's, and is negative if a young
// child's ratio costs more than sharing saves.
pub data Outcome {
  places: Int,
  most_children: Int = 0,
  minutes_freed: Int = 0,
  covers_shortage: Bool = false,
}

pub fn outcome_of(counts: DayCounts, merger: Merger) -> Outcome {
  guest = counts.rooms[counts.position_of(merger.guest) else panic("there's no such room")]
  host = counts.rooms[counts.position_of(merger.host) else panic("there's no such room")]
  ratios = counts.ratios
  var found = Outcome { places: host.room.capacity }
  for minute in merger.from..minutes_in_day {
    (moving, staying) = (guest.minutes[minute], host.minutes[minute])
    together = moving.plus(staying)
    apart = moving.needed(ratios) + staying.needed(ratios)
    found.most_children = max(found.most_children, together.children)
    found.minutes_freed += apart - together.needed(ratios)
    if moving.is_short(ratios) or staying.is_short(ratios) { found.covers_shortage = true }
  }

  found
}
