// The shapes that a room's chart is drawn from.
import ./coverage { RoomCounts }
import ./ratios { Ratios }
import ./spans { Span, is_within }

// The lane for a room's first adult, or its second, and so on. That adult is needed and there,
// needed and missing, or there to spare.
pub data Lane { key number: Int, covered: List<Span>, missing: List<Span>, spare: List<Span> }

spec fn is_true_to(lane: Lane, room_counts: RoomCounts, ratios: Ratios) -> Bool {
  every minute, tally in room_counts.minutes {
    (is_needed, is_there) = (lane.number <= tally.needed(ratios), lane.number <= tally.adults)
    is_within(minute, lane.covered) == (is_needed and is_there)
      and is_within(minute, lane.missing) == (is_needed and not is_there)
      and is_within(minute, lane.spare) == (is_there and not is_needed)
  }
}

pub fn lanes(room_counts: RoomCounts, ratios: Ratios) -> List<Lane> {
  // There's a red bar at just the minutes of the uncovered stretches.
  claim every minute, _ in room_counts.minutes {
    result.any(lane => is_within(minute, lane.missing))
      == is_within(minute, room_counts.shortages(ratios))
  }

  // Each adult who is needed or there has a lane, which says which.
  claim every tally in room_counts.minutes {
    max(tally.adults, tally.needed(ratios)) <= result.size
  }

  claim every i, lane in result {
    lane.number == i + 1 and is_true_to(lane, room_counts, ratios)
  }

  most = room_counts.minutes.map(tally => max(tally.adults, tally.needed(ratios))).max() else 0
  found = List.filled_by(most, below => Lane {
    number: below + 1,
    covered: room_counts.stretches_where(
      tally => tally.adults > below and tally.needed(ratios) > below
    ),
    missing: room_counts.stretches_where(tally => tally.adults <= below < tally.needed(ratios)),
    spare: room_counts.stretches_where(tally => tally.needed(ratios) <= below < tally.adults),
  })

  // A short room's first red bar is in the lane after its last adult's.
  prove every minute, tally in room_counts.minutes {
    if tally.is_short(ratios) {
      tally.adults < most and is_within(minute, found[tally.adults].missing)
    }
  }

  found
}

// A stretch through which the number of children stays the same.
pub data Headcount { span: Span, children: Int }

// Returns them in order, leaving out the times when the room is empty.
pub fn headcounts(room_counts: RoomCounts) -> List<Headcount> {
  var found = List<Headcount>(), from = 0
  for minute, tally in room_counts.minutes {
    if room_counts.minutes.get(minute + 1)?.children == tally.children { continue }
    if tally.children > 0 {
      found.push(Headcount { span: Span { from, to: minute + 1 }, children: tally.children })
    }

    from = minute + 1
  }

  found
}
