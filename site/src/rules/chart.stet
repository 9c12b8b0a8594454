// The shapes that a room's chart is drawn from.
import ./coverage { RoomDay }
import ./ratios { Ratios }
import ./spans { Span }

// The lane for a room's first adult, or its second, and so on. That adult is needed and there,
// needed and missing, or there to spare.
pub data Lane { key number: Int, covered: List<Span>, missing: List<Span>, spare: List<Span> }

pub fn lanes(day: RoomDay, ratios: Ratios) -> List<Lane> {
  most = day.minutes.map(tally => max(tally.adults, tally.needed(ratios))).max() else 0
  List.filled_by(most, below => Lane {
    number: below + 1,
    covered: day.stretches_where(tally => tally.adults > below and tally.needed(ratios) > below),
    missing: day.stretches_where(tally => tally.adults <= below < tally.needed(ratios)),
    spare: day.stretches_where(tally => tally.needed(ratios) <= below < tally.adults),
  })
}

// A stretch through which the number of children stays the same.
pub data Headcount { span: Span, children: Int }

// Returns them in order, leaving out the times when the room is empty.
pub fn headcounts(day: RoomDay) -> List<Headcount> {
  var found = List<Headcount>(), from = 0
  for minute, tally in day.minutes {
    if day.minutes.get(minute + 1)?.children == tally.children { continue }
    if tally.children > 0 {
      found.push(Headcount { span: Span { from, to: minute + 1 }, children: tally.children })
    }

    from = minute + 1
  }

  found
}
