// How a day stands over all of its rooms, as its tab says.
import ./day_counts { DayCounts }

pub type Standing = short(minutes: Int) | over_capacity | no_children | in_doubt | covered

pub fn standing_of(counts: DayCounts) -> Standing {
  spec is_short = counts.rooms.any(it => it.is_ever_short(counts.ratios))
  spec is_crowded = counts.rooms.any(it => it.is_ever_crowded())
  spec has_children = counts.rooms.any(it => it.minutes.any(tally => tally.children > 0))
  claim (result is :short(_)) == is_short
  claim (result is :over_capacity) == (is_crowded and not is_short)

  spec looks_covered = has_children and not is_short and not is_crowded
  claim (result is :covered) == (looks_covered and not counts.is_in_doubt)
  claim (result is :in_doubt) == (looks_covered and counts.is_in_doubt)

  minutes = counts.rooms.sum(it => it.shortages(counts.ratios).sum(span => span.length()))
  prove every room_counts in counts.rooms {
    length = room_counts.shortages(counts.ratios).sum(span => span.length())
    length >= 0 and (length > 0) == room_counts.is_ever_short(counts.ratios)
  }

  prove (minutes > 0) == is_short
  if minutes > 0 { return :short(minutes) }
  if counts.rooms.any(it => not it.overflows().is_empty()) { return :over_capacity }
  if counts.has_children() {
    if counts.is_in_doubt { :in_doubt } else { :covered }
  } else {
    :no_children
  }
}
