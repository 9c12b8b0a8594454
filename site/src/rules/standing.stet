// How a day stands over all of its rooms, as its tab says.
import ./coverage { RoomDay }
import ./ratios { Ratios }

pub type Standing = short(minutes: Int) | over_capacity | no_children | covered

pub fn standing_of(rooms: [RoomDay], ratios: Ratios) -> Standing {
  spec is_short = rooms.any(day => day.is_ever_short(ratios))
  spec is_crowded = rooms.any(day => day.is_ever_crowded())
  spec has_children = rooms.any(day => day.minutes.any(tally => tally.children > 0))
  claim (result is :short(_)) == is_short
  claim (result is :over_capacity) == (is_crowded and not is_short)
  claim (result is :covered) == (has_children and not is_short and not is_crowded)

  minutes = rooms.sum(day => day.shortages(ratios).sum(span => span.length()))
  if minutes > 0 { return :short(minutes) }
  if rooms.any(day => not day.overflows().is_empty()) { return :over_capacity }
  if rooms.any(day => day.minutes.any(tally => tally.children > 0)) {
    :covered
  } else {
    :no_children
  }
}
