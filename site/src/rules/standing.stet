// How a day stands over all of its rooms, as its tab says.
import ./mergers { DayPlan }

pub type Standing = short(minutes: Int) | over_capacity | no_children | in_doubt | covered

pub fn standing_of(plan: DayPlan) -> Standing {
  spec is_short = plan.rooms.any(day => day.is_ever_short(plan.ratios))
  spec is_crowded = plan.rooms.any(day => day.is_ever_crowded())
  spec has_children = plan.rooms.any(day => day.minutes.any(tally => tally.children > 0))
  claim (result is :short(_)) == is_short
  claim (result is :over_capacity) == (is_crowded and not is_short)

  spec looks_covered = has_children and not is_short and not is_crowded
  claim (result is :covered) == (looks_covered and not plan.is_in_doubt)
  claim (result is :in_doubt) == (looks_covered and plan.is_in_doubt)

  minutes = plan.rooms.sum(day => day.shortages(plan.ratios).sum(span => span.length()))
  prove every day in plan.rooms {
    length = day.shortages(plan.ratios).sum(span => span.length())
    length >= 0 and (length > 0) == day.is_ever_short(plan.ratios)
  }

  prove (minutes > 0) == is_short
  if minutes > 0 { return :short(minutes) }
  if plan.rooms.any(day => not day.overflows().is_empty()) { return :over_capacity }
  if plan.has_children() {
    if plan.is_in_doubt { :in_doubt } else { :covered }
  } else {
    :no_children
  }
}
