// Copying one day's closing plan to the rest of the week.
import ./day_counts { DayCounts }
import ./doubt { is_in_doubt }
import ./keeping { Trouble, is_safe, trouble_with }
import ./sheet { Sheet }
import ./spans { Weekday, Weekly, minutes_in_day }
import ./tally { tally_at }

// What a copy does to one day.
pub type Copying = copied | had_it | in_doubt | does_not_fit(Trouble)

// The mergers are judged together, since a later one may bring the adults that an earlier one
// needs.
fn first_trouble(planned: Sheet, day: Weekday) -> Trouble? {
  claim (result is none) == is_all_safe(planned, day)

  counts = DayCounts(planned, day)
  var troubles = List<Trouble>()
  for at, merger in counts.mergers {
    invariant troubles.is_empty() == counts.mergers[..at].all(it => is_safe(planned, day, it))

    found = trouble_with(counts, merger)
    prove (found is none) == is_safe(planned, day, merger)
    if found is some(trouble) { troubles.push(trouble) }
  }

  troubles.min_by(it => it.minute)
}

spec fn is_all_safe(sheet: Sheet, day: Weekday) -> Bool {
  every merger in sheet.plans[Int(day)] { is_safe(sheet, day, merger) }
}

fn with_plan_of(take sheet: Sheet, source: Weekday, day: Weekday) -> Sheet {
  claim result.is_replanned(old sheet, day, old sheet.plans[Int(source)])

  mergers = copy sheet.plans[Int(source)]
  sheet.set_plan(day, mergers) catch _ { panic("a kept plan is in order, and names no lost room") }
  sheet
}

fn judge_copy(sheet: Sheet, source: Weekday, day: Weekday) -> Copying {
  if sheet.plans[Int(day)] == sheet.plans[Int(source)] { return :had_it }
  if is_in_doubt(sheet.staff, day) { return :in_doubt }
  trouble = first_trouble(with_plan_of(sheet, source, day), day) else return :copied
  :does_not_fit(trouble)
}

// As with any merger, a day doesn't get the plan if it's in doubt, or if that would put people in a
// room that's short or over capacity.
pub fn copy_plan(edit sheet: Sheet, source: Weekday) -> Weekly<Copying> {
  spec wanted = old sheet.plans[Int(source)]
  claim every day: Weekday {
    (result[Int(day)] is :had_it) == (old sheet.plans[Int(day)] == wanted)
  }

  claim every day: Weekday {
    (result[Int(day)] is :copied)
      == (old sheet.plans[Int(day)] != wanted
        and not is_in_doubt(old sheet.staff, day)
        and is_all_safe(with_plan_of(old sheet, source, day), day))
  }

  claim every day: Weekday {
    sheet.plans[Int(day)]
      == if result[Int(day)] is :copied { wanted } else { old sheet.plans[Int(day)] }
  }

  claim sheet.plans[Int(source)] == wanted and sheet.is_same_but_for_plans(old sheet)

  // Nobody is sent to a room that's too full or short, or whose adults can't be relied on.
  claim every day: Weekday {
    if sheet.plans[Int(day)] != old sheet.plans[Int(day)] {
      is_all_safe(sheet, day) and not is_in_doubt(sheet.staff, day)
    }
  }

  outcomes = Weekday.all.map(day => judge_copy(sheet, source, day))
  for day in Weekday.all {
    if outcomes[Int(day)] is :copied { sheet = with_plan_of(sheet, source, day) }
  }

  prove every day: Weekday {
    if outcomes[Int(day)] is :copied { is_all_safe(sheet, day) }
  } by {
    if outcomes[Int(day)] is :copied {
      stays_safe(with_plan_of(old sheet, source, day), sheet, day)
    }
  }

  outcomes
}

// A day that was judged safe stays so, whatever plans the other days get.
proof fn stays_safe(judged: Sheet, saved: Sheet, day: Weekday) {
  require judged.is_same_but_for_plans(saved) and judged.plans[Int(day)] == saved.plans[Int(day)]
  require is_all_safe(judged, day)

  claim is_all_safe(saved, day)

  prove every room in saved.rooms {
    every minute in 0..minutes_in_day {
      tally_at(judged, room.id, day, minute) == tally_at(saved, room.id, day, minute)
    }
  }
}
