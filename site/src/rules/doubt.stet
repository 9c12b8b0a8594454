// A file, or a sheet that was saved under looser checks, may have a shift or a name that would be
// refused if it were typed. Refusing the whole sheet would lose it, so the page warns of each. It
// may then be counting somebody who is away, so it promises nothing for a day that's in doubt.
import ./names { read_alike, reading_key }
import ./people { Adult, Shift }
import ./shift_text { ShiftProblem, check_shift, has_gaps_between_hours }
import ./spans { Weekday }

fn problem_with(shift: Shift) -> ShiftProblem? {
  check_shift(shift) catch problem { return problem }
  none
}

pub fn would_be_refused(shift: Shift) -> Bool { problem_with(shift) is not none }

// The positions of two rows whose names read alike.
data Doubled { earlier: Size, later: Size }

fn doubled_rows(staff: [Adult]) -> List<Doubled> {
  claim every rows in result {
    rows.earlier < rows.later < staff.size
      and read_alike(staff[rows.earlier].name, staff[rows.later].name)
  }

  claim every later, b in staff {
    every earlier in 0..later {
      if read_alike(staff[earlier].name, b.name) { result.has(Doubled { earlier, later }) }
    }
  }

  names = staff.map(adult => reading_key(adult.name))
  var found = List<Doubled>()
  for later in 0..names.size {
    for earlier in 0..later {
      invariant every j in 0..=later {
        every i in 0..j {
          if names[i] == names[j] and (j < later or i < earlier) {
            found.has(Doubled { earlier: i, later: j })
          }
        }
      }

      if names[earlier] == names[later] { found.push(Doubled { earlier, later }) }
    }
  }

  found
}

fn works_on(adult: Adult, day: Weekday) -> Bool {
  shift = adult.week[Int(day)]
  not shift.hours.is_empty() or not shift.visits.is_empty()
}

pub fn is_in_doubt(staff: [Adult], day: Weekday) -> Bool {
  staff.any(adult => would_be_refused(adult.week[Int(day)]))
    or doubled_rows(staff)
      .any(it => works_on(staff[it.earlier], day) and works_on(staff[it.later], day))
}

pub fn staff_warnings(staff: [Adult]) -> List<Text> {
  // Of a day in doubt the page says "See the warning above", so there has to be one.
  claim every day: Weekday {
    if is_in_doubt(staff, day) { not result.is_empty() }
  }

  doubled = doubled_rows(staff)
  var warnings = List<Text>()
  for i, adult in staff {
    invariant if warnings.is_empty() {
      doubled.all(it => it.later >= i) and every done in staff[..i] {
        every day: Weekday { not would_be_refused(done.week[Int(day)]) }
      }
    }

    if doubled.any(it => it.later == i) {
      warnings.push("{adult.name} has two rows, and may count twice. Keep all their hours in one.")
    }

    for day in Weekday.all {
      problem = problem_with(adult.week[Int(day)]) else continue
      warnings.push(
        "Check {adult.name}'s {day.label}, which may be counted wrongly. {problem.message()}"
      )
    }
  }

  warnings
}

// On a day that isn't in doubt, each shift could have been typed, so no break hides among its
// hours, and nobody is on duty in two rows at once.
pub proof fn other_days_are_sound(staff: [Adult], day: Weekday, minute: Int) {
  require not is_in_doubt(staff, day)

  claim every adult in staff { check_shift(adult.week[Int(day)]) succeeds }
  claim every adult in staff { has_gaps_between_hours(adult.week[Int(day)]) }
  claim every i, a in staff {
    every j, b in staff {
      if i != j and read_alike(a.name, b.name) {
        not a.is_on_duty(day, minute) or not b.is_on_duty(day, minute)
      }
    }
  }
}
