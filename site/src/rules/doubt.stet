// Whether a day's adults can be relied on. A file, or a sheet that was saved under looser checks,
// may count somebody who is away, and then the page promises nothing for that day.
import ./people { Adult, Shift }
import ./rooms { read_alike, reading_key }
import ./shift_text { check_shift, has_gaps_between_hours }
import ./spans { Weekday }

pub fn would_be_refused(shift: Shift) -> Bool {
  check_shift(shift) catch _ { return true }
  false
}

fn works_on(adult: Adult, day: Weekday) -> Bool {
  shift = adult.week[Int(day)]
  not shift.hours.is_empty() or not shift.visits.is_empty()
}

fn has_adult_twice(staff: [Adult], day: Weekday) -> Bool {
  names = staff.map(adult => reading_key(adult.name))
  any i, a in staff {
    any j, b in staff {
      i != j and names[i] == names[j] and works_on(a, day) and works_on(b, day)
    }
  }
}

pub fn is_in_doubt(staff: [Adult], day: Weekday) -> Bool {
  staff.any(adult => would_be_refused(adult.week[Int(day)])) or has_adult_twice(staff, day)
}

// On any other day, each shift could have been typed, so no break hides among its hours, and nobody
// is on duty in two rows at once.
pub proof fn other_days_are_sound(staff: [Adult], day: Weekday, minute: Int) {
  require not is_in_doubt(staff, day)

  claim every adult in staff { check_shift(adult.week[Int(day)]) succeeds }
  claim every adult in staff { has_gaps_between_hours(adult.week[Int(day)]) }
  claim every i, a in staff {
    every j, b in staff {
      if i != j and read_alike(a.name, b.name) {
        not a.is_on_duty(day, minute) or not b.is_on_duty(day, minute)
      }
    }
  }
}
