// Mending a shortage with an adult whom another room can spare.
import ./people { Adult, Visit }
import ./sheet { Sheet }
import ./spans { Weekday }
import ./tally { tally_at }

fn can_spare(sheet: Sheet, adult: Adult, day: Weekday, visit: Visit) -> Bool {
  if adult.room == visit.room { return false }
  if adult.week[Int(day)].visits.any(booked => booked.span.overlaps(visit.span)) { return false }
  for minute in visit.span.from..visit.span.to {
    if adult.room_at(day, minute) != adult.room { return false }
    home = tally_at(sheet, adult.room, day, minute)
    if home.adults <= home.needed(sheet.ratios) { return false }
  }

  true
}

pub fn spare_adult(sheet: Sheet, day: Weekday, visit: Visit) -> Adult? {
  // Nobody is called back from a break, and the room that they leave keeps its ratio without them.
  claim if result is some(adult) {
    every minute in visit.span.from..visit.span.to {
      home = tally_at(sheet, adult.room, day, minute)
      adult.room_at(day, minute) == adult.room
        and home.children <= (home.adults - 1) * sheet.ratios.per_adult(home.youngest)
    }
  }

  sheet.staff.first_where(adult => can_spare(sheet, adult, day, visit))
}

// Adds the visit to the spare adult's shift, if there still is one.
pub fn send_cover(edit sheet: Sheet, day: Weekday, visit: Visit) {
  var adult = spare_adult(sheet, day, visit) else return
  adult.week[Int(day)].visits.push(visit)
  sheet.put_adult(adult)
}
