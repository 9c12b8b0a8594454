// Mending a shortage with an adult whom another room can spare.
import ./doubt { is_in_doubt }
import ./people { Adult, Visit }
import ./rooms { Id, has_room }
import ./sheet { Sheet }
import ./spans { Minute, Weekday }
import ./tally { tally_at }

// The adult is with their usual room throughout, without being booked there. Wherever that room's
// people are, it isn't where the visit is, and it has one adult too many.
spec fn is_spare(sheet: Sheet, adult: Adult, day: Weekday, visit: Visit) -> Bool {
  adult.week[Int(day)].visits.all(booked => not booked.span.overlaps(visit.span))
    and every minute in visit.span.from..visit.span.to {
      room = sheet.room_for(adult.room, day, minute)
      home = tally_at(sheet, room, day, minute)
      adult.room_at(day, minute) == adult.room
        and room != sheet.room_for(visit.room, day, minute)
        and home.adults > home.needed(sheet.ratios)
    }
}

fn can_spare(sheet: Sheet, adult: Adult, day: Weekday, visit: Visit) -> Bool {
  claim result == is_spare(sheet, adult, day, visit)

  if adult.week[Int(day)].visits.any(booked => booked.span.overlaps(visit.span)) { return false }
  for minute in visit.span.from..visit.span.to {
    if adult.room_at(day, minute) != adult.room { return false }
    room = sheet.room_for(adult.room, day, minute)
    if room == sheet.room_for(visit.room, day, minute) { return false }
    home = tally_at(sheet, room, day, minute)
    if home.adults <= home.needed(sheet.ratios) { return false }
  }

  true
}

pub fn spare_adult(sheet: Sheet, day: Weekday, visit: Visit) -> Adult? {
  // Nobody is called back from a break, and the room that they leave keeps its ratio without them.
  claim if result is some(adult) {
    every minute in visit.span.from..visit.span.to {
      home = tally_at(sheet, sheet.room_for(adult.room, day, minute), day, minute)
      adult.room_at(day, minute) == adult.room
        and home.children <= (home.adults - 1) * sheet.ratios.per_adult(home.youngest)
    }
  }

  claim if result is some(adult) {
    sheet.staff.has(adult) and is_spare(sheet, adult, day, visit)
  }

  claim if is_in_doubt(sheet.staff, day) { result is none }
  claim if result is none and not is_in_doubt(sheet.staff, day) {
    every adult in sheet.staff { not is_spare(sheet, adult, day, visit) }
  }

  if is_in_doubt(sheet.staff, day) { return none }
  sheet.staff.first_where(adult => can_spare(sheet, adult, day, visit))
}

fn with_visit(adult: Adult, day: Weekday, visit: Visit) -> Adult {
  proved require adult.week[Int(day)].visits.all(booked => not booked.span.overlaps(visit.span))
  proved require every minute in visit.span.from..visit.span.to {
    adult.room_at(day, minute) == adult.room
  }

  claim result.id == adult.id and result.name == adult.name and result.room == adult.room
  claim every weekday: Weekday {
    every minute: Minute {
      result.room_at(weekday, minute)
        == if weekday == day and visit.span.has(minute) {
          some(visit.room)
        } else {
          adult.room_at(weekday, minute)
        }
    }
  }

  var sent = adult
  sent.week[Int(day)].visits.push(visit)
  sent
}

// Adds the visit to the spare adult's shift, if there still is one.
pub fn send_cover(edit sheet: Sheet, day: Weekday, visit: Visit) {
  claim if has_room(old sheet.rooms, visit.room) { succeeds }
  claim sheet.children == old sheet.children and sheet.has_setup_of(old sheet)
  claim if succeeds and spare_adult(old sheet, day, visit) is some(spare) {
    moves_one_adult(old sheet, sheet, spare.room, day, visit)
  } else {
    identical(sheet, old sheet)
  }

  claim makes_no_shortage(old sheet, sheet)
  claim keeps_every_break(old sheet.staff, sheet.staff)

  adult = spare_adult(sheet, day, visit) else return
  sent = with_visit(adult, day, visit)
  sheet.put_adult(sent)

  // Each count changes only by this one row.
  prove (old sheet.staff).find(adult) is some(at)
    and sheet.staff == (old sheet.staff).with_item_at(at, sent)
  prove every weekday: Weekday {
    every minute: Minute {
      (was, now) = (sheet.place_of(adult, weekday, minute), sheet.place_of(sent, weekday, minute))
      if weekday == day and visit.span.has(minute) {
        was == sheet.room_for(adult.room, day, minute)
          and now == sheet.room_for(visit.room, day, minute)
          and was != now
      } else {
        was == now
      }
    }
  }

  // The children are where they were, so no room needs more adults than it did.
  prove every room: Id {
    every weekday: Weekday {
      every minute: Minute {
        had = tally_at(old sheet, room, weekday, minute)
        has = tally_at(sheet, room, weekday, minute)
        has.children == had.children and has.youngest == had.youngest
      }
    }
  }
}

// The visited room has one more adult for just that stretch, the room that `home`'s people are in
// has one fewer, and every other count of the week is as it was.
spec fn moves_one_adult(before: Sheet, after: Sheet, home: Id, day: Weekday, visit: Visit) -> Bool {
  every room: Id {
    every weekday: Weekday {
      every minute: Minute {
        (to, from) = (before.room_for(visit.room, day, minute), before.room_for(home, day, minute))
        change = if room == to { 1 } else if room == from { -1 } else { 0 }
        is_during = weekday == day and visit.span.has(minute)
        tally_at(after, room, weekday, minute).adults
          == tally_at(before, room, weekday, minute).adults + if is_during { change } else { 0 }
      }
    }
  }
}

pub spec fn makes_no_shortage(before: Sheet, after: Sheet) -> Bool {
  every room: Id {
    every day: Weekday {
      every minute: Minute {
        tally_at(before, room, day, minute).is_short(before.ratios)
          or not tally_at(after, room, day, minute).is_short(after.ratios)
      }
    }
  }
}

spec fn keeps_every_break(before: [Adult], after: [Adult]) -> Bool {
  before.size == after.size and every i, adult in before {
    every day: Weekday {
      every minute: Minute {
        after[i].is_on_duty(day, minute) == adult.is_on_duty(day, minute)
      }
    }
  }
}
