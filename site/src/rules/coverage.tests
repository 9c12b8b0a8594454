import ./clock { hours_text }
import ./fixtures { add_unchecked_hours, pm, sheet_of }

fn red_shortages(sheet: Sheet, day: Weekday = :monday) -> Text {
  hours_text(room_days(sheet, day)[0].shortages(sheet.ratios))
}

test "the youngest child sets the ratio only while she's there" {
  sheet =
    sheet_of([(9, "Red", "3-6"), (4, "Red", "4-4:30"), (9, "Red", "3-6")], [("Ann", "Red", "3-6")])
  expect red_shortages(sheet) == "4:00–4:30"
  expect room_days(sheet, :monday)[0].minutes[pm(4, 0)]
    == Tally { children: 3, youngest: 4, adults: 1 }
}

test "a minute between two shifts is a shortage, and a clean handover isn't" {
  sheet =
    sheet_of([(6, "Red", "3-6|3-6")], [("Ann", "Red", "3-4|3-4"), ("Bea", "Red", "4:01-6|4-6")])
  expect red_shortages(sheet) == "4:00–4:01"
  expect red_shortages(sheet, day: :tuesday) == ""
}

test "an adult who is on a break or in another room covers nobody here" {
  sheet = sheet_of(
    [(6, "Red", "3-6"), (6, "Blue", "5-6")],
    [("Ann", "Red", "3-6, break 4-4:15, Blue 5-5:30")],
  )
  expect red_shortages(sheet) == "4:00–4:15, 5:00–5:30"
  expect hours_text(room_days(sheet, :monday)[1].shortages(sheet.ratios)) == "5:30–6:00"
}

test "spans that overlap count a person once" {
  var sheet = sheet_of([(6, "Red", "4-6, 3-5")], [("Ann", "Red", "3-5, Red 4-5")])
  add_unchecked_hours(edit sheet, :monday, Span { from: pm(4, 0), to: pm(6, 0) })
  expect room_days(sheet, :monday)[0].minutes[pm(4, 30)]
    == Tally { children: 1, youngest: 6, adults: 1 }
}

test "the first and last minutes of the day count" {
  sheet = sheet_of([(6, "Red", "0:00-24:00")], [("Ann", "Red", "0:01-23:59")])
  expect red_shortages(sheet) == "12:00am–12:01am, 11:59pm–12:00am"
}

test "a room that's just full isn't over its capacity" {
  sheet = sheet_of(
    [(9, "Green", "3-6"), (9, "Green", "3-6"), (9, "Green", "3-5"), (9, "Green", "4:59-6")],
    [],
  )
  expect hours_text(room_days(sheet, :monday)[2].overflows()) == "4:59–5:00"
}
